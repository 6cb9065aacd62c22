# Where Quechua Is Spoken

Teachers pool tallies from willing families, to show in which everyday settings Quechua carries from one generation to the next. It's a web app in English and Spanish, written in Stet.

- **A coordinator** lists the settings, adds the communities, invites the teachers, and sees every figure.
- **A teacher** prints a field sheet, asks grandparents, parents and children, and reports the counts. They see their own community's slopes beside the pooled ones.
- **Every setting gets a three-generation slope,** and the app names where Quechua holds strongest and where the largest drop falls. The figures download as a spreadsheet.

## Starting it
    ADMIN_EMAIL=you@example.com ADMIN_PASSWORD=a-long-password stet run --watch

Open http://127.0.0.1:8081 and sign in with those, as the first coordinator. Invitations are printed in place of being mailed. This and `stet test` need Node 22.15 or later.

## What's proved
`stet prove` shows these for every input, trusting Stet's store and accounts.
- A community's counts are the sums of the tallies that are added up for it, with blanks left out. Pooled counts are the sums over just those communities that have answers from all three generations. Fetching the right tallies is only tested.
- A share is the nearest whole percent, except that 0% means nobody and 100% means everybody.
- Given the slopes, the tests for "holds strongest" and "largest drop" pick exactly the right ones, ties included.
- A community's saved tallies can be opened by its teachers and the coordinators, and by nobody else. The one exception is the function that pools them, which never gives a teacher summed counts.
- A teacher gets a pooled slope exactly when two or more of its communities aren't theirs. Telling which are theirs is only tested.
- No call lets a teacher change the settings, the communities, who teaches where, another community's tallies or a colleague's. A tally stays in its reporter's name. No setting is deleted, and nor is a community that has tallies.

Two rules are checked on every save, and not proved: a tally has no more speakers than people asked, and its teacher has confirmed that the families were willing.

## What's only tested
- That no other reply gives away a community's figures. The tests change those figures, and compare every reply to an outsider. NOTES.md says what a teacher could still infer from watching the pooled shares change.
- Everything on the page, including the drawings and the spreadsheet.
- That a tally is saved as it was typed, and only once, through lost replies, crashes and two people acting at once.
- Signing in and invitations.
- A survey of 2,000 tallies, on the built server (`stet test --scripts`).

No native speaker has checked the Spanish, or the suggested names in Quechua. A coordinator can respell those names.

## Reading the code
- share/ has the arithmetic, which the server and the page both use.
- src/ is the server. Begin with state.stet, which has the data and its rules, and access.stet, which says who may see what. survey.tests has the worked example that the tests of figures use.
- site/src/ is the page, with a file for each screen. Its Spanish is in site/catalogs/es.json, and `stet build` lists whatever is missing there.

The page uses Stet's data table, sortable list, dialogs, menus, combobox and toasts. The tally form doesn't use the data table's grid, since a tally is checked and saved as a whole, and has to keep its draft on a phone. The field sheet is a plain table, since it has no data. Stet has no part for charts, so the slopes are SVG.

## Putting it online
Stet's pages are experimental. After changing a saved type, run `stet accept`.

For a hosting service, run `stet release --verify --target x86_64-linux-gnu` and then `stet deploy docker`, which adds a Dockerfile and out/backup. Ship everything in out/, and give it these settings. `stet doc DEPLOY BACKUPS` has the rest.
- HOST=0.0.0.0 serves other machines, and PORT is 8080 by default. HOSTS lists the names that people call it by, separated by commas, such as notes.example.com or a router's nas.lan or nas.fritz.box. The server refuses any other, apart from an address or a local name such as localhost.
- STET_BEHIND_PROXY=https says that a proxy in front of it handles TLS. With no proxy, as on a local network, set it to `none`. Passwords and cookies then travel unencrypted.
- DATA is the folder that it saves in, which has to be on a disk that lasts. After the first start, set DATA_THERE=1, so that it won't start empty if that disk is missing. Back it up with `out/backup --from FOLDER --to NEW_FOLDER`, and never with cp.
- ADMIN_EMAIL and ADMIN_PASSWORD add a coordinator. Use an address that's yours, since its mail can reset the password. If no coordinator can sign in, a new address adds another. Any coordinator can demote or disable the others.
- SMTP is the mail relay's HOST:PORT, and SMTP_LOGIN is user:password@HOST if it needs a login. MAIL_FROM is the sender's address, and SITE_URL is where a mail's links lead. Nobody can be invited without these.
