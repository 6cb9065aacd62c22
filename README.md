# Where Quechua Is Spoken

Teachers pool tallies from willing families, to show in which everyday settings Quechua carries from one generation to the next. It's a web app in English and Spanish, written in Stet.

- **A coordinator** lists the settings, adds the communities, invites the teachers, and sees every figure. When the tallies are in, they finish the round from the slopes page, and later start the next one there. Neither can be undone.
- **A teacher** prints a field sheet, asks grandparents, parents and children, and reports the counts. They see their own community's slopes at once, and a round's pooled ones when it's finished.
- **Every setting gets a three-generation slope,** and the app names where Quechua holds strongest and where the largest drop falls. The figures download as a spreadsheet.
- **A district can be chosen** on the slopes page and on a setting's, which narrows the slopes, the communities and the spreadsheet to it. Only a coordinator gets a district's pooled slopes, since a teacher could subtract them from the whole ones.
- **Changes compares any two rounds,** over just the communities that entered a setting's slope in both, and names the largest gain and loss among children. A teacher gets it only for where they now teach, with nothing pooled. It downloads too.

## What a teacher can still learn
A teacher gets a pooled slope only for all districts together, only when it can no longer move, and only if two or more other communities are in it, none of which gave over four fifths of their answers in any generation. Nor may a community that they've left have given over four times as many as those others together. That has limits:
- 0% and 100% are still shown, and each is true of every community in the slope.
- Each community that they've left is weighed by itself, so several of them together can still make up most of a slope.
- People can pool what they know, or remember it from another role or community. Teachers of all but one of a slope's communities can together estimate the last one's shares, and so can a past coordinator who remembers the others.

## Removing a coordinator
Disabling or demoting a coordinator withdraws every unaccepted invitation that they were the last to send, after a confirmation that names each. Two things stay, so look through People afterward for anyone whom you don't know:
- Accounts that were already accepted, even while the confirmation was open.
- Invitations from before the app recorded who sent them. Withdraw those by hand, or send them again.

## On a shared computer
An unsent tally stays on the device until it's saved or discarded, or its author signs out. The app shows it to no other account, but it isn't encrypted, so someone who looks in the browser's storage can read it. Sign out before leaving.

## Starting it
    ADMIN_EMAIL=you@example.com ADMIN_PASSWORD=a-long-password stet run --watch

Open http://127.0.0.1:8081 and sign in with those, as the first coordinator. Invitations are printed in place of being mailed. This and `stet test` need Node 22.15 or later.

## What's proved
`stet prove` shows these of every call that returns. It trusts Stet's store and accounts. The proofs cover the server's replies, and the arithmetic that the page shares with it. What the page sends, and what it shows of a reply, is only tested. That includes which round a form is for, which slopes the findings are picked from, and which district's name is over the figures.

Tallies:
- A tally is accepted exactly when all of these hold:
  - It's for the latest round, and that's unfinished.
  - It comes from a coordinator or one of the community's teachers, and the community has fewer than 2,000 in that round.
  - It says which families were asked, and confirms that they were willing.
  - It's dated no later than today in Peru, and no earlier than the year 2000 or the day when the previous round finished.
  - It has an answer, and each filled row is for a different listed setting.
  - Someone was asked behind every answer, and there are no more speakers than people asked.
- A tally can be corrected or removed exactly when its round is unfinished, it's as the person last saw it, and they're a coordinator, or its reporter and still teach there. A correction also has to pass the checks above, apart from the limit of 2,000, and is stopped if a setting has been added or moved since they last saw it.
- A tally is saved in the round that it was sent for, as it was typed, with its blanks and zeros apart, and no other tally changes. It's sent back for correction as it was saved. The one difference is that 0 people asked comes back as a blank.

Rounds:
- Before finishing a round, a coordinator is sent just the communities that are missing from the slope of a setting in use.
- Finishing a round is accepted exactly when it has a tally, and the confirmation covered every community that's missing by then. It records that day in Peru. Finishing it again changes nothing, even once a later one has started.
- The next round can be started exactly when the latest is finished. Starting it again changes nothing.

Figures:
- Each reply with slopes or counts covers every setting in use, or the one that was asked for, and gives each its own figures, from the round that was asked for or else the latest.
- A community's counts are the sums of all its saved tallies in that round, with blanks left out. A setting's pool sums just those communities that have answers in it from all three generations. The number of communities and the mark for few answers are that pool's.
- A district's pool and list have just the communities that are in it now, whichever round is shown. "All districts" has every community. Which spellings count as the same district is only tested.
- Each pooled slope says truly which round and district it's from, and whether that round is finished.
- The figures that a screen is sent are for the district that it asked for, if that's one of the person's choices, and otherwise for all districts. Their choices are the districts of the communities that they may see, and there are none unless one of those has a district.
- A share is the nearest whole percent, except that 0% means nobody and 100% means everybody.
- Given the slopes, "holds strongest" and "largest drop" pick exactly the right ones, ties included.

The comparison:
- It's of the two rounds that were asked for, or else the latest two, and covers every setting in use.
- Among the communities that the caller may see, it compares exactly those that entered a setting's slope in both rounds, each once and with its own counts. It names as left out exactly those that entered in one.
- A coordinator's pool sums just the compared communities, in both rounds. A teacher gets no pool.
- A change is the later rounded share minus the earlier, and is marked for few answers exactly when either slope is. Given the changes, the largest gain and loss are exactly the right ones, ties included.

Who sees what:
- A community's tallies and counts are sent to its teachers and the coordinators. Anyone else who asks for them is refused, in words that don't depend on its tallies. Apart from that, a tally's answers are read only to pool them, and to check a change before it's saved.
- Adding a teacher to a community, or taking one off, does so for that teacher and that community alone. Taking one off is never refused to a coordinator.
- An invitation's community replaces all that the person had, and with none they keep theirs. Nobody else is affected. Passing on the right person and community from the invitation is only tested.
- A teacher is sent no pooled slope from an unfinished round, and none for a district.
- Once a round is finished, a teacher gets a setting's slope for all districts exactly when all of these hold. An "other" community is one where they've never taught, and that has no tally of theirs in any round.
  - Two or more other communities are in it.
  - In each generation, none of those gave over four fifths of the answers that they gave together.
  - In each generation, no community where the teacher once taught or reported, and doesn't teach now, gave over four times as many answers as the others together.
- A teacher is never sent a pooled slope's counts. A coordinator gets every slope, with its counts.
- If a teacher subtracts the communities where they teach, no one community gave over four fifths of the answers that are left. This holds when the slope is sent. A teacher who keeps it, and is later given another of its communities, can subtract that one too.

For every route, including any that's added later:
- No teacher changes the settings, the communities, who teaches where, someone else's name, another community's tallies or a colleague's.
- A tally stays under its reporter's account and its own community. The name shown on it is whatever its reporter now calls themselves.
- A tally isn't dated in the future, before 2000 or before the previous round finished, and has answers, all in listed settings. Tallies that an earlier release saved may be dated up to a day ahead, or before 2000.
- No tally is added to a community that has 2,000 in that round.
- Only a coordinator finishes a round, and only once it has a tally. It then stays finished, on the same day. Only a coordinator starts the next, and only after that.
- A tally is added, changed or removed only in the latest round, while that's unfinished, and never moves to another.
- When a teacher leaves a community, that's recorded for good. Earlier releases didn't record it, so someone who left then is known only by their tallies.
- No setting is deleted, and nor is a community that has tallies in any round.

## What's checked as it runs
Whichever route makes a tally, it's checked that the families were willing, and that it has no more speakers than people asked. Today's routes are proved to refuse such a tally first. A count is checked against 9,999 as it arrives.

After every change, it's checked that whoever is recorded as an unaccepted invitation's last sender is still a coordinator, and isn't disabled. That sending one records its sender is only tested.

## What's only tested
- That no other reply gives away a community's figures. The tests change a secret, and compare every reply to a teacher. While round 1 or round 2 is unfinished, the secret is whether another community has reported in it at all, while they add, correct and remove tallies of their own. Afterward it's the sums behind the same shares, which community or district gave which figures, one that's left out of a slope, why a slope is held back, the comparison's pool, and a tally's families, day and reporter. They don't compare how long a reply takes.
- The order of lists, the comparison's and the Spanish order of communities included, and that no list but that of the compared communities repeats a row. The list of districts and their spelling, the district beside a community's name, the list of a community's tallies, how far each community has come, and that names differ.
- That a community's tallies are counted rightly toward its limit of 2,000.
- Everything on the page, including the drawings, the spreadsheets, which round and district a screen shows and names on a slow or lost connection, and what becomes of a half-typed tally or correction at a reload, at a sign-out, when its session ends, when its setting is retired or when its round is finished.
- That a tally is saved only once, through lost replies, crashes and two people acting at once, and that one sent as its round is finished is either counted from the start or refused.
- That the running server agrees with a plain model, over generated reports, corrections, postings, districts, rounds and crashes.
- That data from the last release without rounds opens as round 1. src/before_rounds.journal is a store that it wrote.
- That an older invitation, a tally from 1926 and names that now count as the same all stay. src/before_inviters.journal is a store that has them.
- Signing in and invitations, that a withdrawn link stays dead, and that only a coordinator can give someone a role or disable them. Each rule above takes a person's role as given.
- A survey of 2,000 tallies in seven districts, a flood of them into one community, finishing while more arrive, and a second round with its comparison, on the built server (`stet test --scripts`).

No native speaker has checked the Spanish, or the suggested names in Quechua. A coordinator can respell those names.

## Reading the code
- share/ has the arithmetic, the calendar and the comparing of names, which the server and the page both use.
- src/ is the server. Begin with state.stet, which has the data and its rules, and access.stet, which says who may see what. recount.stet says what the figures have to be, for the proofs, and survey.tests has the worked example that the tests of figures use.
- site/src/ is the page, with a file for each screen. Its Spanish is in site/catalogs/es.json, and `stet build` lists whatever is missing there.

The page uses Stet's data table, sortable list, dialogs, menus, combobox and toasts. The tally form doesn't use the data table's grid, since a tally is checked and saved as a whole, and has to keep its draft on a phone. The field sheet is a plain table, since it has no data. Stet has no part for charts, so the slopes are SVG.

## Putting it online
Stet's pages are experimental. After changing a saved type, run `stet accept`. Data from before there were rounds opens as round 1, finished or not as it was, and that release then can't start on it, so back it up first. Nor can a release from before invitations had senders start on this one's data.

For a hosting service, run `stet release --verify --target x86_64-linux-gnu` and then `stet deploy docker`, which adds a Dockerfile and out/backup. Ship everything in out/, and give it these settings. `stet doc DEPLOY BACKUPS` has the rest.
- HOST=0.0.0.0 serves other machines, and PORT is 8080 by default. HOSTS lists the names that people call it by, separated by commas, such as notes.example.com or a router's nas.lan or nas.fritz.box. The server refuses any other, apart from an address or a local name such as localhost.
- STET_BEHIND_PROXY=https says that a proxy in front of it handles TLS. With no proxy, as on a local network, set it to `none`. Passwords and cookies then travel unencrypted.
- DATA is the folder that it saves in, which has to be on a disk that lasts. After the first start, set DATA_THERE=1, so that it won't start empty if that disk is missing. Back it up with `out/backup --from FOLDER --to NEW_FOLDER`, and never with cp.
- ADMIN_EMAIL and ADMIN_PASSWORD add a coordinator. Use an address that's yours, since its mail can reset the password. If no coordinator can sign in, a new address adds another. Any coordinator can demote or disable the others.
- SMTP is the mail relay's HOST:PORT, and SMTP_LOGIN is user:password@HOST if it needs a login. MAIL_FROM is the sender's address, and SITE_URL is where a mail's links lead. Nobody can be invited without these.
