# Where Quechua Is Spoken

This web app helps a teachers' association see where its language activities would help most. Teachers ask willing families whether they use Quechua in everyday settings, such as meals or the market, and report the counts as a *tally*. For each setting, the app draws a *slope* from grandparents to parents to children. It then names where Quechua holds strongest, and where the largest drop falls. It's in English and Spanish, and is written in Stet.

A coordinator lists the settings and the communities, invites the teachers, and sees every figure. A teacher sees only their own communities' figures, and the slopes that pool all the communities.

## Getting a first slope
You need Stet, and Node 22.15 or later. Start the server from this folder:

    ADMIN_EMAIL=carmen@example.com ADMIN_PASSWORD=a-long-password stet run --watch

1. Open http://127.0.0.1:8081, and sign in with that address and password. You're now the first coordinator.
2. Go to **Settings**, and press **Meals** among the suggestions.
3. Go to **Communities**, press **Add a community**, name it Amaru, and press **Save**.
4. Go to **People**, and press **Invite someone**. Enter Ana and ana@example.com, choose Amaru as her community, and press **Invite**.
5. No mail is set up, so the terminal prints her invitation. Open its link in a private window, and set her password to `another-long-password`. Press **Sign in with it**, and sign in as ana@example.com.
6. As Ana, press **Report a tally**. Enter "Grade 3 families" as the families, and leave the day as it's filled in. Enter the counts below, tick the box that says that every family was willing, and press **Save the tally**.

| | Grandparents | Parents | Children |
|-|-|-|-|
| How many did you ask? | 20 | 20 | 20 |
| Meals | 18 | 14 | 8 |

Amaru's page now shows a slope for Meals of **90%, 70% and 40%**, and says "Down 30 points, parents to children". In the coordinator's window, **Slopes** shows the same figures as the pooled slope, since Amaru is the only community so far.

From there, a survey goes on like this:
- Teachers print the **Field sheet** to take with them when they ask.
- When the tallies are in, a coordinator finishes the *round* on the slopes page, and later starts the next one there. Neither can be undone. Teachers get a round's pooled slopes only once it's finished.
- Choosing a district on the slopes page, or on a setting's page, narrows the figures to its communities.
- **Changes** compares two rounds, and names the largest gain and loss among children.
- A round's figures and a comparison can each be downloaded as a spreadsheet.

NOTES.md has the rules in detail.

## What's proved
`stet prove` shows the following of every call that returns. It covers the server, and the arithmetic that the page shares with it. It trusts Stet's store and accounts, and takes each person's role as given.

**Tallies**
- A tally is accepted exactly when all of these hold:
  - It's for the latest round, which is unfinished, and its community has fewer than 2,000 there.
  - It comes from a coordinator or one of that community's teachers.
  - It says which families were asked, and that they were willing.
  - It's dated no later than today in Peru, and no earlier than 2000 or the day when the previous round finished.
  - It has an answer, and each filled row is for a different listed setting.
  - Someone was asked behind every answer, and there are no more speakers than people asked.
- A tally can be corrected or removed exactly when its round is unfinished, it's as the person last saw it, and they're a coordinator, or its reporter and still teach there. A correction also has to pass the checks above, apart from the limit of 2,000, and is stopped if a setting has been added or moved since they last saw it.
- A tally is saved and sent back as it was typed, and no other tally changes. Blanks and zeros stay apart, except that 0 people asked comes back as a blank.

**Rounds**
- A round can be finished exactly when it has a tally, and the confirmation covered every community that's missing from a slope in use. The coordinator is sent just those communities, and the round records that day in Peru.
- The next round can be started exactly when the latest is finished. Finishing or starting a round a second time changes nothing.

**Figures**
- A reply with slopes or counts covers every setting in use, or the one that was requested, and is from the requested round or else the latest. Each pooled slope says truly which round and district it's from, and whether that round is finished.
- A community's counts are the sums of its tallies in that round, with blanks left out. A pool sums just the communities that have answers from all three generations, and its number of communities and its mark for few answers are right.
- A district's figures come from just the communities that are in it now. A screen gets the district that it requests if that's among the person's choices, and otherwise all districts. Their choices come from the communities that they may see.
- A share is the nearest whole percent, except that 0% means nobody and 100% means everybody.
- A comparison is of the two requested rounds, or else the latest two. Among the communities that the person may see, it compares exactly those that entered a slope in both, and names as left out those that entered in one. Its pool sums just the compared ones.
- A change is the later rounded share minus the earlier, and is marked for few answers exactly when either slope is.
- Given the slopes or the changes, the strongest setting and the largest drop, gain and loss are exactly the right ones, ties included.

**Who sees what**
- A community's tallies and counts go to its teachers and the coordinators. Anyone else is refused, in words that don't depend on its tallies. Otherwise a tally's answers are read only to pool them, and to check a change before it's saved.
- Adding a teacher to a community, or taking one off, affects only that teacher and that community. A coordinator can always take one off. An invitation's community replaces all that the person had, and with none they keep theirs.
- A coordinator gets every pooled slope, with its counts. A teacher never gets those counts, a district's slope, an unfinished round's slope or a comparison's pool.
- A teacher gets a finished round's slope exactly when all of these hold. An "other" community is one where they've never taught, and that has no tally of theirs.
  - Two or more other communities are in it.
  - In each generation, none of those gave over four fifths of the answers that they gave together.
  - In each generation, no community where the teacher once taught or reported, and doesn't teach now, gave over four times as many answers as the others together.
- If a teacher subtracts the communities where they teach when the slope is sent, no one community gave over four fifths of the answers that are left.

**Every route, including any that's added later**
- No teacher changes the settings, the communities, who teaches where, someone else's name, another community's tallies or a colleague's.
- A tally stays with its reporter, its community and its round, and is added, changed or removed only in the round that's under way.
- A new or corrected tally keeps to the dates above, and has answers, all in listed settings. None is added to a community that's full.
- Only a coordinator finishes a round, once it has a tally, and only then starts the next. A finished round stays finished.
- When a teacher leaves a community, that's recorded for good. No setting is deleted, and nor is a community that has tallies.

Three more rules are checked as the server runs, whichever route is used. A tally's families were willing, and it has no more speakers than people asked. No count is over 9,999. The coordinator who's recorded as an unaccepted invitation's last sender hasn't been disabled or demoted.

## What's only tested
`stet test --scripts` runs the tests, which are all that covers the following.
- **Everything on the page is only tested.** That includes the drawings, the spreadsheets and the example above. It also includes which round a form is for, which slopes the findings are picked from, which district's name is over the figures, and what becomes of an unsent tally.
- **No other reply gives away a community's figures.** The tests play a scene twice with one secret changed, and compare every reply to a teacher. They don't compare how long a reply takes.
- **Lists are right in their details.** That means their order, that no row is repeated, and which spellings count as the same name or district. It also means the list of districts, a community's list of tallies, how far each community has come, and the counting of tallies toward the 2,000.
- **A tally is saved only once,** through lost replies, crashes and two people acting at once. One that's sent as its round is finished is either counted from the start or refused.
- **Signing in and invitations work.** An invitation records its sender and passes on the right person and community, and a withdrawn link stays dead. Only a coordinator gives roles or disables accounts.
- **Data from earlier releases still opens,** as two stores that they wrote show.
- **The running server agrees with a plain model,** over generated actions and crashes. The built server also takes two rounds of 200 communities and 20 settings, with a flood of tallies into one.

## Limits
**What a teacher can still learn**
- 0% and 100% are shown, and each is true of every community in the slope.
- Each community that a teacher has left is weighed by itself, so several together can make up most of a slope. Earlier releases didn't record who left, so someone who left then is known only by their tallies.
- A teacher who keeps a slope, and is later given another of its communities, can subtract that one too. Nothing warns the coordinator who moves them.
- People can pool what they know. Teachers of all but one of a slope's communities can together estimate the last one's shares, and so can a past coordinator who remembers the others.

**Tallies and figures**
- One large tally can keep a finished round's slope from teachers for good, even if it's a slip, since it can no longer be corrected. The confirmation for finishing doesn't warn of that.
- A district that has tallies but no slope has no download button, until a community is chosen under "Compare with".
- If the reply to a save is lost and the person presses Cancel, that tab's next tally is stopped once as a repeat. It's saved at the second press.
- An unsent tally isn't encrypted, so someone who looks in the browser's storage can read it. On a shared computer, sign out before leaving, which erases it.
- Tallies that an earlier release saved may be dated up to a day ahead, or before 2000.

**People**
- Disabling or demoting a coordinator withdraws the unaccepted invitations that they were the last to send. Accounts that were already accepted stay, even if that happened while the confirmation was open. So do invitations from before the app recorded their senders. Look through People afterward, and disable or withdraw anyone whom you don't know.
- A community's list of teachers doesn't mark one who's disabled. An invitation that has expired, or was never delivered, still shows as "Invited".

**Data and language**
- A data file that's cut short after a crash opens with what's left, even with DATA_THERE=1. Only the server's log says so.
- Backups are untried, so try restoring one before you rely on them.
- No native speaker has checked the Spanish, or the suggested names in Quechua. A coordinator can respell those names.

## Putting it online
Stet's pages are experimental. After changing a saved type, run `stet accept`. Back up the data before an upgrade, since a release from before there were rounds, or before invitations had senders, can't start on this one's. Data from before there were rounds opens as round 1, finished or not as it was.

For a hosting service, run `stet release --verify --target x86_64-linux-gnu` and then `stet deploy docker`, which adds a Dockerfile and out/backup. Ship everything in out/, and give it these settings. `stet doc DEPLOY BACKUPS` has the rest.
- HOST=0.0.0.0 serves other machines, and PORT is 8080 by default. HOSTS lists the names that people call it by, separated by commas, such as notes.example.com or a router's nas.lan or nas.fritz.box. The server refuses any other, apart from an address or a local name such as localhost.
- STET_BEHIND_PROXY=https says that a proxy in front of it handles TLS. With no proxy, as on a local network, set it to `none`. Passwords and cookies then travel unencrypted.
- DATA is the folder that it saves in, which has to be on a disk that lasts. After the first start, set DATA_THERE=1, so that it won't start empty if that disk is missing. Back it up with `out/backup --from FOLDER --to NEW_FOLDER`, and never with cp.
- ADMIN_EMAIL and ADMIN_PASSWORD add a coordinator. Use an address that's yours, since its mail can reset the password. If no coordinator can sign in, a new address adds another. Any coordinator can demote or disable the others.
- SMTP is the mail relay's HOST:PORT, and SMTP_LOGIN is user:password@HOST if it needs a login. MAIL_FROM is the sender's address, and SITE_URL is where a mail's links lead. Nobody can be invited without these.

## Reading the code
- share/ has the arithmetic, the calendar and the comparing of names, which the server and the page both use.
- src/ is the server. Begin with state.stet, which has the data and its rules, and access.stet, which says who may see what. recount.stet says what the figures have to be, for the proofs.
- site/src/ is the page, with a file for each screen. Its Spanish is in site/catalogs/es.json, and `stet build` lists whatever is missing there.
- The tests of the server and the page are in src/, each in the file that's named for its subject. survey.tests has the worked examples that they start from.

The page uses Stet's data table, sortable list, dialogs, menus, combobox and toasts. The tally form doesn't use the data table's grid, since a tally is checked and saved as a whole, and has to keep its draft on a phone. The field sheet is a plain table, since it has no data. Stet has no part for charts, so the slopes are SVG.
