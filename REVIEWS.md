# Reviews
Each is of the commit that it names. The three numbered bugs have since been fixed, as have the disabled coordinator's invitations and the spreadsheet's warnings.

## 2027-01-09, at 0627241
I tried scenes, and the built server with Chromium: a visitor and another community's teacher, a repeated tally across a restart, two coordinators demoting each other at once, a teacher taken off or disabled with a page open, drafts through moved settings and new rounds, odd numbers, district names and addresses, slow and lost connections, and two rounds of 200 communities, 20 settings and one full community. I found two bugs, both in what a page shows. No saved tally was lost or miscounted, and no reply broke a rule about who sees what.

### Bugs
**1. On a slow or lost connection, one district's figures are shown under another's name.**
- Input: the district ticket's table (`district_survey()`). Carmen opens `/?district=pisac`, and chooses Ollantaytambo while replies are slow or she's offline. In a scene, first call `tab.set_network(:late_reply(20s), only: "figures/pooled")` or `tab.set_network(:offline)`.
- Right: "Ollantaytambo, pooled" goes only with its own figures, as NOTES.md says: meals 80%, 70% and 20%, the market strongest, and the largest drop at meals. Until those come, the page should still say Pisac, or show no figures. On a change of round, it does keep the old round's name.
- Seen: the choice and the legend say Ollantaytambo at once, over Pisac's figures: meals 93%, 75% and 53%, meals strongest, and the largest drop at the market. So both findings are reversed. In Chromium with 6 seconds of delay, that lasted until the reply came, with no sign of loading. Offline, it was still so after 10 minutes, and the only warning is "This page couldn't be brought up to date", which stays away once it's dismissed.
- Choosing "All districts" likewise calls Pisac's figures "All communities, pooled". A setting's page does it too: offline, it showed all districts' 55, 47 and 28 of 60 as Ollantaytambo's.

**2. Communities that begin with Ñ or an accent come after Z, so a district can get the wrong spelling.** This is minor, and changes no figure.
- Input: Ñaupa in "Pisac", Viacha in "PISAC", and Ánimas, all with the same tallies in two rounds.
- Right: the order is Ánimas, Ñaupa, Viacha, as it would be for districts. The ticket spells a district "as its first community by name spells it", which is "Pisac". NOTES.md has the comparison list equal changes by name.
- Seen: Viacha, Ánimas, Ñaupa, in the comparison, the list of communities and "Compare with". The district is "PISAC" in the choice, the legend and the file's name.

### For the owner to decide
README.md or NOTES.md allows each of these, and I saw each happen.
- **Moving a teacher can give away a third community's figures.** Ana teaches in Amaru (10, 6 and 3 of 10), and gets a finished slope of 90%, 67% and 30% from three communities. She's then moved to Viacha, and sees its 9, 7 and 4 of 10 in that round. The slope is held back from then on, but she has already had it. If she knows or guesses that Huilloc asked 10, she gets its exact 8, 7 and 2. Nothing warns the coordinator who moves her.
- **0% and 100% are each community's own figure.** In a slope of just Viacha and Huilloc, Ana was sent 0% of children, and so knows that no child who was asked in either uses Quechua there. SPEC.md shows a community's figures only to its own teachers and the coordinator.
- **Communities that a teacher has left can be most of a slope.** With two of 40 people each, and two others of 5 each, Ana got a slope that was 89% theirs. She had left both before the round finished.
- **One large tally can keep a slope from teachers for good.** Beside two other communities of 10, a tally of 81 grandparents held the slope back from Ana. If that's a slip for 18, it can't be corrected once the round is finished, and the confirmation names only missing communities.
- **A teacher can pass for the coordinator.** Ana renamed herself, and her tally then read "Reported by Coordinator.", just as the first coordinator's do.
- **A teacher gets no district's slope,** though the ticket doesn't limit them to coordinators. This is the open question in NOTES.md.

One more, which neither file mentions: **a district that has tallies but no slope has no download button** for a coordinator, unless they choose a community to compare with. I saw it with Paru Paru alone in a district.

## 2027-01-09, again, at 89766e0
I looked where the review above didn't: sessions that end, password resets, a shared computer, invitations and who outlasts them, a draft in two tabs or two communities, a reply that's lost for days, two corrections to one box, double clicks, the downloads with names like formulas, and the field sheet's print style. On the built server I also tried data files that were removed, cut short or changed by a bit, and other values of ADMIN_EMAIL. A release build sent 60 invitations through a local relay that was down until after a crash, and each link worked. I found one bug, which loses typing. The program lost or miscounted no saved tally. The two bugs above haven't been fixed, since no code has changed.

Backups are still untried. This machine lacks the tools for `stet deploy docker`, which makes out/backup, and for verifying a release.

### Bug
**3. An unsent tally is erased when the session runs out, though nobody signed out.**
- Input: Ana signed in 29 days and 23 hours ago. She fills in a tally and presses Save while offline, is told to try again, and closes the tab. Twelve hours later she opens the form's address, and signs in as she's asked to. In a scene, call `start_survey()`, `wait(29 * 24h + 23h)` and `filled_form(survey)`, and then `wait(2h)`, `tab.reload()` and `sign_in_by_form(tab, "ana", "a-password")`.
- Right: the form comes back as she typed it. NOTES.md says that an unsent tally or correction "stays on the device through a reload, and is erased at a sign-out". It does come back if the session has half an hour left, or if she signs in again without reloading.
- Seen: the form is blank, the server has no tally, and what she typed isn't listed to copy. She's only told "Your last change may not have been saved before you left." Every session ends 30 days after its sign-in, however much it's used, and nothing warns her beforehand.
- A correction is lost in the same way. So is a tally when she resets a forgotten password, or changes it on another device. I saw that last case in Chromium on the built server, and the rest in scenes.

### For the owner to decide
No rule forbids these, and I saw each happen.
- **A disabled coordinator can come back through an invitation that they sent.** Bo invites a second address of his own as a coordinator, under the name Rosa. Carmen disables Bo. He then uses the link, reads Amaru's counts, and disables Carmen. People lists such an invitation, but doesn't say who sent it, and disabling him gives no warning of it.
- **After a lost reply, the next tally is taken for a repeat.** Ana's tally for Amaru is saved, but she's told that it "may or may not have been", and presses Cancel. Three hours later in that tab, she saves other families for Huilloc, and gets "Your earlier try was saved, so this one wasn't sent. Please check." Huilloc has no tally until she presses Save again, and she could take those words to mean that it has.
- **A round's spreadsheet drops the mark for few answers.** With three communities of 3 people a generation, Ana's screen marks the pooled 100%, 67% and 33%. Her download has those shares with neither the mark nor the counts. A round's download doesn't say that it's unfinished, either. The comparison's has both marks.
- **The coordinator can't see that a community has no working teacher.** A disabled teacher is still listed as Amaru's, with no mark there or in the list of communities. An invitation that has expired, or that the relay refused, still shows as "Invited". Only the server's log tells of the refusal.
- **A data file that's cut short after a crash still opens, even with DATA_THERE=1.** With half of the journal, the server started with 13 of 50 tallies, and said so only in its log. After a clean stop, it refused such a file.
