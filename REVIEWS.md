# Reviews

## 2027-01-09, at 0627241
I tried scenes, and the built server with Chromium: a visitor and another community's teacher, a repeated tally across a restart, two coordinators demoting each other at once, a teacher taken off or disabled with a page open, drafts through moved settings and new rounds, odd numbers, district names and addresses, slow and lost connections, and two rounds of 200 communities, 20 settings and one full community. I found two bugs, both in what a page shows. No saved tally was lost or miscounted, and no reply broke a rule about who sees what.

### Bugs
**1. On a slow or lost connection, one district's figures are shown under another's name.**
- Input: the district ticket's table (`district_survey()`). Carmen opens `/?district=pisac`, and chooses Ollantaytambo while replies are slow or she's offline. In a scene, first call `tab.set_network(:late_reply(20s), only: "figures/pooled")` or `tab.set_network(:offline)`.
- Right: "Ollantaytambo, pooled" goes only with its own figures, as NOTES.md says: meals 80%, 70% and 20%, the market strongest, and the largest drop at meals. Until those come, the page should still say Pisac, or show no figures. On a change of round, it does keep the old round's name.
- Seen: the choice and the legend say Ollantaytambo at once, over Pisac's figures: meals 93%, 75% and 53%, meals strongest, and the largest drop at the market. So both findings are reversed. In Chromium with 6 seconds of delay, that lasted until the reply came, with no sign of loading. Offline, it was still so after 10 minutes, and the only warning is "This page couldn't be brought up to date", which stays away once it's dismissed.
- Choosing "All districts" likewise calls Pisac's figures "All communities, pooled". A setting's page does it too: offline, it showed all districts' 55, 47 and 28 of 60 as Ollantaytambo's.

**2. Communities that begin with Ñ or an accent come after Z, so a district can get the wrong spelling.** This is minor, and changes no figure.
- Input: Ñaupa in "Pisac", Viacha in "PISAC", and Ánimas, all with the same tallies in two rounds.
- Right: the order is Ánimas, Ñaupa, Viacha, as it would be for districts. The ticket spells a district "as its first community by name spells it", which is "Pisac". NOTES.md has the comparison list equal changes by name.
- Seen: Viacha, Ánimas, Ñaupa, in the comparison, the list of communities and "Compare with". The district is "PISAC" in the choice, the legend and the file's name.

### For the owner to decide
README.md or NOTES.md allows each of these, and I saw each happen.
- **Moving a teacher can give away a third community's figures.** Ana teaches in Amaru (10, 6 and 3 of 10), and gets a finished slope of 90%, 67% and 30% from three communities. She's then moved to Viacha, and sees its 9, 7 and 4 of 10 in that round. The slope is held back from then on, but she has already had it. If she knows or guesses that Huilloc asked 10, she gets its exact 8, 7 and 2. Nothing warns the coordinator who moves her.
- **0% and 100% are each community's own figure.** In a slope of just Viacha and Huilloc, Ana was sent 0% of children, and so knows that no child who was asked in either uses Quechua there. SPEC.md shows a community's figures only to its own teachers and the coordinator.
- **Communities that a teacher has left can be most of a slope.** With two of 40 people each, and two others of 5 each, Ana got a slope that was 89% theirs. She had left both before the round finished.
- **One large tally can keep a slope from teachers for good.** Beside two other communities of 10, a tally of 81 grandparents held the slope back from Ana. If that's a slip for 18, it can't be corrected once the round is finished, and the confirmation names only missing communities.
- **A teacher can pass for the coordinator.** Ana renamed herself, and her tally then read "Reported by Coordinator.", just as the first coordinator's do.
- **A teacher gets no district's slope,** though the ticket doesn't limit them to coordinators. This is the open question in NOTES.md.

One more, which neither file mentions: **a district that has tallies but no slope has no download button** for a coordinator, unless they choose a community to compare with. I saw it with Paru Paru alone in a district.
