# Notes

## Open questions
None.

## Rules that must always hold
Who may see and do what:
- A visitor sees only the sign-in form. Nobody joins without a coordinator's invitation.
- No invitation works once the coordinator who last sent it has been disabled or demoted, even if they're later restored. README.md gives the limits.
- A community's tallies and figures, from every round, are shown only to those who teach there now and the coordinators. A teacher who is taken off a community loses sight of them at once.
- A teacher's own communities are those where they teach, those that they've left, and those with a tally that they reported. One that's their own in one round is their own in all.
- Nothing that's sent to a teacher depends on an unfinished round's tallies from a community that isn't their own, whatever they do with their own.
- The only pooled figures that a teacher gets are a finished round's whole slopes. So their comparison of two rounds has just the communities where they now teach, each by itself, and they never get a district's slope. One who chooses a district is told so.
- A teacher sees a pooled slope only if at least two communities besides their own are in it, and is never sent its counts.
- A teacher never gets a slope in which, their own communities aside, one community gave more than four fifths of a generation's answers. Nor do they if one of their own, where they don't teach now, gave more than four times as many of a generation's answers as those that aren't their own gave together. They get the same reply and words as when there are too few communities.
- Only a coordinator changes the settings, the communities, or who teaches where.
- Only a community's teachers and the coordinators add tallies to it, and always in their own name.
- Only the teacher who reported a tally, or a coordinator, corrects or removes it. It never moves to another community.
- An unsent tally or correction outlasts a reload, and a session that runs out or is ended by a new password. It never outlasts a sign-out, and is never shown to another account.

Rounds:
- Only a coordinator finishes a round, and only once it has a tally. A finished round stays finished, and none of its tallies ever changes.
- Only a coordinator starts a round, and only once the one before is finished. Rounds are numbered from 1, and start with no tallies.
- A tally counts only in the round that it was typed for. A form, a draft or a confirmation that's left from one round never acts on another.

The figures:
- A tally is saved only if its families were willing to take part.
- Nobody reports more people using Quechua than they asked.
- Pooled shares come from summed counts, and never from averaged percentages.
- A district's shares come from the summed counts of its own communities, and of no others. With "All districts", every community counts, whatever its district.
- Figures are only ever shown under the name of the district, community and round that they're from.
- A community enters a setting's slope only when it has answers from all three generations in that setting. Until then, none of its answers in that setting count.
- A change between two rounds always comes from the same communities in both: those that entered that setting's slope in each.
- A blank means that the question wasn't asked, and 0 means that nobody uses Quechua. A blank never lowers a share.
- No answers are lost by tidying up: a setting is retired and never deleted, and a community that has tallies in any round can't be deleted.

## Other rules
- All rounds share the settings, communities and people, so retiring a setting hides it in every round. A family that's asked twice in a round is counted twice, since no names are kept.
- Screens with figures or tallies open on the latest round. A round that someone chooses is in the address, and the app's links keep it. A single tally's screen shows that tally's round, and the form for a new one is always for the round that was the latest when it opened.
- The slopes page and each setting's page open on "All districts". The other choices are the districts of the communities that the person may see, in the reader's alphabetical order, and last "No district" if one of those has none. If none of them has a district, there's no choice.
- In telling districts, communities or settings apart, capitals and the spaces at a name's ends don't count. Any run of spaces or line breaks counts as one space, and the marks ' ’ ‘ ʼ ´ count as the same. Accents matter.
- Wherever communities go by name, they're in the Spanish order, for every reader. Capitals and accents only break ties, and Ñ comes between N and O.
- A district is spelled as its first community in the list of communities spells it. A community's present district applies in every round.
- A chosen district narrows the pooled slopes, the findings, a setting's communities and the spreadsheet, and is named in place of "All communities" and in the file's name. It doesn't narrow "Compare with" or the comparison of rounds.
- Until a newly chosen district's figures come, those pages show none, and say that they're waiting. Until a newly chosen round's come, a screen keeps the old round's, under its name.
- A chosen district is in the address, and lasts through a change of round and between those two pages, but not through other screens. An address with a district that isn't among the choices opens on "All districts".
- A community's figures are the sum of its tallies in a round, so different teachers may ask different generations.
- Quechua "holds strongest" in the setting where the largest share of children use it. The "largest drop" is the largest fall, in percentage points, from one generation to the next.
- Shares are rounded to the nearest whole percent, except that 0% means nobody and 100% means everybody. Drops and rankings use the rounded shares, and a tie names every setting in it. A card that has no setting to name is a neutral color.
- A slope is marked as resting on few answers while any generation in it has fewer than 20.
- A round's spreadsheet ends with two columns of yes or no. "Few answers" is for the slope that the row belongs to, pooled or a community's, and is blank where the community has no slope. "Round finished" is as of the download.
- A change is the later round's rounded share minus the earlier's, in points, and is marked for few answers if either slope is. The largest gain and loss are among children, in the pooled changes. A tie names every setting in it, and 0 is neither. A card that has no gain or no loss to name is a neutral color.
- The comparison opens on the latest two rounds, whichever round was chosen elsewhere. It lists communities by their change among children, lowest first, and then by name. It names those that entered a setting's slope in only one of the two rounds, and not those that entered in neither.
- A new or corrected tally can't be dated before 2000. One that an earlier release saved still counts, and its day has to be put right with any correction.
- A tally can't be dated before the day on which the previous round finished, or after today in Peru (UTC−5), which is the day that its form fills in once typing begins. It needs at least one answer.
- The confirmation for finishing names each community that's missing from any slope in use, even one with no tallies. If another goes missing while it's open, finishing is refused, and the coordinator tries again.
- A round's day of finishing is the day in Peru. Finishing it again changes nothing, and nor does starting it again. Settings, communities and people can still be changed afterward. Data from before there were rounds opens as round 1, finished or not as it was.
- Two settings can't share a name, and two communities can only if their districts differ. Those that an earlier release saved all stay, and can be edited, but not respelled to a name that's taken.
- A count in a tally is at most 9,999, and a community takes at most 2,000 tallies in each round.
- A coordinator may report a tally for any community, as from a teacher's paper sheet.
- A teacher may take any name, even a colleague's. A tally shows its reporter's name, and doesn't say if a coordinator has corrected it.
- A teacher may teach in several communities. Their tallies stay when they leave one.
- Inviting someone again, before they've accepted, replaces their name and role. If it names a community, that replaces all that they had, and those count as ones that they've left. With none, they keep theirs.
- Before a coordinator is disabled or demoted, a confirmation gives the name and address in each unaccepted invitation that they were the last to send, expired or not. With none, nothing is asked. One that they send while it's open is withdrawn too, and is named afterward, so that they can't put off their removal.
- If a setting is retired while a tally is being typed, its row stays on the form, marked as retired, and its answers are saved. They count again if it's brought back. A row that nobody has typed in leaves the form.
- If a setting is added or moved while a correction is being typed, its first save is stopped, and the second goes through.
- A tally's form that's open when its round finishes stays open, and its save is refused, even once the next round has started. After a reload, what was typed is only listed, to copy or discard.
- An unsent tally or correction comes back when its account next opens that form on that device, unless nobody has opened it for six months. A sign-out erases just that account's, on that device. After choosing a password by a link, "Sign in with it" is a sign-out for anyone who's still signed in on that browser.
