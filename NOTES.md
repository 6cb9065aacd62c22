# Notes

## Rules that must always hold
Who may see and do what:
- A visitor sees only the sign-in form. Nobody joins without a coordinator's invitation.
- No invitation works once the coordinator who last sent it has been disabled or demoted, even if they're later restored. README.md gives the limits.
- A community's tallies and figures, from every round, are shown only to those who teach there now and the coordinators. A teacher who is taken off a community loses sight of them at once.
- A teacher's own communities are those where they teach, those that they've left, and those with a tally that they reported. One that's their own in one round is their own in all.
- Nothing that's sent to a teacher depends on an unfinished round's tallies from a community that isn't their own, whatever they do with their own.
- The only pooled figures that a teacher gets are a finished round's whole slopes, without their counts. So their comparison of two rounds has just the communities where they now teach, each by itself, and they never get a district's slope. One who chooses a district is told so.
- A teacher gets a pooled slope only if at least two communities besides their own are in it, and none of those gave more than four fifths of their answers in a generation. Nor may one of their own, where they don't teach now, have given more than four times as many of a generation's answers as those together. They get the same reply and words whichever of these holds it back.
- Only a coordinator changes the settings, the communities, or who teaches where.
- Only a community's teachers and the coordinators add tallies to it, and always in their own name. Only the teacher who reported a tally, or a coordinator, corrects or removes it. It never moves to another community.
- An unsent tally or correction is never shown to another account. It comes back when its own account next opens that form on that device, even after a reload, or a session that ran out or was ended by a new password or by disabling the account. It's erased if nobody opens it for six months, and whenever that account signs out on that device. After choosing a password by a link, "Sign in with it" is a sign-out for anyone who's still signed in on that browser.

Rounds:
- Only a coordinator finishes a round, and only once it has a tally. A finished round stays finished, and none of its tallies ever changes.
- Only a coordinator starts a round, and only once the one before is finished. Rounds are numbered from 1, and start with no tallies.
- A tally counts only in the round that it was typed for. A form, a draft or a confirmation that's left from one round never acts on another.

The figures:
- A tally is saved only if its families were willing to take part.
- Nobody reports more people using Quechua than they asked.
- Pooled shares come from summed counts, and never from averaged percentages. A district's come from the communities that are in it now, in every round, and from no others. With "All districts", every community counts.
- Figures are only ever shown under the name of the district, community and round that they're from. Until a newly chosen district's come, a screen shows none, and says that it's waiting. Until a newly chosen round's come, it keeps the old round's, under its name.
- A community enters a setting's slope only when it has answers from all three generations in that setting. Until then, none of its answers in that setting count.
- A change between two rounds always comes from the same communities in both: those that entered that setting's slope in each.
- A blank means that the question wasn't asked, and 0 means that nobody uses Quechua. A blank never lowers a share.
- No answers are lost by tidying up: a setting is retired and never deleted, and a community that has tallies in any round can't be deleted.

## Other rules
Rounds:
- All rounds share the settings, communities and people, which can still be changed after a round is finished. So retiring a setting hides it in every round.
- Screens with figures or tallies open on the latest round. A round that someone chooses is in the address, and the app's links keep it. A single tally's screen shows that tally's round, and the form for a new one is for the round that was the latest when it opened. The comparison opens on the latest two, whichever was chosen elsewhere.
- The confirmation for finishing counts a community with no tallies as missing. If another goes missing while it's open, the coordinator is refused, and tries again.

Districts and names:
- The slopes page and each setting's page open on "All districts", as does an address whose district isn't among the choices. Those are the districts of the communities that the person may see, in the reader's alphabetical order, and last "No district" if one of them has none. If none has a district, there's no choice. Each is spelled as its first community in the list of communities spells it.
- A chosen district narrows the pooled slopes, the findings, a setting's communities and the spreadsheet, but not "Compare with" or the comparison of rounds. It's named in place of "All communities", and in the file's name. It's in the address, and lasts through a change of round and between those two pages, but not through other screens.
- Two settings can't share a name, and two communities can only if their districts differ. In telling any of these apart, capitals and the spaces at a name's ends don't count, and accents do. Any run of spaces or line breaks counts as one space, and the marks ' ’ ‘ ʼ ´ count as the same. Clashing names that an earlier release saved all stay, and can be edited, but not respelled to a name that's taken.
- Wherever communities go by name, they're in the Spanish order, for every reader. Capitals and accents only break ties, and Ñ comes between N and O.

Findings and marks:
- Quechua "holds strongest" in the setting where the largest share of children use it. The "largest drop" is the largest fall, in percentage points, from one generation to the next. The largest gain and loss come from the pooled changes, and 0 is neither. All four use the rounded shares, as rankings do, and a tie names every setting in it. A card that has no setting to name is a neutral color.
- A slope is marked as resting on few answers while any generation in it has fewer than 20.
- A round's spreadsheet ends with two columns of yes or no. "Few answers" is for the slope that the row belongs to, pooled or a community's, and is blank where the community has no slope. "Round finished" is as of the download.
- The comparison lists communities by their change among children, lowest first, and then by name.

Tallies:
- A community's tallies are added together, so different teachers may ask different generations. A family that's asked twice in a round is counted twice, since no names are kept.
- A form fills in today's date in Peru (UTC−5) once typing begins. A tally that an earlier release dated before 2000 still counts, and its day has to be put right with any correction.
- If a setting is retired while a tally is being typed, its row stays on the form, marked as retired, and its answers are saved. They count again if it's brought back. A row that nobody has typed in leaves the form.
- A correction that's stopped because a setting was added or moved goes through at the second save.
- A tally's form that's open when its round finishes stays open, and its save is refused. After a reload, what was typed is only listed, to copy or discard.

People:
- A teacher may take any name, even a colleague's. A tally shows its reporter's present name, and doesn't say if a coordinator has corrected it.
- A teacher may teach in several communities. Their tallies stay when they leave one.
- Inviting someone again, before they've accepted, replaces their name and role. Any communities that it replaces count as ones that they've left.
- Before a coordinator is disabled or demoted, a confirmation gives the name and address in each unaccepted invitation that they were the last to send, expired or not. With none, nothing is asked. One that they send while it's open is withdrawn too, and is named afterward, so that they can't put off their removal.
