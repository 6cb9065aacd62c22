# Notes

## Open questions
None.

## Rules that must always hold
Who may see and do what:
- A visitor sees only the sign-in form. Nobody joins without a coordinator's invitation.
- A community's tallies and figures are shown only to its teachers and the coordinators. A teacher who is taken off a community loses sight of them at once.
- Until the survey is finished, nothing that's sent to a teacher depends on the tallies of a community where they don't teach, whatever they do with their own. So they get nothing pooled.
- A teacher sees a pooled slope only if at least two communities besides their own are in it, and is never sent its counts. For this, a community that they've left is still their own, and so is one with a tally that they reported.
- A teacher never gets a slope in which, their own communities aside, one community gave more than four fifths of a generation's answers. They get the same reply and words as when there are too few communities.
- Only a coordinator changes the settings, the communities, or who teaches where.
- Only a community's teachers and the coordinators add tallies to it, and always in their own name.
- Only the teacher who reported a tally, or a coordinator, corrects or removes it. It never moves to another community.
- Only a coordinator finishes the survey, and only once it has a tally. A finished survey stays finished, and none of its tallies ever changes.

The figures:
- A tally is saved only if its families were willing to take part.
- Nobody reports more people using Quechua than they asked.
- Pooled shares come from summed counts, and never from averaged percentages.
- A community enters a setting's slope only when it has answers from all three generations in that setting. Until then, none of its answers in that setting count.
- A blank means that the question wasn't asked, and 0 means that nobody uses Quechua. A blank never lowers a share.
- No answers are lost by tidying up: a setting is retired and never deleted, and a community that has tallies can't be deleted.

## Other rules
- There's one survey, to which every tally counts, whatever its date. A family that's asked twice is counted twice, since no names are kept.
- A community's figures are the sum of its tallies, so different teachers may ask different generations.
- Quechua "holds strongest" in the setting where the largest share of children use it. The "largest drop" is the largest fall, in percentage points, from one generation to the next.
- Shares are rounded to the nearest whole percent, except that 0% means nobody and 100% means everybody. Drops and rankings use the rounded shares, and a tie names every setting in it.
- A slope is marked as resting on few answers while any generation in it has fewer than 20.
- A tally can't be dated after today in Peru (UTC−5), which is the day that its form fills in once typing begins. It needs at least one answer.
- The confirmation for finishing names each community that's missing from any slope in use, even one with no tallies. If another goes missing while it's open, finishing is refused, and the coordinator tries again.
- A survey's day of finishing is the day in Peru, and finishing again changes nothing. Settings, communities and people can still be changed afterward. Data from an earlier release opens as an unfinished survey.
- Two settings can't share a name, and two communities can only if their districts differ.
- A count in a tally is at most 9,999, and a community takes at most 2,000 tallies.
- A coordinator may report a tally for any community, as from a teacher's paper sheet.
- A teacher may take any name, even a colleague's. A tally shows its reporter's name, and doesn't say if a coordinator has corrected it.
- A teacher may teach in several communities. Their tallies stay when they leave one.
- Inviting someone again, before they've accepted, replaces their name and role. If it names a community, that replaces all that they had, and those count as ones that they've left. With none, they keep theirs.
- If a setting is retired while a tally is being typed, its row stays on the form, marked as retired, and its answers are saved. They count again if it's brought back. A row that nobody has typed in leaves the form.
- If a setting is added or moved while a correction is being typed, its first save is stopped, and the second goes through.
- A tally's form that's open when the survey finishes stays open, and its save is refused. After a reload, what was typed is only listed, to copy or discard.
- An unsent tally or correction stays on the device through a reload, and is erased at a sign-out.
