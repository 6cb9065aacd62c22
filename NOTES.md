# Notes

## Open questions
1. **How much may a pooled slope tell a teacher? Please decide before real families are surveyed.** The brief hides a community's figures from other teachers, but a slope pooled from one community *is* its figures, and with two a teacher can subtract their own. So a teacher sees a slope only once it pools two communities besides their own, and only as whole percentages. They're also told how many communities it pools, and whether it rests on few answers. That doesn't stop these:
   - **A teacher can work out another community's exact counts.** How far their own tallies move the shares gives the pool's sums, roughly with honest tallies and exactly with false ones. They do that before and after another community reports, and subtract. About 30 false tallies are enough, and once those are removed, no screen shows that they were there. They have to learn elsewhere which community it was.
   - A small community doesn't hide a large one. With 200 people per generation in one and 1 in the other, the slope is the large one's, to within a point.
   - 0% or 100% is true of every community in the pool.
   - A coordinator who's made a teacher may remember any community's figures, and subtract those.

   Closing the first means showing teachers only rounds that a coordinator has published, in place of live slopes. The second and third mean holding more slopes back. Is either wanted?
2. **What does "holds strongest" mean?** We take the setting in which the largest share of *children* use Quechua, since a flat slope can also be a low one.
3. **What is "the largest drop"?** We take the largest fall, in percentage points, from one generation to the next, since that says whom an activity should reach. It isn't the whole fall from grandparents to children. We also take it from the rounded shares that everyone sees, so a true fall of 30.1 points can be named over one of 30.9. Exact shares would settle that, but could disagree with the figures on the page.
4. **Is the survey repeated?** We assume one survey, to which every tally counts, whatever its date. A family that's asked twice is counted twice, since no names are kept.
5. **Whose clock says what day it is?** The brief names no country, so we take Peru's (UTC−5), which is also Ecuador's and Colombia's. In Bolivia or Argentina, today's date is then refused until one or two in the morning.
6. **Are 2,000 tallies enough for a community?** The brief sets no limit, but without one a single teacher can stop every slope from loading. A teacher can still fill their own community, and a coordinator then has to remove the tallies one at a time.
7. **Should inviting someone again replace their community?** It now replaces their name and role, and adds the community to any that they have. So it doesn't undo a wrong community, which has to be done on that community's page.
8. **May teachers choose their own names?** They now may, even a colleague's. A tally stays with its reporter's account, but shows just that name, and doesn't say if a coordinator has corrected it.

## Rules that must always hold
Who may see and do what:
- A visitor sees only the sign-in form. Nobody joins without a coordinator's invitation.
- A community's tallies and figures are shown only to its teachers and the coordinators. A teacher who is taken off a community loses sight of them at once.
- Until the survey is finished, nothing that's sent to a teacher depends on the tallies of a community where they don't teach, whatever they do with their own. So they get nothing pooled.
- A teacher sees a pooled slope only if at least two communities besides their own are in it, and is never sent its counts. For this, a community that they've left is still their own, and so is one with a tally that they reported.
- A teacher never gets a slope in which, their own communities aside, one community gave more than four fifths of a generation's answers. They get the same reply and words as when there are too few communities.
- Only a coordinator changes the settings, the communities, or who teaches where.
- Only a community's teachers and the coordinators add tallies to it, and always in their own name.
- Only the teacher who reported a tally, or a coordinator, corrects or removes it. It never moves to another community.
- Only a coordinator finishes the survey, and only once it has a tally. A finished survey stays finished, and none of its tallies ever changes.

The figures:
- A tally is saved only if its families were willing to take part.
- Nobody reports more people using Quechua than they asked.
- Pooled shares come from summed counts, and never from averaged percentages.
- A community enters a setting's slope only when it has answers from all three generations in that setting. Until then, none of its answers in that setting count.
- A blank means that the question wasn't asked, and 0 means that nobody uses Quechua. A blank never lowers a share.
- No answers are lost by tidying up: a setting is retired and never deleted, and a community that has tallies can't be deleted.

## Other rules
- A community's figures are the sum of its tallies, so different teachers may ask different generations.
- Shares are rounded to the nearest whole percent, except that 0% means nobody and 100% means everybody. Drops and rankings use the rounded shares, and a tie names every setting in it.
- A slope is marked as resting on few answers while any generation in it has fewer than 20.
- A tally can't be dated after today in Peru, which is the day that its form fills in once typing begins. It needs at least one answer.
- The confirmation for finishing names each community that's missing from any slope in use, even one with no tallies. If another goes missing while it's open, finishing is refused, and the coordinator tries again.
- A survey's day of finishing is the day in Peru, and finishing again changes nothing. Settings, communities and people can still be changed afterward. Data from an earlier release opens as an unfinished survey.
- Two settings can't share a name, and two communities can only if their districts differ.
- A count in a tally is at most 9,999, and a community takes at most 2,000 tallies.
- A coordinator may report a tally for any community, as from a teacher's paper sheet.
- A teacher may teach in several communities. Their tallies stay when they leave one.
- Inviting someone again, before they've accepted, replaces their name and role. If it names a community, that replaces all that they had, and those count as ones that they've left. With none, they keep theirs.
- If a setting is retired while a tally is being typed, its row stays on the form, marked as retired, and its answers are saved. They count again if it's brought back. A row that nobody has typed in leaves the form.
- If a setting is added or moved while a correction is being typed, its first save is stopped, and the second goes through.
- A tally's form that's open when the survey finishes stays open, and its save is refused. After a reload, what was typed is only listed, to copy or discard.
- An unsent tally or correction stays on the device through a reload, and is erased at a sign-out.
