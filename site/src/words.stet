// The words that several screens use. Each screen keeps the rest of its own in a table like this,
// so that all of them can be translated.
import locale
import messages
import ../../share/counts { Count }
import ../../share/generations { Generation }
import ../../share/slopes { Slope }
import ../../src/communities { Place }
import ../../src/districts { District }
import ../../src/roles { Role }

pub table Say                          | text: Literal? {
  app_name                             | `Where Quechua Is Spoken`
  email                                | `Email`
  password                             | `Password`
  save                                 | `Save`
  cancel                               | `Cancel`
  community                            | `Community`
  communities                          | `Communities`
  teachers                             | `Teachers`
  slopes                               | `Slopes`
  round                                | `Round`
  round_name(round: Int)               | `Round {round}`
  pooled                               | `All communities, pooled`
  pooled_in(district: Text)            | `{district}, pooled`
  pooled_outside                       | `No district, pooled`
  pooled_over(count: Int)              | `{count, plural, one {# community} other {# communities}}, pooled`
  change_in_points                     | `Change, in points`
  steeper_step                         | `Steeper step`
  community_count(count: Int)          | `{count, plural, one {# community} other {# communities}}`
  few_answers                          | `Few answers`
  no_drop                              | `No drop`
  drop_to_parents(points: Int)         | `Down {points, plural, one {# point} other {# points}}, grandparents to parents`
  drop_to_children(points: Int)        | `Down {points, plural, one {# point} other {# points}}, parents to children`
  drop_at_both(points: Int)            | `Down {points, plural, one {# point} other {# points}} at each step`
  none_complete                        | `No community has answers from all three generations yet.`
  none_was_complete                    | `No community has answers from all three generations.`
  none_complete_in(district: Text)     | `No community in {district} has answers from all three generations yet.`
  none_was_complete_in(district: Text) | `No community in {district} has answers from all three generations.`
  none_complete_outside                | `No community without a district has answers from all three generations yet.`
  none_was_complete_outside            | `No community without a district has answers from all three generations.`
  only_whole_slopes                    | `Only a coordinator gets a district's pooled slopes, since they could give away a community's figures.`
  not_finished                         | `The pooled slopes come when the round is finished.`
  held_back                            | `A pooled slope needs two communities besides yours, past or present, with answers from all three generations, and none far larger than the rest.`
  needs_all_three                      | `A slope needs answers from all three generations.`
  in_the_pool                          | `In the pooled slope`
  still_to_ask(generations: Text)      | `Still to ask: {generations}`
  never_asked(generations: Text)       | `Not asked: {generations}`
  out_of(part: Int, whole: Int)        | `{part, number} of {whole, number}`
  not_asked                            | `not asked`
  no_answers                           | `No answers yet`
  never_answered                       | `No answers`
  grandparents                         | `Grandparents`
  parents                              | `Parents`
  children                             | `Children`
  tallies                              | `Tallies`
  report                               | `Report a tally`
  field_sheet                          | `Field sheet`
  role                                 | `Role`
  teacher                              | `Teacher`
  coordinator                          | `Coordinator`
  coordinator_powers                   | `A coordinator sees every community's figures, and can demote or disable other coordinators.`
}

pub Say is translated

pub fn role(role: Role) -> Text {
  say(if role is :coordinator { :coordinator } else { :teacher })
}

pub fn place(place: Place) -> Text {
  if place.district is some(district) { "{place.name} ({district})" } else { place.name }
}

// What a pooled slope is called.
pub fn pool(district: District?) -> Text {
  chosen = district else return say(:pooled)
  say(if chosen.name is some(name) { :pooled_in(name) } else { :pooled_outside })
}

pub fn generation(generation: Generation) -> Text {
  match generation {
    :grandparents => say(:grandparents)
    :parents => say(:parents)
    :children => say(:children)
  }
}

pub fn percent(share: Int) -> Text { locale.percent(F64(share) / 100.0) }

pub fn signed(points: Int) -> Text {
  if points > 0 { "+{points}" } else if points < 0 { "−{-points}" } else { "0" }
}

pub fn steepest_step(slope: Slope) -> Text {
  points = slopes.largest_drop(slope)
  if points == 0 { return say(:no_drop) }

  match (slopes.drop(slope, :to_parents) == points, slopes.drop(slope, :to_children) == points) {
    (true, true) => say(:drop_at_both(points))
    (true, false) => say(:drop_to_parents(points))
    (false, _) => say(:drop_to_children(points))
  }
}

pub fn why_no_slope(role: Role, is_finished: Bool, district: District?) -> Text {
  if role is :teacher {
    if district is not none { return say(:only_whole_slopes) }
    return say(if is_finished { :held_back } else { :not_finished })
  }

  chosen = district else return say(if is_finished { :none_was_complete } else { :none_complete })
  if chosen.name is some(name) {
    say(if is_finished { :none_was_complete_in(name) } else { :none_complete_in(name) })
  } else {
    say(if is_finished { :none_was_complete_outside } else { :none_complete_outside })
  }
}

pub fn count(count: Count) -> Text {
  say(if count.asked == 0 { :not_asked } else { :out_of(count.speakers, count.asked) })
}
