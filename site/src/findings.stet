// Says where Quechua holds strongest, where the largest drop falls, and where it changed most.
import icons { Icon }
import locale
import messages
import ../../share/changes { Change, Direction }
import ../../share/counts { Counts }
import ../../share/slopes { Slope, Step }
import ./few_answers { FewAnswers }
import ./words

table Say                          | text: Literal? {
  strongest                        | `Holds strongest`
  children_use(share: Text)        | `{share} of children use Quechua there.`
  nowhere_yet                      | `Nowhere yet`
  nowhere                          | `Nowhere`
  no_child                         | `No child who was asked uses Quechua in these settings.`
  largest_drop                     | `Largest drop`
  to_parents(setting: Text, older: Text, younger: Text) | `{setting}: from {older} of grandparents to {younger} of parents.`
  to_children(setting: Text, older: Text, younger: Text) | `{setting}: from {older} of parents to {younger} of children.`
  points(count: Int)               | `{count, plural, one {# point} other {# points}}`
  never_falls                      | `Each generation uses Quechua at least as much as the one before.`
  based_on(count: Int, total: Int) | `Among the settings that have a slope: {count} of {total}.`
  so_far(count: Int, total: Int)   | `Among the settings that have a slope so far: {count} of {total}.`
  largest_gain                     | `Largest gain among children`
  largest_loss                     | `Largest loss among children`
  no_gain                          | `No gain`
  no_loss                          | `No loss`
  children_went(setting: Text, earlier: Text, later: Text) | `{setting}: from {earlier} of children to {later}.`
}

Say is translated

// What a card found: the settings that it names, and the figure that they share.
data Found { names: List<Text>, figure: Text, has_few_answers: Bool }

// A card that has found no setting says `nothing` instead, in a neutral color.
view FindingCard(
  title: Str,
  icon: icons.Drawing,
  color: Literal,
  found: Found?,
  nothing: Str,
  children: view(),
) {
  live shown_color: Literal = if found is none { "neutral" } else { color }

  <div class="finding {@shown_color}">
    <h2><Icon name={icon}/>{title}<FewAnswers is_shown={found?.has_few_answers == true}/></h2>
    if found is some(it) {
      <p class="headline"><b>{locale.list(it.names)}</b><span>{it.figure}</span></p>
    } else {
      <p class="headline"><b>{nothing}</b></p>
    }
    children()
  </div>
}

// ## In one round

pub data NamedSlope { name: Text, slope: Slope, has_few_answers: Bool }

pub fn NamedSlope.of_counts(name: Str, counted: Counts) -> NamedSlope? {
  NamedSlope {
    name,
    slope: try slopes.slope_of(counted),
    has_few_answers: counts.has_few_answers(counted),
  }
}

// `setting_count` includes the settings that have no slope.
pub view Findings(named: List<NamedSlope>, setting_count: Int, is_finished: Bool) {
  if named.is_empty() { return }

  <div class="findings">
    <Strongest named={named} is_finished={is_finished}/>
    <LargestDrop named={named}/>
    if named.size < setting_count {
      (count, total) = (named.size, setting_count)
      <small class="muted">
        {say(if is_finished { :based_on(count, total) } else { :so_far(count, total) })}
      </small>
    }
  </div>
}

view Strongest(named: List<NamedSlope>, is_finished: Bool) {
  live all = named.map(it => it.slope)
  live strongest = named.filter(it => slopes.holds_strongest(it.slope, @all))
  live found = found_among(@strongest, slope => words.percent(slope.children))

  <FindingCard
    title={say(:strongest)}
    icon={icons.sprout}
    color="strongest"
    found={@found}
    nothing={say(if is_finished { :nowhere } else { :nowhere_yet })}
  >
    <p>
      {say(if @found is some(it) { :children_use(it.figure) } else { :no_child })}
    </p>
  </FindingCard>
}

view LargestDrop(named: List<NamedSlope>) {
  live all = named.map(it => it.slope)
  live steepest = named.filter(it => has_largest_drop(it.slope, @all))

  <FindingCard
    title={say(:largest_drop)}
    icon={icons.trending_down}
    color="drop"
    found={found_among(@steepest, slope => say(:points(slopes.largest_drop(slope))))}
    nothing={words.say(:no_drop)}
  >
    for setting in @steepest key setting.name {
      for step in Step.all if slopes.falls_furthest(setting.slope, step, @all) {
        <p>{describe_drop(setting, step)}</p>
      }
    }
    if @steepest.is_empty() { <p>{say(:never_falls)}</p> }
  </FindingCard>
}

// These settings are tied, so the first one's figure is that of them all.
fn found_among(tied: [NamedSlope], figure_of: fn(Slope) -> Text) -> Found? {
  Found {
    names: tied.map(it => it.name),
    figure: figure_of((try tied.first()).slope),
    has_few_answers: tied.any(it => it.has_few_answers),
  }
}

// Marks a setting's card if it's one that the findings name.
pub view FindingMarks(slope: Slope, all: List<Slope>) {
  <span class="marks">
    if slopes.holds_strongest(slope, all) {
      <span class="mark strongest" role="img" aria-label={say(:strongest)}>
        <Icon name={icons.sprout}/>
      </span>
    }
    if has_largest_drop(slope, all) {
      <span class="mark drop" role="img" aria-label={say(:largest_drop)}>
        <Icon name={icons.trending_down}/>
      </span>
    }
  </span>
}

fn has_largest_drop(slope: Slope, all: [Slope]) -> Bool {
  Step.all.any(step => slopes.falls_furthest(slope, step, all))
}

fn describe_drop(setting: NamedSlope, step: Step) -> Text {
  older = words.percent(setting.slope.among(step.older))
  younger = words.percent(setting.slope.among(step.younger))
  match step {
    :to_parents => say(:to_parents(setting.name, older, younger))
    :to_children => say(:to_children(setting.name, older, younger))
  }
}

// ## Between two rounds

pub data NamedChange { name: Text, change: Change }

pub view ChangeFindings(named: List<NamedChange>) {
  if named.is_empty() { return }

  <div class="findings">
    for direction in Direction.all key direction {
      <LargestChange direction={direction} named={named}/>
    }
  </div>
}

view LargestChange(direction: Direction, named: List<NamedChange>) {
  live is_gain = direction is :gain
  live all = named.map(it => it.change)
  live largest = named.filter(it => changes.is_largest(direction, it.change, @all))
  live found = @largest.first().map(first => Found {
    names: @largest.map(it => it.name),
    figure: say(:points(first.change.points(:children).abs())),
    has_few_answers: @largest.any(it => it.change.has_few_answers()),
  })

  <FindingCard
    title={say(if @is_gain { :largest_gain } else { :largest_loss })}
    icon={if @is_gain { icons.trending_up } else { icons.trending_down }}
    color={if @is_gain { "strongest" } else { "drop" }}
    found={@found}
    nothing={say(if @is_gain { :no_gain } else { :no_loss })}
  >
    for setting in @largest key setting.name { <p>{describe_change(setting)}</p> }
  </FindingCard>
}

fn describe_change(setting: NamedChange) -> Text {
  earlier = words.percent(setting.change.earlier_slope().children)
  later = words.percent(setting.change.later_slope().children)
  say(:children_went(setting.name, earlier, later))
}
