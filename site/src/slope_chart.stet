// A three-generation slope. Places are percentages of the drawing, so it fills any box while its
// text stays the same size.
import messages
import ../../share/generations { Generation }
import ../../share/slopes { Slope, Step }
import ./words

table Say | text: Literal? {
  description(grandparents: Text, parents: Text, children: Text) | `{grandparents} of grandparents, {parents} of parents and {children} of children use Quechua`
}

Say is translated

// `compared` is drawn dashed and `behind` faintly. `notice` stands in for a slope that isn't there,
// and the children go under the generations' names.
pub view SlopeChart(
  slope: Slope?,
  compared: Slope? = none,
  behind: List<Slope> = [],
  notice: Str = "",
  children: view(),
) {
  <div class="chart">
    <div class="plot" class.has-compared={compared is not none}>
      <svg
        role="img"
        aria-label={if slope is some(shown) { describe(shown) } else { Text(notice) }}
      >
        for share in [0, 50, 100] key share {
          <line class="grid" x1="0" x2="100%" y1="{y(share)}%" y2="{y(share)}%"/>
          <text class="axis" y="{y(share)}%" dy="-5">{words.percent(share)}</text>
        }
        if slope is some(shown) { <Area slope={shown}/> }
        for i, other in behind key i { <g class="behind"><Lines slope={other}/></g> }
        if compared is some(other) {
          <g class="compared"><Lines slope={other}/><Dots slope={other}/></g>
        }
        if slope is some(shown) {
          <g class="main">
            <Lines slope={shown}/><Dots slope={shown}/><Shares slope={shown} compared={compared}/>
          </g>
        }
      </svg>
      if slope is none and compared is none and not notice.is_empty() {
        <p aria-hidden="true">{notice}</p>
      }
    </div>
    <div class="by-generation muted" aria-hidden="true">
      for generation in Generation.all key generation {
        <span>{words.generation(generation)}</span>
      }
    </div>
    children()
  </div>
}

fn describe(slope: Slope) -> Text {
  say(
    :description(
      words.percent(slope.grandparents),
      words.percent(slope.parents),
      words.percent(slope.children),
    )
  )
}

// Each generation is in the middle of its third.
table x(generation: Generation) -> Int {
  :grandparents => 17
  :parents      => 50
  :children     => 83
}

// The scale is always from 0% to 100%, so that slopes can be compared by eye.
fn y(share: Int) -> Int { 100 - share }

view Area(slope: Slope) {
  <svg viewBox="0 0 100 100" preserveAspectRatio="none">
    <polygon
      class="area"
      points="17,100 17,{y(slope.grandparents)} 50,{y(slope.parents)} 83,{y(slope.children)} 83,100"
    />
  </svg>
}

view Lines(slope: Slope) {
  for step in Step.all key step {
    <line
      class.steepest={slopes.falls_furthest(slope, step, [slope])}
      x1="{x(step.older)}%"
      y1="{y(slope.among(step.older))}%"
      x2="{x(step.younger)}%"
      y2="{y(slope.among(step.younger))}%"
    />
  }
}

view Dots(slope: Slope) {
  for generation in Generation.all key generation {
    <circle cx="{x(generation)}%" cy="{y(slope.among(generation))}%"/>
  }
}

// A label goes on the side of its dot that's away from the compared one.
view Shares(slope: Slope, compared: Slope?) {
  for generation in Generation.all key generation {
    share = slope.among(generation)
    (dx, dy) = if (compared?.among(generation) else 0) > share { (-4, 23) } else { (4, -12) }
    <text x="{x(generation)}%" y="{y(share)}%" dx={dx} dy={dy}>{words.percent(share)}</text>
  }
}

// What the lines mean. `compared` names the dashed one, if there is one.
pub view Legend(main: Str, compared: Text? = none, behind: Text? = none) {
  <ul class="legend">
    <li><span class="key"></span>{main}</li>
    <li><span class="key steepest"></span>{words.say(:steeper_step)}</li>
    if compared is some(name) { <li><span class="key compared"></span>{name}</li> }
    if behind is some(name) { <li><span class="key behind"></span>{name}</li> }
  </ul>
}
