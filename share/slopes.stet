// A setting's slope, and what stands out among several.
import ./counts { Counts, Percent }
import ./generations { Generation, PerGeneration }

// The share of each generation that uses Quechua in one setting.
pub type Slope = PerGeneration<Percent>

// From one generation to the next.
pub table Step | older: Generation | younger: Generation {
  to_parents   | :grandparents     | :parents
  to_children  | :parents          | :children
}

pub fn slope_of(counted: Counts) -> Slope? {
  claim (result is not none) == counts.is_complete(counted)
  claim if result is some(slope) {
    every generation: Generation {
      counted.among(generation).percent() == slope.among(generation)
    }
  }

  PerGeneration {
    grandparents: try counted.grandparents.percent(),
    parents: try counted.parents.percent(),
    children: try counted.children.percent(),
  }
}

// In percentage points. It's negative where the younger generation uses Quechua more.
pub fn drop(slope: Slope, step: Step) -> Int {
  claim if step is :to_parents { result == slope.grandparents - slope.parents }
  claim if step is :to_children { result == slope.parents - slope.children }

  Int(slope.among(step.older)) - slope.among(step.younger)
}

// It's 0 if the slope never falls.
pub fn largest_drop(slope: Slope) -> Int {
  claim every step: Step { drop(slope, step) <= result }
  claim result == 0 or (result > 0 and any step: Step { drop(slope, step) == result })

  max(0, max(drop(slope, :to_parents), drop(slope, :to_children)))
}

// Whether no setting has a larger share of children who use Quechua, and this one has some.
pub fn holds_strongest(slope: Slope, all: [Slope]) -> Bool {
  claim result == (slope.children > 0 and every other in all { other.children <= slope.children })

  slope.children > 0 and all.all(other => other.children <= slope.children)
}

// Whether the slope falls at this step, and no setting falls further at either.
pub fn falls_furthest(slope: Slope, step: Step, all: [Slope]) -> Bool {
  claim result
    == (drop(slope, step) > 0 and every other in all {
      every other_step: Step { drop(other, other_step) <= drop(slope, step) }
    })

  points = drop(slope, step)
  points > 0 and all.all(other => largest_drop(other) <= points)
}
