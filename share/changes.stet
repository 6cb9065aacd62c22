// How a setting's slope changed from one round to a later one, and what stands out among several.
import ./counts { Counts, is_complete }
import ./generations { Generation, PerGeneration }
import ./slopes { Slope }

// The counts behind both slopes, for one community or for the same several in each.
pub data Change { earlier: Counts, later: Counts } where is_complete(earlier) and is_complete(later)

// This is none unless both rounds have answers from all three generations.
pub fn between(earlier: Counts, later: Counts) -> Change? {
  if is_complete(earlier) and is_complete(later) { Change { earlier, later } } else { none }
}

pub fn Change.earlier_slope(self) -> Slope { slopes.slope_of(@earlier) else never }

pub fn Change.later_slope(self) -> Slope { slopes.slope_of(@later) else never }

// This uses the rounded shares, so that it's the difference between the two that are shown.
pub fn Change.points(self, generation: Generation) -> Int {
  claim @earlier.among(generation).percent() is some(before)
    and @later.among(generation).percent() is some(after)
    and result == after - before

  Int(@later_slope().among(generation)) - @earlier_slope().among(generation)
}

pub fn Change.has_few_answers(self) -> Bool {
  claim result == (any generation: Generation {
    @earlier.among(generation).asked < 20 or @later.among(generation).asked < 20
  })

  counts.has_few_answers(@earlier) or counts.has_few_answers(@later)
}

// Adds up several communities' counts, in each round.
pub fn pool(changes: [Change]) -> Change? {
  claim (result is none) == changes.is_empty()
  claim if result is some(sums) {
    is_total(sums.earlier, changes.map(it => it.earlier))
      and is_total(sums.later, changes.map(it => it.later))
  }

  between(add_up(changes.map(it => it.earlier)), add_up(changes.map(it => it.later)))
}

fn add_up(parts: [Counts]) -> Counts {
  proved require every part in parts { is_complete(part) }
  claim is_total(result, parts)
  claim is_complete(result) != parts.is_empty()

  PerGeneration(generation => counts.total(parts.map(it => it.among(generation))))
}

pub spec fn is_total(sums: Counts, parts: [Counts]) -> Bool {
  every generation: Generation {
    sums.among(generation).asked == parts.sum(it => it.among(generation).asked)
      and sums.among(generation).speakers == parts.sum(it => it.among(generation).speakers)
  }
}

pub type Direction = gain | loss

// Whether the children's share moved in this direction, and moved no further in any other setting.
pub fn is_largest(direction: Direction, change: Change, all: [Change]) -> Bool {
  spec points = change.points(:children)
  claim if direction is :gain {
    result == (points > 0 and every other in all { other.points(:children) <= points })
  } else {
    result == (points < 0 and every other in all { other.points(:children) >= points })
  }

  sign = if direction is :gain { 1 } else { -1 }
  moved = sign * change.points(:children)
  moved > 0 and all.all(other => sign * other.points(:children) <= moved)
}
