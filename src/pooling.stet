// What a person is shown of a setting's pooled figures.
import ../share/counts { Counts, is_complete }
import ../share/generations { Generation }
import ../share/slopes { Slope }
import ./roles { Role }

// One community's counts in a setting. `is_own` says whether the person who's asking may know its
// figures already.
pub data Contribution { counts: Counts, is_own: Bool }

// Only a coordinator gets `counts`. From those, a teacher could subtract their own, and be left
// with the other communities' exact sums.
pub data Pooled { slope: Slope, communities: Int, has_few_answers: Bool, counts: Counts? }

// With just one other community, a teacher could subtract their own, and be left with its figures.
const least_other_communities = 2

// Its answers in the slope, or 0 if the person who's asking may know them already.
pub fn Contribution.unknown_answers(self, generation: Generation) -> Int {
  if is_complete(@counts) and not @is_own { @counts.among(generation).asked } else { 0 }
}

// Once a teacher had subtracted their own, what's left would be close to that community's figures.
pub fn one_outweighs(contributions: [Contribution]) -> Bool {
  Generation.all.any(generation => {
    together = contributions.sum(it => it.unknown_answers(generation))
    contributions.any(it => 5 * it.unknown_answers(generation) > 4 * together)
  })
}

pub fn pooled_for(role: Role, contributions: [Contribution]) -> Pooled? {
  spec entered = contributions.count(it => is_complete(it.counts))
  spec strangers = contributions.count(it => is_complete(it.counts) and not it.is_own)
  claim (result is not none)
    == if role is :coordinator {
      entered >= 1
    } else {
      strangers >= 2 and not one_outweighs(contributions)
    }

  claim if role is :teacher { result?.counts is none }
  claim if result is some(shown) {
    slopes.slope_of(counts.pool(contributions.map(it => it.counts))) == shown.slope
      and shown.communities == entered
  }

  spec pool = counts.pool(contributions.map(it => it.counts))
  claim if result is some(shown) {
    shown.has_few_answers == (any generation: Generation { pool.among(generation).asked < 20 })
      and if role is :coordinator { shown.counts == pool }
  }

  others = contributions.count(it => is_complete(it.counts) and not it.is_own)
  if role is :teacher and (others < least_other_communities or one_outweighs(contributions)) {
    return none
  }

  sums = counts.pool(contributions.map(it => it.counts))
  Pooled {
    slope: try slopes.slope_of(sums),
    communities: contributions.count(it => is_complete(it.counts)),
    has_few_answers: counts.has_few_answers(sums),
    counts: if role is :coordinator { sums } else { none },
  }
}
