// What a person is shown of a setting's pooled figures.
import ../share/counts { Counts, is_complete }
import ../share/generations { Generation }
import ../share/slopes { Slope }
import ./roles { Role }

// What a community is to the person who's asking. A current or a former one is their own, so they
// may know some of its figures. But they aren't to learn more of a former one's.
pub type Tie = current | former | stranger

// One community's counts in a setting.
pub data Contribution { counts: Counts, tie: Tie }

// Only a coordinator gets `counts`. From those, a teacher could subtract their own, and be left
// with the other communities' exact sums.
pub data Pooled { slope: Slope, communities: Int, has_few_answers: Bool, counts: Counts? }

// With just one other community, a teacher could subtract their own, and be left with its figures.
const least_other_communities = 2

// Its answers in the slope, or 0 if it has another tie to the person who's asking.
pub fn Contribution.answers_as(self, tie: Tie, generation: Generation) -> Int {
  if is_complete(@counts) and @tie == tie { @counts.among(generation).asked } else { 0 }
}

// Once a teacher had subtracted what they can see, what's left would be close to one community's
// figures.
pub fn one_outweighs(contributions: [Contribution]) -> Bool {
  Generation.all.any(generation => {
    together = contributions.sum(it => it.answers_as(:stranger, generation))
    contributions.any(it => {
      5 * it.answers_as(:stranger, generation) > 4 * together
        or it.answers_as(:former, generation) > 4 * together
    })
  })
}

spec fn Contribution.unseen_answers(self, generation: Generation) -> Int {
  if is_complete(@counts) and @tie is not :current { @counts.among(generation).asked } else { 0 }
}

pub fn pooled_for(role: Role, contributions: [Contribution]) -> Pooled? {
  spec entered = contributions.count(it => is_complete(it.counts))
  spec strangers = contributions.count(it => is_complete(it.counts) and it.tie is :stranger)
  claim (result is not none)
    == if role is :coordinator {
      entered >= 1
    } else {
      strangers >= 2 and not one_outweighs(contributions)
    }

  // Whatever the rule, a teacher who subtracts the communities that they can see is never left with
  // figures that are over four fifths one community's.
  claim if role is :teacher and result is not none {
    every generation: Generation {
      left = contributions.sum(it => it.unseen_answers(generation))
      every one in contributions { 5 * one.unseen_answers(generation) <= 4 * left }
    }
  }

  claim if role is :teacher { result?.counts is none }
  claim if result is some(shown) {
    slopes.slope_of(counts.pool(contributions.map(it => it.counts))) == shown.slope
      and shown.communities == entered
  }

  spec pool = counts.pool(contributions.map(it => it.counts))
  claim if result is some(shown) {
    shown.has_few_answers == (any generation: Generation { pool.among(generation).asked < 20 })
      and if role is :coordinator { shown.counts == pool }
  }

  others = contributions.count(it => is_complete(it.counts) and it.tie is :stranger)
  if role is :teacher and (others < least_other_communities or one_outweighs(contributions)) {
    return none
  }

  prove every generation: Generation {
    contributions.sum(it => it.unseen_answers(generation))
      == contributions.sum(it => it.answers_as(:stranger, generation))
        + contributions.sum(it => it.answers_as(:former, generation))
  }

  prove every generation: Generation {
    every one in contributions {
      one.answers_as(:former, generation)
        <= contributions.sum(it => it.answers_as(:former, generation))
    }
  }

  sums = counts.pool(contributions.map(it => it.counts))
  Pooled {
    slope: try slopes.slope_of(sums),
    communities: contributions.count(it => is_complete(it.counts)),
    has_few_answers: counts.has_few_answers(sums),
    counts: if role is :coordinator { sums } else { none },
  }
}
