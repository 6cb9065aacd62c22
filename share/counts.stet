// Counts of people, how they're pooled, and the shares that they come to.
import ./generations { Generation, PerGeneration }

pub type Percent = Int where 0 <= it <= 100

// How many people were asked about a setting, and how many of them use Quechua in it.
pub data Count { asked: Int, speakers: Int } where 0 <= speakers <= asked

pub type Counts = PerGeneration<Count>

// The speakers' share, or none if nobody was asked.
pub fn Count.percent(self) -> Percent? {
  claim (result is none) == (@asked == 0)

  // Nobody reads 0% while someone still speaks, or 100% while someone doesn't.
  claim if result is some(share) {
    (share == 0) == (@speakers == 0) and (share == 100) == (@speakers == @asked)
  }

  // The share is the nearest whole one, unless that would have been 0% or 100%.
  claim if result is some(share) {
    (share == 1 or (2 * share - 1) * @asked <= 200 * @speakers)
      and (share == 99 or 200 * @speakers < (2 * share + 1) * @asked)
  }

  if @asked == 0 { return none }
  if @speakers == 0 { return 0 }
  if @speakers == @asked { return 100 }
  nearest = (200 * @speakers + @asked) / (2 * @asked)
  nearest.clamp(1, 99)
}

pub fn total(counts: [Count]) -> Count {
  claim result.asked == counts.sum(count => count.asked)
  claim result.speakers == counts.sum(count => count.speakers)

  var sum = Count { asked: 0, speakers: 0 }
  for count in counts {
    sum = Count { asked: sum.asked + count.asked, speakers: sum.speakers + count.speakers }
  }

  sum
}

pub fn missing_generations(counts: Counts) -> List<Generation> {
  Generation.all.filter(generation => counts.among(generation).asked == 0)
}

pub fn is_complete(counts: Counts) -> Bool {
  claim result == (every generation: Generation { counts.among(generation).asked > 0 })

  counts.grandparents.asked > 0 and counts.parents.asked > 0 and counts.children.asked > 0
}

// Adds up one setting's counts, over the communities that have answers from all three generations.
pub fn pool(communities: [Counts]) -> Counts {
  spec entered = communities.filter(is_complete)
  claim every generation: Generation {
    result.among(generation).asked == entered.sum(it => it.among(generation).asked)
      and result.among(generation).speakers == entered.sum(it => it.among(generation).speakers)
  }

  complete = communities.filter(is_complete)
  PerGeneration(generation => total(complete.map(counts => counts.among(generation))))
}

// A community that asked only its elders can't make a drop look steeper than it is.
pub proof fn a_missing_generation_changes_nothing(all: [Counts], at: Size) {
  require at < all.size and any generation: Generation { all[at].among(generation).asked == 0 }
  claim pool(all) == pool(all[..at] + all[at + 1..])
}

// Below this many people in a generation, one answer moves its share by over five points.
const enough_people = 20

pub fn has_few_answers(counts: Counts) -> Bool {
  claim result
    == (min(counts.grandparents.asked, min(counts.parents.asked, counts.children.asked)) < 20)

  Generation.all.any(generation => counts.among(generation).asked < enough_people)
}
