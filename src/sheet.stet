// What a teacher counted on one occasion, and what several such sheets add up to.
import time
import ../share/counts { Count, Counts }
import ../share/generations { Generation, PerGeneration }
import ./state { Name }

pub type Headcount = Int where 0 <= it <= 9_999, "Enter a whole number from 0 to 9,999."

// How many use Quechua in one setting. None means that the question wasn't put to that generation.
pub type Speakers = PerGeneration<Headcount?>

pub data Sheet {
  group: Name,  // Which families these are, so that nobody asks them again.
  day: time.Date,
  were_willing: Bool,
  asked: PerGeneration<Headcount>,
  speakers: Map<Text, Speakers>,  // by setting id
} where were_willing and speakers.all((_, answered) => is_possible(answered, asked))

fn is_possible(speakers: Speakers, asked: PerGeneration<Headcount>) -> Bool {
  (speakers.grandparents else 0) <= asked.grandparents
    and (speakers.parents else 0) <= asked.parents
    and (speakers.children else 0) <= asked.children
}

pub fn Sheet.has_an_answer(self) -> Bool {
  @speakers.any(
    (_, row) => row.grandparents is not none or row.parents is not none or row.children is not none
  )
}

pub fn Sheet.count(self, setting_id: Str, generation: Generation) -> Count {
  spec answer = @speakers.get(setting_id)?.among(generation)

  // People count as asked only where there's an answer, so a blank never lowers a share.
  claim if answer is none { result.asked == 0 and result.speakers == 0 }
  claim if answer is some(speakers) {
    result.asked == @asked.among(generation) and result.speakers == speakers
  }

  match @speakers.get(setting_id)?.among(generation) {
    some(speakers) => Count { asked: @asked.among(generation), speakers }
    none => Count { asked: 0, speakers: 0 }
  }
}

// A community's figures for one setting.
pub fn add_up(sheets: [Sheet], setting_id: Str) -> Counts {
  claim every generation: Generation {
    result.among(generation).asked == sheets.sum(it => it.count(setting_id, generation).asked)
      and result.among(generation).speakers
        == sheets.sum(it => it.count(setting_id, generation).speakers)
  }

  PerGeneration(generation => counts.total(sheets.map(it => it.count(setting_id, generation))))
}
