// What the scenes about tallies and figures start from.
import calls { Edit }
import time
import server/scenarios { TestClient }
import ../share/generations { PerGeneration }
import ./account { signed_in }
import ./communities { Place, add_community, teacher_in }
import ./entry { Answer, Entry }
import ./finishing
import ./rounds
import ./setting_list { add_setting }
import ./sheet { Headcount, Speakers, per }
import ./state { Name, Round }
import ./tallies

// Carmen is the coordinator, and Ana teaches in Amaru. The rest are ids.
pub data Survey {
  carmen: TestClient,
  ana: TestClient,
  ana_id: Text,
  amaru: Text,
  meals: Text,
  market: Text,
}

pub fn start_survey() -> Survey {
  carmen = signed_in("carmen")
  (meals, market) = (add_setting(carmen, "Meals", :meal), add_setting(carmen, "Market", :market))
  amaru = add_community(carmen, "Amaru")
  (ana, ana_id) = teacher_in(amaru, "ana")
  Survey { carmen, ana, ana_id, amaru, meals, market }
}

pub const blank: Speakers = PerGeneration { grandparents: none, parents: none, children: none }

pub fn Survey.entry(
  self,
  asked: PerGeneration<Headcount?>,
  meals: Speakers,
  market: Speakers = blank,
) -> Entry {
  Entry {
    group: "Grade 3",
    day: time.Date.parse("2027-02-20"),
    asked,
    answers: [
      Answer { setting_id: @meals, speakers: meals },
      Answer { setting_id: @market, speakers: market },
    ],
    were_willing: true,
  }
}

// The day on which a scene starts.
pub const march_1 = time.Date { year: 2027, month: 3, day: 1 }

// This suits any round that starts on the same day as its scene.
pub fn Survey.march_entry(self, meals: Speakers = per(10, 8, 6)) -> Entry {
  Entry { ..@entry(ten_each, meals), day: march_1 }
}

pub fn report(reporter: TestClient, community_id: Str, entry: Entry, round: Round = 1) -> Text {
  reporter.send(Server.tallies.add(round, community_id, entry))
}

// Has Carmen add a community, and report a tally for it.
pub fn Survey.add_reporting(self, name: Name, entry: Entry) -> Text {
  id = add_community(@carmen, name)
  _ = report(@carmen, id, entry)
  id
}

// Has Carmen finish a round, whichever communities are missing.
pub fn Survey.finish(self, round: Round = 1) {
  missing = @carmen.send(Server.finishing.missing(round))
  @carmen.send(Server.finishing.finish(round, missing.map(community => community.id)))
}

// What the page says once round 1 has finished on March 1, and what a change to its tallies gets.
pub const round_1_notice = "Round 1 finished on Mar 1, 2027. Its tallies can no longer be changed."

pub const round_1_refusal =
  "Round 1 is finished, so no tally can be added, corrected or removed in it."

// Has Carmen finish this round, and start the next.
pub fn Survey.move_on_from(self, round: Round) {
  @finish(round)
  @carmen.send(Server.rounds.start_next(round))
}

// The id of the community that has this name. Carmen adds it if there's none.
pub fn Survey.community(self, name: Name) -> Text {
  listed = @carmen.send(Server.communities.list())
  listed.first_where(it => it.place.name == name)?.id else add_community(@carmen, name)
}

// Has Carmen give a community this district. She adds the community if there's none.
pub fn set_district(survey: Survey, name: Name, district: Name?) {
  id = survey.community(name)
  saved = survey.carmen.send(Server.communities.one(id)).place
  _ = survey.carmen.send(Server.communities.rename(id, Edit.of(saved, Place { name, district })))
}

// A community, how many people it asked, and how many of them use Quechua at meals.
pub type MealsReport = (Name, PerGeneration<Headcount?>, Speakers)

// Has Carmen report these, dated as early as the round allows.
pub fn Survey.report_meals(self, round: Round, reports: [MealsReport]) {
  earliest = if round > 1 { @carmen.send(Server.rounds.one(round - 1)).finished_on } else { none }
  for (name, asked, speakers) in reports {
    var entry = @entry(asked, speakers)
    if earliest is not none { entry.day = earliest }
    _ = report(@carmen, @community(name), entry, round)
  }
}

// Meals is the only setting in use, and these are round 1's tallies.
pub fn meals_survey(reports: [MealsReport]) -> Survey {
  survey = start_survey()
  survey.carmen.send(Server.setting_list.set_retired(survey.market, true))
  survey.report_meals(1, reports)
  survey
}

pub const ten_each: PerGeneration<Headcount?> = per(10, 10, 10)

// These pool to 34/40, 23/40 and 11/40, or 85%, 58% and 28%.
pub const first_round: List<MealsReport> = [
  ("Amaru", ten_each, per(10, 6, 3)),
  ("Viacha", ten_each, per(9, 7, 4)),
  ("Huilloc", ten_each, per(8, 7, 2)),
  ("Paru Paru", ten_each, per(7, 3, 2)),
]

// All of those but Amaru's. They pool to 24/30, 17/30 and 8/30.
pub fn three_other_communities() -> Survey { meals_survey(first_round[1..]) }

// Without Paru Paru, these pool to 66/70, 57/70 and 44/70, or 94%, 81% and 63%.
pub const second_round: List<MealsReport> = [
  ("Amaru", ten_each, per(10, 7, 5)),
  ("Viacha", per(20, 20, 20), per(18, 14, 10)),
  ("Huilloc", ten_each, per(8, 6, 1)),
  ("Paru Paru", per(10, 10, none), per(7, 3, none)),
  ("Sacaca", per(30, 30, 30), per(30, 30, 28)),
]

// Round 1 finished on March 1, 2027, and round 2 is under way.
pub fn two_rounds() -> Survey {
  survey = meals_survey(first_round)
  survey.move_on_from(1)
  survey.report_meals(2, second_round)
  survey
}

// Round 2 finished on the same day, and round 3 is under way.
pub fn three_rounds() -> Survey {
  survey = two_rounds()
  survey.move_on_from(2)
  survey.report_meals(3, [
    ("Amaru", ten_each, per(10, 8, 6)),
    ("Paru Paru", ten_each, per(8, 4, 3)),
  ])
  survey
}

// A survey in which a likely slip in pooling gives a different figure. Each cell is speakers/asked.
//
//               Meals                    Market
//   Amaru       10/10   8/10   6/10      8/10   5/10   1/10    in two tallies
//   Huilloc     27/30  36/50  24/60      24/30  40/50  12/60
//   Viacha       8/10  16/20  10/30      8/10   15/20  blank
//   Paru Paru    0/50   0/50  not asked
//
//   Pooled      45/50  60/80  40/100     32/40  45/60  13/70
//                90%    75%    40%        80%    75%    19%
pub fn full_survey() -> Survey {
  survey = start_survey()
  elders = survey.entry(per(10, 4, none), per(10, 4, none), per(8, 3, none))
  pupils = survey.entry(per(none, 6, 10), per(none, 4, 6), per(none, 2, 1))
  _ = report(survey.ana, survey.amaru, Entry {
    ..elders,
    group: "Elders",
    day: time.Date.parse("2027-02-25"),
  })

  _ = report(survey.ana, survey.amaru, pupils)
  _ = survey.add_reporting(
    "Huilloc",
    survey.entry(per(30, 50, 60), per(27, 36, 24), per(24, 40, 12)),
  )
  _ = survey.add_reporting(
    "Viacha",
    survey.entry(per(10, 20, 30), per(8, 16, 10), per(8, 15, none)),
  )
  _ = survey.add_reporting("Paru Paru", survey.entry(per(50, 50, none), per(0, 0, none)))
  survey
}

// Each cell is speakers/asked.
//
//                              Meals                    Market
//   Amaru      Pisac           10/10   6/10   3/10      8/10   5/10   1/10
//   Viacha     Pisac           27/30  24/30  18/30      24/30  21/30  3/30
//   Paru Paru  Pisac            7/10   3/10  not asked
//   Huilloc    Ollantaytambo    8/10   7/10   2/10      9/10   8/10   7/10
//   Sacaca     none            10/10  10/10   5/10
pub fn district_survey() -> Survey {
  survey = start_survey()
  reports: List<(Name, Name?, Entry)> = [
    ("Amaru", "Pisac", survey.entry(ten_each, per(10, 6, 3), per(8, 5, 1))),
    ("Viacha", "Pisac", survey.entry(per(30, 30, 30), per(27, 24, 18), per(24, 21, 3))),
    ("Paru Paru", "Pisac", survey.entry(per(10, 10, none), per(7, 3, none))),
    ("Huilloc", "Ollantaytambo", survey.entry(ten_each, per(8, 7, 2), per(9, 8, 7))),
    ("Sacaca", none, survey.entry(ten_each, per(10, 10, 5))),
  ]
  for (name, district, entry) in reports {
    set_district(survey, name, district)
    _ = report(survey.carmen, survey.community(name), entry)
  }

  survey
}
