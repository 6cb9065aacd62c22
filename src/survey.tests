// What the scenes about tallies and figures start from.
import time
import server/scenarios { TestClient }
import ../share/generations { PerGeneration }
import ./account { signed_in }
import ./communities { add_community, teacher_in }
import ./entry { Answer, Entry }
import ./setting_list { add_setting }
import ./sheet { Headcount, Speakers }
import ./tallies

// Carmen is the coordinator, and Ana teaches in Amaru. The rest are ids.
pub data Survey {
  carmen: TestClient,
  ana: TestClient,
  ana_id: Text,
  amaru: Text,
  meals: Text,
  market: Text,
}

pub fn start_survey() -> Survey {
  carmen = signed_in("carmen")
  (meals, market) = (add_setting(carmen, "Meals", :meal), add_setting(carmen, "Market", :market))
  amaru = add_community(carmen, "Amaru")
  (ana, ana_id) = teacher_in(amaru, "ana")
  Survey { carmen, ana, ana_id, amaru, meals, market }
}

pub const blank: Speakers = PerGeneration { grandparents: none, parents: none, children: none }

pub fn Survey.entry(
  self,
  asked: PerGeneration<Headcount?>,
  meals: Speakers,
  market: Speakers = blank,
) -> Entry {
  Entry {
    group: "Grade 3",
    day: time.Date.parse("2027-02-20"),
    asked,
    answers: [
      Answer { setting_id: @meals, speakers: meals },
      Answer { setting_id: @market, speakers: market },
    ],
    were_willing: true,
  }
}

pub fn report(reporter: TestClient, community_id: Str, entry: Entry) -> Text {
  reporter.send(Server.tallies.add(community_id, entry))
}
