import server/scenarios { TestClient }
import ../share/counts { counted }
import ../share/generations { Generation }
import ../share/slopes { slope }
import ./main { play }
import ./sheet { per }
import ./survey { Survey, first_round, meals_survey, ten_each, two_rounds }

with scenarios

fn meals(client: TestClient, from: Round? = none, to: Round? = none) -> ComparedSetting {
  comparison = client.send(Server.comparison.between(from, to)) else panic("nothing to compare")
  copy comparison.settings[0]
}

// Each community's name, with its change in each generation.
fn points(setting: ComparedSetting) -> List<Text> {
  setting.compared
    .map(it => {
      [Text(it.place.name)] + Generation.all.map(generation => "{it.change.points(generation)}")
    })
    .map(cells => cells.join(" "))
}

fn left_out(setting: ComparedSetting) -> List<Text> { setting.left_out.map(it => it.place.name) }

test "a coordinator's comparison pools just the communities that entered in both rounds" {
  play(() => {
    survey = two_rounds()
    _ = survey.community("Chahuaytire")  // It's in neither, so it isn't named.
    shown = meals(survey.carmen)
    expect shown.pooled == Change {
      earlier: counted((27, 30), (20, 30), (9, 30)),
      later: counted((36, 40), (27, 40), (16, 40)),
    }

    expect points(shown) == ["Huilloc 0 -10 -10", "Viacha 0 0 10", "Amaru 0 10 20"]
    expect left_out(shown) == ["Paru Paru", "Sacaca"]
  })
}

test "communities whose children changed alike go by name" {
  play(() => {
    survey = meals_survey(first_round)
    survey.move_on_from(1)
    survey.report_meals(2, first_round[1..] + [("Amaru", ten_each, per(0, 0, 4))])
    expect points(meals(survey.carmen))
      == ["Huilloc 0 0 0", "Paru Paru 0 0 0", "Viacha 0 0 0", "Amaru -100 -60 10"]
  })
}

test "a teacher's comparison has only where she now teaches, and nothing pooled" {
  play(() => {
    survey = two_rounds()
    if each(false, true) { survey.finish(2) }
    shown = meals(survey.ana)
    expect points(shown) == ["Amaru 0 10 20"] and shown.pooled is none and left_out(shown) == []

    for name in ["Viacha", "Huilloc", "Sacaca"] {
      survey.carmen.send(Server.communities.add_teacher(survey.community(name), survey.ana_id))
    }

    survey.carmen.send(Server.communities.remove_teacher(survey.amaru, survey.ana_id))
    moved = meals(survey.ana)
    expect points(moved) == ["Huilloc 0 -10 -10", "Viacha 0 0 10"] and moved.pooled is none
    expect left_out(moved) == ["Sacaca"]
  })
}

pub fn three_rounds() -> Survey {
  survey = two_rounds()
  survey.move_on_from(2)
  survey.report_meals(3, [
    ("Amaru", ten_each, per(10, 8, 6)),
    ("Paru Paru", ten_each, per(8, 4, 3)),
  ])
  survey
}

test "any two rounds are compared, from the earlier to the later, and at first the latest two" {
  play(() => {
    carmen = copy three_rounds().carmen
    expect points(meals(carmen)) == ["Amaru 0 10 10"]
    (from, to): (Round, Round) = each((1, 3), (3, 1))
    shown = meals(carmen, from, to)
    expect points(shown) == ["Paru Paru 10 10 10", "Amaru 0 20 30"]
    expect shown.pooled?.earlier_slope() == slope(85, 45, 25)
    expect shown.pooled?.later_slope() == slope(90, 60, 45)
    for other in [from, 4] {
      expect meals(carmen, from, other) fails e and e.kind is :not_found
    }
  })
}

test "there's nothing to compare in round 1, and no comparison while round 2 has no tallies" {
  play(() => {
    survey = meals_survey(first_round[..1])
    expect survey.carmen.send(Server.comparison.between()) is none
    survey.move_on_from(1)
    shown = meals(survey.carmen)
    expect shown.pooled is none and points(shown) == [] and left_out(shown) == ["Amaru"]
  })
}
