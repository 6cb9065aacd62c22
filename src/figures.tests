// The counts behind the slopes, as the server adds them up.
import calls { Seen }
import tasks
import server/scenarios { TestClient }
import ../share/counts { counted }
import ../share/slopes { slope }
import ./communities { teacher_in }
import ./main { play }
import ./sheet { per }
import ./survey { full_survey, report, start_survey }
import ./tallies

with scenarios

pub fn pools(client: TestClient) -> List<Pooled?> {
  client.send(Server.figures.pooled()).map(setting => setting.pooled)
}

test "a coordinator gets summed counts, from the communities that have all three generations" {
  play(() => {
    [some(meals), some(market)] = pools(full_survey().carmen) else panic("a slope is missing")
    expect meals.counts == counted((45, 50), (60, 80), (40, 100)) and meals.communities == 3
    expect market.counts == counted((32, 40), (45, 60), (13, 70)) and market.communities == 2
    expect meals.slope == slope(90, 75, 40) and market.slope == slope(80, 75, 19)
  })
}

test "a community leaves a slope when the tally with its children is removed" {
  play(() => {
    survey = full_survey()
    pupils = copy survey.ana.send(Server.tallies.list(survey.amaru))[1].version
    survey.ana.send(Server.tallies.remove(Seen.of(pupils)))
    expect pools(survey.carmen)[0]?.counts == counted((35, 40), (52, 70), (34, 90))
    own = survey.ana.send(Server.figures.of_community(survey.amaru))
    expect own[0].counts == counted((10, 10), (4, 4), (0, 0))
  })
}

test "a retired setting has no slope, and has its old one when it's brought back" {
  play(() => {
    survey = full_survey()
    at_first = pools(survey.carmen)
    survey.carmen.send(Server.setting_list.set_retired(survey.meals, true))
    expect pools(survey.carmen) == at_first[1..]
    survey.carmen.send(Server.setting_list.set_retired(survey.meals, false))
    expect pools(survey.carmen) == at_first
  })
}

test "tallies that several teachers send at once are all counted" {
  play(() => {
    survey = start_survey()
    teachers = ["beto", "dora", "eli"].map(name => teacher_in(survey.amaru, name).0)
    entry = survey.entry(per(5, 6, 7), per(5, 3, 1))
    _ = tasks.map_index(teachers.size, i => report(teachers[i], survey.amaru, entry))
    expect pools(survey.carmen)[0]?.counts == counted((15, 15), (9, 18), (3, 21))
  })
}
