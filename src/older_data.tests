// Scenes that start on a store that an earlier release wrote.
import calls { Edit }
import time
import server/scenarios { kill, start, wait }
import ../share/counts { counted }
import ../share/slopes { slope }
import ./account { signed_in }
import ./communities { Place }
import ./comparison
import ./entry { Entry }
import ./figures
import ./main { play_on }
import ./people { Removal, accepts, id_of, remove_coordinator }
import ./rounds { ShownRound, meals_slope }
import ./setting_list { SettingLabel }
import ./sheet { per }
import ./survey { march_1, report }
import ./tallies { Version }

with scenarios

fn play_from(journal: [u8], scene: fn()) {
  play_on([("data/state.1", journal)], () => {
    wait(48h)  // Otherwise this scene's calls would be taken for repeats of those in the journal.
    scene()
  })
}

// The last release that had no rounds wrote this, in a scene. It has the tallies of `first_round`,
// with Amaru's reported by Ana, and a survey that finished on March 1, 2027.
const before_rounds: [u8] = embed "before_rounds.journal"

test "data from before there were rounds opens as round 1, and can go on to round 2" {
  play_from(before_rounds, () => {
    (carmen, ana) = (signed_in("carmen"), signed_in("ana"))
    amaru = copy ana.send(Server.communities.list())[0].id
    expect ana.send(Server.rounds.one())
      == ShownRound { number: 1, finished_on: march_1, latest: 1 }
    expect meals_slope(ana, 1) == slope(85, 58, 28)
    expect carmen.send(Server.figures.coverage()).map(it => it.tallies) == [1, 1, 1, 1]
    expect carmen.send(Server.comparison.between()) is none

    listed = copy ana.send(Server.tallies.list(amaru))[0]
    entry = ana.send(Server.tallies.one(amaru, listed.version.id)).entry
    expect listed.reporter == "ana" and entry.answers[0].speakers == per(10, 6, 3)
    carmen.send(Server.rounds.start_next(1))
    _ = report(ana, amaru, Entry { ..entry, day: march_1 }, 2)
    kill()
    start([])
    expect ana.send(Server.rounds.one(1)).finished_on == march_1
    expect [1, 2].map(round => meals_slope(carmen, round))
      == [some(slope(85, 58, 28)), some(slope(100, 60, 30))]
  })
}

// The last release that didn't record who sent an invitation wrote this, in a scene. It has:
// - an invitation from Bo, a coordinator, to Rosa
// - Ana's tally for Amaru, dated in 1926, with 10, 6 and 3 of 10 at meals
// - two communities in Pisac and two settings whose names differ only in a second space
const before_inviters: [u8] = embed "before_inviters.journal"

test "an invitation from before senders were recorded outlasts its sender" {
  play_from(before_inviters, () => {
    carmen = signed_in("carmen")
    remove_coordinator(carmen, id_of(carmen, "bo"), each(Removal.all))
    expect accepts("1ed05b3c0376a8fa0a7fd6d1ccf6be8n")
  })
}

test "a tally that an earlier release dated in 1926 still counts, and can be put right" {
  play_from(before_inviters, () => {
    ana = signed_in("ana")
    Version { community_id, id, .. } =
      ana.send(Server.tallies.list(ana.send(Server.communities.list())[0].id))[0].version
    saved = ana.send(Server.tallies.one(community_id, id)).entry
    expect saved.day?.year == 1926
    expect signed_in("carmen").send(Server.figures.pooled())[0].pooled?.counts
      == counted((10, 10), (6, 10), (3, 10))

    renamed = Entry { ..saved, group: "Grade 4" }
    expect ana.send(Server.tallies.correct(community_id, id, Edit.of(saved, renamed))) fails e
      and e.field == "day"
    redated = Entry { ..saved, day: time.Date.parse("2026-11-03") }
    _ = ana.send(Server.tallies.correct(community_id, id, Edit.of(saved, redated)))
  })
}

test "saved names that now count as the same all stay, and can still be edited" {
  play_from(before_inviters, () => {
    carmen = signed_in("carmen")
    (places, settings) =
      (carmen.send(Server.communities.list()), carmen.send(Server.setting_list.current()))
    expect places.map(it => it.place.name).sorted() == ["Amaru", "Paru  Paru", "Paru Paru"]
    expect settings.map(it => it.label.name) == ["Meals", "Market", "Farm work", "Farm  work"]

    (id, label) = (settings[3].id, settings[3].label)
    relabeled = SettingLabel { ..label, symbol: :field }
    _ = carmen.send(Server.setting_list.relabel(id, Edit.of(label, relabeled)))
    renaming = Edit.of(relabeled, SettingLabel { ..label, name: "Farm work" })
    expect carmen.send(Server.setting_list.relabel(id, renaming)) fails e and e.field == "name"

    place = places[2].place
    for typed in [place, Place { ..place, name: "Paru Alto" }] {
      _ = carmen.send(Server.communities.rename(places[2].id, Edit.of(place, typed)))
    }
  })
}
