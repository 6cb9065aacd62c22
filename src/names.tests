import calls { Edit }
import server/scenarios
import ./account { signed_in }
import ./communities { Place, add_community }
import ./districts
import ./main { play, play_before_inviters }
import ./setting_list { SettingLabel, add_setting }

// Pieces of a name. Those with the same `reading` count as the same.
table Piece    | typed: Str  | reading: Str {
  space        | " "         | "space"
  spaces       | "   "       | "space"
  line_break   | "\r\n"      | "space"
  other_spaces | "\t\u{a0} " | "space"
  straight     | "'"         | "mark"
  closing      | "’"         | "mark"
  opening      | "‘"         | "mark"
  modifier     | "ʼ"         | "mark"
  acute        | "´"         | "mark"
  nothing      | ""          | "nothing"
  plain        | "i"         | "i"
  capital      | "I"         | "i"
  accented     | "í"         | "í"
  combined     | "i\u{301}"  | "í"
}

test "two districts, communities or settings are one exactly when they read the same"
    with scenarios {
  play(() => {
    (carmen, first) = (signed_in("carmen"), each(Piece.all))
    for i, second in Piece.all {
      (one, other) = ("{i} Q{first.typed}eros", "{i} Q{second.typed}eros")
      is_same = first.reading == second.reading
      _ = (add_community(carmen, one), add_setting(carmen, one))
      expect (add_community(carmen, other) catch _ { "" }).is_empty() == is_same
      expect (add_setting(carmen, other) catch _ { "" }).is_empty() == is_same

      before = carmen.send(Server.districts.list()).count(it => it.name is not none)
      _ = (add_community(carmen, "Amaru", one), add_community(carmen, "Viacha", other))
      expect carmen.send(Server.districts.list()).count(it => it.name is not none)
        == before + if is_same { 1 } else { 2 }
      expect (add_community(carmen, "Amaru", other) catch _ { "" }).is_empty() == is_same
    }
  })
}

test "saved names that now count as the same all stay, and can still be edited" with scenarios {
  play_before_inviters(() => {
    carmen = signed_in("carmen")
    (places, settings) =
      (carmen.send(Server.communities.list()), carmen.send(Server.setting_list.current()))
    expect places.map(it => it.place.name).sorted() == ["Amaru", "Paru  Paru", "Paru Paru"]
    expect settings.map(it => it.label.name) == ["Meals", "Market", "Farm work", "Farm  work"]

    (id, label) = (settings[3].id, settings[3].label)
    relabeled = SettingLabel { ..label, symbol: :field }
    _ = carmen.send(Server.setting_list.relabel(id, Edit.of(label, relabeled)))
    renaming = Edit.of(relabeled, SettingLabel { ..label, name: "Farm work" })
    expect carmen.send(Server.setting_list.relabel(id, renaming)) fails e and e.field == "name"

    place = places[2].place
    for typed in [place, Place { ..place, name: "Paru Alto" }] {
      _ = carmen.send(Server.communities.rename(places[2].id, Edit.of(place, typed)))
    }
  })
}
