import server/scenarios
import ./account { signed_in }
import ./communities { add_community }
import ./districts
import ./main { play }
import ./setting_list { add_setting }

// Pieces of a name. Those with the same `reading` count as the same.
table Piece    | typed: Str  | reading: Str {
  space        | " "         | "space"
  spaces       | "   "       | "space"
  line_break   | "\r\n"      | "space"
  other_spaces | "\t\u{a0} " | "space"
  straight     | "'"         | "mark"
  closing      | "’"         | "mark"
  opening      | "‘"         | "mark"
  modifier     | "ʼ"         | "mark"
  acute        | "´"         | "mark"
  nothing      | ""          | "nothing"
  plain        | "i"         | "i"
  capital      | "I"         | "i"
  accented     | "í"         | "í"
  combined     | "i\u{301}"  | "í"
}

test "two districts, communities or settings are one exactly when they read the same"
    with scenarios {
  play(() => {
    (carmen, first) = (signed_in("carmen"), each(Piece.all))
    for i, second in Piece.all {
      (one, other) = ("{i} Q{first.typed}eros", "{i} Q{second.typed}eros")
      is_same = first.reading == second.reading
      _ = (add_community(carmen, one), add_setting(carmen, one))
      expect (add_community(carmen, other) catch _ { "" }).is_empty() == is_same
      expect (add_setting(carmen, other) catch _ { "" }).is_empty() == is_same

      before = carmen.send(Server.districts.list()).count(it => it.name is not none)
      _ = (add_community(carmen, "Amaru", one), add_community(carmen, "Viacha", other))
      expect carmen.send(Server.districts.list()).count(it => it.name is not none)
        == before + if is_same { 1 } else { 2 }
      expect (add_community(carmen, "Amaru", other) catch _ { "" }).is_empty() == is_same
    }
  })
}
