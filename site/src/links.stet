// The addresses that carry a round and a district from one screen to the next.
import router

// Links go through this, so that the round that someone has chosen lasts.
pub fn in_chosen_round(path: Href) -> Href { in_round(path, chosen_round()) }

// Links to the slopes and to a setting go through this, which keeps the district too.
pub fn in_chosen_district(path: Href) -> Href {
  in_round(path, chosen_round(), router.query("district"))
}

// With no round, a screen opens on the latest. With no district, it opens on all of them.
pub fn in_round(path: Href, round: Int?, district: Text? = none) -> Href {
  match (round, district) {
    (none, none) => path
    (none, some(id)) => "{path}?district={id}"
    (some(number), none) => "{path}?round={number}"
    (some(number), some(id)) => "{path}?round={number}&district={id}"
  }
}

fn chosen_round() -> Int? { router.query("round")?.to_int() }
