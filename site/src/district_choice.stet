// Which district the slopes are for. One that someone has chosen is in the address, as
// ?district=pisac.
import locale
import messages
import ../../src/districts { District }
import ../../src/figures { PooledSetting }
import ../../src/state { DistrictId, Round }

table Say       | text: Literal? {
  district      | `District`
  all_districts | `All districts`
  no_district   | `No district`
  waiting       | `Waiting for the figures…`
}

Say is translated

// A screen keeps its last figures until those for a new choice come. So it asks this before it
// draws them, and otherwise draws `Waiting`.
pub fn is_from(figures: PooledSetting, round: Round, district: District?) -> Bool {
  figures.round == round and figures.district == district?.id
}

pub view Waiting() { <p class="empty" role="status">{say(:waiting)}</p> }

pub view DistrictPicker(districts: List<District>, chosen: District?, on.choose: DistrictId?) {
  if districts.is_empty() { return }

  <label class="district-choice">
    {say(:district)}
    <select
      value={chosen?.id else ""}
      on.change={on.choose(if value == "" { none } else { value })}
    >
      <option value="">{say(:all_districts)}</option>
      for district in in_order(districts) {
        <option value={district.id}>{district.name else say(:no_district)}</option>
      }
    </select>
  </label>
}

fn in_order(districts: [District]) -> List<District> {
  var named = districts.filter(it => it.name is not none)
  locale.sort_by(edit named, it => it.name else "")
  named + districts.filter(it => it.name is none)
}
