// Which district the slopes are for. One that someone has chosen is in the address, as
// ?district=pisac.
import locale
import messages
import ../../src/districts { District }
import ../../src/figures { PooledSetting }
import ../../src/rounds { ShownRound }
import ../../src/state { DistrictId }

table Say       | text: Literal? {
  district      | `District`
  all_districts | `All districts`
  no_district   | `No district`
  waiting       | `Waiting for the figures…`
}

Say is translated

// What a screen of slopes is for. `chosen_id` is from its address, and `figures` are the last that
// it was sent, which it keeps until those for a new choice come.
pub helper slope_scope(
  round: ShownRound,
  districts: List<District>,
  chosen_id: DistrictId?,
  figures: List<PooledSetting>,
) {
  pub live choices = districts
  pub live district = districts.first_where(it => it.id == chosen_id)
  pub live is_finished = round.finished_on is not none
  pub live is_waiting = figures.any(it => it.round != round.number or it.district != @district?.id)
}

// Offers the districts, and draws what's inside it only once the figures are the ones that the
// screen names.
pub view InChosenDistrict(scope: slope_scope, children: view(), on.choose: DistrictId?) {
  <DistrictPicker districts={scope.choices} chosen={scope.district} on.choose={on.choose(value)}/>
  if scope.is_waiting { <p class="empty" role="status">{say(:waiting)}</p> } else { children() }
}

view DistrictPicker(districts: List<District>, chosen: District?, on.choose: DistrictId?) {
  if districts.is_empty() { return }

  <label class="district-choice">
    {say(:district)}
    <select
      value={chosen?.id else ""}
      on.change={on.choose(if value == "" { none } else { value })}
    >
      <option value="">{say(:all_districts)}</option>
      for district in in_order(districts) {
        <option value={district.id}>{district.name else say(:no_district)}</option>
      }
    </select>
  </label>
}

fn in_order(districts: [District]) -> List<District> {
  var named = districts.filter(it => it.name is not none)
  locale.sort_by(edit named, it => it.name else "")
  named + districts.filter(it => it.name is none)
}
