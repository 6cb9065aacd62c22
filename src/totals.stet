// A community's counts in a round, added up from its sheets.
import server/backend { User }
import ../share/counts { Counts }
import ./access
import ./recount
import ./recount_lemmas
import ./setting_list { ListedSetting }
import ./sheet { Sheet }
import ./state { Round, State }

// Its counts in each of these settings, for someone who may see them.
pub fn in_each(
  db: State,
  round: Round,
  user: User,
  community_id: Str,
  settings: [ListedSetting],
) -> List<Counts> {
  claim succeeds == access.is_open_to(db, user, community_id)
  claim if succeeds {
    recount.are_its_counts_in(db, round, community_id, settings, result)
  }

  sheets = access.sheets_of(db, round, user, community_id)
  settings.map(setting => of_sheets(db, round, community_id, sheets, setting.id))
}

// Its counts in one setting, from sheets that are already open. The first three parameters are only
// for the proof, and say whose sheets those are.
pub fn of_sheets(
  db: State,
  round: Round,
  community_id: Str,
  sheets: [Sheet],
  setting_id: Str,
) -> Counts {
  proved require recount.are_its_sheets(db, round, community_id, sheets)
  claim recount.are_its_counts(db, round, community_id, setting_id, result)

  sums = sheet.add_up(sheets, setting_id)
  proof recount_lemmas.sheets_add_up(db, round, community_id, sheets, setting_id, sums)
  sums
}
