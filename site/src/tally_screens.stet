// Reporting a tally, and reading or correcting one.
import calls
import drafts
import editing { Draft }
import icons { Icon }
import locale
import messages
import router
import widgets/dialog
import widgets/toasts
import ../../share/calendar
import ../../share/generations { PerGeneration }
import ../../src/communities { ListedCommunity }
import ../../src/entry { Answer, Entry }
import ../../src/rounds { ShownRound }
import ../../src/setting_list { ListedSetting }
import ../../src/state { Round }
import ../../src/tallies { ShownTally }
import ./layout { BackLink, Shell }
import ./links { in_chosen_round, in_round }
import ./round_choice { RoundNotice }
import ./tally_fields { TallyFields }
import ./words

table Say                       | text: Literal? {
  count_once                    | `Count each person once. You can report one generation now, and the others in another tally.`
  no_settings                   | `There's nothing to ask about yet. The coordinator has to list the settings first.`
  too_late(round: Int)          | `Round {round} is finished, so it takes no more tallies.`
  save                          | `Save the tally`
  already_counted(groups: Text) | `Already counted here: {groups}.`
  saved                         | `The tally has been saved.`
  reported_by(name: Text)       | `Reported by {name}.`
  read_only                     | `Only they or a coordinator can change it.`
  remove                        | `Remove`
  confirm_remove                | `Remove this tally?`
  remove_detail                 | `Its answers will leave every slope. This can't be undone.`
}

Say is translated

view NewTallyScreen(community_id: Text) at "/communities/{community_id}/report" in Shell {
  live community = await Server.communities.one(community_id)
  live settings = await Server.tallies.settings_to_report(community_id)
  live earlier = await Server.tallies.list(community_id)
  live latest = await Server.rounds.one()

  // A form stays with the round that it was opened for, and keeps what was typed when that
  // finishes.
  var round = @latest.number
  live shown = Server.rounds.one(@round)
  var has_form = @latest.finished_on is none

  <title>{words.say(:report)}</title>
  <div class="tally stack">
    <RoundNotice round={@shown else @latest}/>
    <BackLink href="/communities/{community_id}" label={words.place(@community.place)}/>
    if @has_form {
      <hgroup><h1>{words.say(:report)}</h1><p>{say(:count_once)}</p></hgroup>
      if @round == @latest.number and not @earlier.is_empty() {
        <p class="alert">
          {say(:already_counted(locale.list(@earlier.map(tally => tally.group))))}
        </p>
      }
      <NewTallyForm round={@round} community_id={community_id} settings={@settings}/>
    } else {
      <h1>{say(:too_late(@round))}</h1>
    }
  </div>
}

view NewTallyForm(round: Round, community_id: Str, settings: List<ListedSetting>) {
  // allow(unchecked-edit): this only adds. It follows the blank, so a new setting gets a row.
  var draft = Draft.of(blank_entry(settings))
  var is_begun = false
  live has_rows = settings.any(it => not it.is_retired)
    or @draft.answers.any(answer => tally_fields.has_text(answer.speakers))

  // Only edits are kept on the device. So today's date is filled in as one, or a tally that's
  // finished on a later day would get that day's.
  fn begin() {
    if not @is_begun and @draft.day.text() == "" { @draft.day.set(calendar.today(Clock.now())) }
    @is_begun = true
  }

  <form
    edits={edit @draft}
    key={community_id}
    on.input={begin()}
    on.submit={
      _ = await Server.tallies.add(round, community_id, form)
      form.reset()
      toasts.show(say(:saved), kind: :success)
      router.push("/communities/{community_id}")
    }
  >
    <drafts.Autosave name={draft_name(round)}/>
    if @has_rows or @is_begun {
      <TallyFields entry={edit @draft} settings={settings}/>
      <footer>
        <button
          type="button"
          on.click={
            form.reset()
            router.push("/communities/{community_id}")
          }
        >
          {words.say(:cancel)}
        </button>
        <button class="primary">{say(:save)}</button>
      </footer>
    } else {
      <p class="empty">{say(:no_settings)}</p>
    }
  </form>
}

// A draft comes back only to a form of the same name. Round 1's has the name that drafts had before
// there were rounds.
fn draft_name(round: Round) -> Text {
  if round == 1 { "new tally" } else { "new tally in round {round}" }
}

fn blank_entry(settings: [ListedSetting]) -> Entry {
  answers =
    settings.map(setting => Answer { setting_id: setting.id, speakers: PerGeneration(_ => none) })
  Entry { group: none, day: none, asked: PerGeneration(_ => none), answers, were_willing: false }
}

view TallyScreen(
  community_id: Text,
  id: Text,
) at "/communities/{community_id}/tallies/{id}" in Shell {
  live community = await Server.communities.one(community_id)
  live tally = await Server.tallies.one(community_id, id)
  live title = @tally.entry.group else ""

  <title>{@title}</title>
  <div class="tally stack">
    <RoundNotice round={@tally.round}/>
    <BackLink href={its_list(@tally)} label={words.place(@community.place)}/>
    <hgroup>
      <h1>{@title}</h1>
      <p>
        {say(:reported_by(@tally.reporter))}
        if not @tally.may_change and @tally.round.finished_on is none { " {say(:read_only)}" }
      </p>
    </hgroup>
    <CorrectionForm tally={@tally}/>
  </div>
}

// The address of the screen that lists this tally.
fn its_list(tally: ShownTally) -> Href {
  path: Href = "/communities/{tally.version.community_id}"
  ShownRound { number, latest, .. } = tally.round
  if number == latest { in_chosen_round(path) } else { in_round(path, number) }
}

view CorrectionForm(tally: ShownTally) {
  live is_finished = tally.round.finished_on is not none
  live version = tally.version
  live decision = calls.deciding_on(@version)
  var draft = Draft.of(tally.entry)

  // A form that's open when its round finishes stays so, and keeps what was typed.
  var was_opened_in_time = not @is_finished
  live is_editable = tally.may_change and @was_opened_in_time

  fn leave() { router.push(its_list(tally)) }

  action remove() {
    skip if running

    if await dialog.confirm(
      say(:confirm_remove),
      detail: say(:remove_detail),
      accept: say(:remove),
      is_destructive: true,
    ) {
      await Server.tallies.remove(@decision.seen)
      leave()
    }
  }

  <form
    edits={edit @draft}
    key={@version.id}
    on.submit={
      await Server.tallies.correct(@version.community_id, @version.id, form)
      toasts.show(say(:saved), kind: :success)
      leave()
    }
  >
    <drafts.Autosave name="correction"/>
    <fieldset class="stack" disabled={not @is_editable}>
      <TallyFields entry={edit @draft} settings={tally.settings}/>
    </fieldset>
    if @is_editable {
      <footer>
        if not @is_finished {
          <button type="button" class="ghost remove" on.click={remove()}>
            <Icon name={icons.trash_2}/>{say(:remove)}
          </button>
        }
        <button
          type="button"
          on.click={
            form.reset()
            leave()
          }
        >
          {words.say(:cancel)}
        </button>
        <button class="primary">{say(:save)}</button>
      </footer>
    }
  </form>
}
