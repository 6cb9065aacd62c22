// One community, for its teachers and the coordinators.
import calls
import icons { Icon }
import messages
import router
import widgets/dialog
import widgets/menus
import ../../src/account
import ../../src/communities { ListedCommunity }
import ../../src/state { Round }
import ./community_form { RenameCommunityDialog }
import ./community_teachers { Teachers }
import ./findings { Findings, NamedSlope }
import ./layout { Shell }
import ./links { in_chosen_round }
import ./round_choice { RoundBar }
import ./slope_cards { CommunityCard }
import ./tally_list { TallyList }
import ./words
import ../../src/figures { SettingCounts }
import ../../src/rounds
import ../../src/tallies

table Say                    | text: Literal? {
  who_sees                   | `Only its teachers and the coordinators see this page.`
  more                       | `More`
  own_slopes(name: Text)     | `Quechua in {name}`
  compare                    | `Compare with the pooled slopes`
  rename                     | `Rename`
  delete                     | `Delete`
  confirm_delete(name: Text) | `Delete {name}?`
}

Say is translated

view CommunityScreen(id: Text, edit round: Round? = none) at "/communities/{id}" in Shell {
  live me = await Server.account.me()
  live community = await Server.communities.one(id)
  live tallies = await Server.tallies.list(id, @round)
  live settings = await Server.figures.of_community(id, @round)
  live shown = await Server.rounds.one(@round)
  live is_finished = @shown.finished_on is not none
  live is_coordinator = @me.role is :coordinator

  <title>{@community.place.name}</title>
  <RoundBar round={@shown} on.choose={@round = value}/>
  <header>
    <hgroup>
      <h1>{@community.place.name}</h1>
      <p>
        if @community.place.district is some(district) { "{district} · " }
        {say(:who_sees)}
      </p>
    </hgroup>
    if not @is_finished {
      <a class="button primary" href="/communities/{id}/report">
        <Icon name={icons.plus}/>{words.say(:report)}
      </a>
    }
    if @is_coordinator { <CommunityMenu community={@community}/> }
  </header>
  <div class="with-aside">
    <div class="stack"><TallyList tallies={@tallies} is_finished={@is_finished}/></div>
    <Teachers community={@community} may_change={@is_coordinator}/>
  </div>
  if not @tallies.is_empty() {
    <OwnSlopes community={@community} settings={@settings} is_finished={@is_finished}/>
  }
}

view OwnSlopes(community: ListedCommunity, settings: List<SettingCounts>, is_finished: Bool) {
  live named = settings.filter_map(it => NamedSlope.of_counts(it.label.name, it.counts))

  <section>
    <header>
      <h2>{say(:own_slopes(community.place.name))}</h2>
      <a href={router.with_current_query("/?compare={community.id}")}>{say(:compare)}</a>
    </header>
    <Findings named={@named} setting_count={settings.size} is_finished={is_finished}/>
    <div class="slopes">
      for setting in settings {
        <CommunityCard
          setting={setting}
          all={@named.map(it => it.slope)}
          is_finished={is_finished}
        />
      }
    </div>
  </section>
}

view CommunityMenu(community: ListedCommunity) {
  live decision = calls.deciding_on(community)
  var is_renaming = false

  action delete() {
    skip if running

    question = say(:confirm_delete(community.place.name))
    if await dialog.confirm(question, accept: say(:delete), is_destructive: true) {
      await Server.communities.delete(@decision.seen)
      router.replace(in_chosen_round("/communities"))
    }
  }

  <menus.Menu class="icon" aria-label={say(:more)}>
    view label() { <Icon name={icons.ellipsis}/> }
    <menus.MenuItem on.click={@is_renaming = true}>{say(:rename)}</menus.MenuItem>
    <menus.MenuItem on.click={delete()}>{say(:delete)}</menus.MenuItem>
  </menus.Menu>
  if @is_renaming {
    <RenameCommunityDialog community={community} on.close={@is_renaming = false}/>
  }
}
