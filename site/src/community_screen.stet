// One community, for its teachers and the coordinators.
import calls
import icons { Icon }
import messages
import router
import widgets/dialog
import widgets/menus
import ../../src/account
import ../../src/communities { ListedCommunity }
import ./community_form { RenameCommunityDialog }
import ./community_teachers { Teachers }
import ./layout { Shell }
import ./tally_list { TallyList }
import ./words
import ../../src/tallies

table Say                    | text: Literal? {
  who_sees                   | `Only its teachers and the coordinators see this page.`
  more                       | `More`
  rename                     | `Rename`
  delete                     | `Delete`
  confirm_delete(name: Text) | `Delete {name}?`
}

Say is translated

view CommunityScreen(id: Text) at "/communities/{id}" in Shell {
  live me = await Server.account.me()
  live community = await Server.communities.one(id)
  live tallies = await Server.tallies.list(id)
  live is_coordinator = @me.role is :coordinator

  <title>{@community.place.name}</title>
  <header>
    <hgroup>
      <h1>{@community.place.name}</h1>
      <p>
        if @community.place.district is some(district) { "{district} · " }
        {say(:who_sees)}
      </p>
    </hgroup>
    <a class="button primary" href="/communities/{id}/report">
      <Icon name={icons.plus}/>{words.say(:report)}
    </a>
    if @is_coordinator { <CommunityMenu community={@community}/> }
  </header>
  <div class="with-aside">
    <div class="stack"><TallyList tallies={@tallies}/></div>
    <Teachers community={@community} may_change={@is_coordinator}/>
  </div>
}

view CommunityMenu(community: ListedCommunity) {
  live decision = calls.deciding_on(community)
  var is_renaming = false

  action delete() {
    skip if running

    question = say(:confirm_delete(community.place.name))
    if await dialog.confirm(question, accept: say(:delete), is_destructive: true) {
      await Server.communities.delete(@decision.seen)
      router.replace("/communities")
    }
  }

  <menus.Menu class="icon" aria-label={say(:more)}>
    view label() { <Icon name={icons.ellipsis}/> }
    <menus.MenuItem on.click={@is_renaming = true}>{say(:rename)}</menus.MenuItem>
    <menus.MenuItem on.click={delete()}>{say(:delete)}</menus.MenuItem>
  </menus.Menu>
  if @is_renaming {
    <RenameCommunityDialog community={community} on.close={@is_renaming = false}/>
  }
}
