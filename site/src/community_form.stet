// The dialogs that add a community and rename one.
import editing { Draft }
import messages
import router
import widgets/dialog
import ../../src/communities { ListedCommunity, Place }
import ./layout { Field, FormButtons }
import ./links { in_chosen_round }

table Say       | text: Literal? {
  new_community | `New community`
  rename        | `Rename this community`
  name          | `Name`
  district      | `District (optional)`
}

Say is translated

pub view NewCommunityDialog(on.close) {
  var draft = Draft<Place>.blank()

  <dialog.Dialog aria-label={say(:new_community)} on.close={on.close()}>
    <form
      edits={edit @draft}
      key="new"
      on.submit={
        id = await Server.communities.add(form)
        form.reset()
        router.push(in_chosen_round("/communities/{id}"))
      }
    >
      <h2>{say(:new_community)}</h2>
      <PlaceFields place={edit @draft}/>
      <FormButtons on.cancel={on.close()}/>
    </form>
  </dialog.Dialog>
}

pub view RenameCommunityDialog(community: ListedCommunity, on.close) {
  var draft = Draft.of(community.place)

  <dialog.Dialog aria-label={say(:rename)} on.close={on.close()}>
    <form
      edits={edit @draft}
      key={community.id}
      on.submit={
        await Server.communities.rename(community.id, form)
        on.close()
      }
    >
      <h2>{say(:rename)}</h2>
      <PlaceFields place={edit @draft}/>
      <FormButtons on.cancel={on.close()}/>
    </form>
  </dialog.Dialog>
}

view PlaceFields(edit place: Draft<Place>) {
  <Field label={say(:name)} value={edit @place.name} required/>
  <Field label={say(:district)} value={edit @place.district}/>
}
