// The dialog in which a coordinator invites someone.
import messages
import widgets/dialog
import widgets/toasts
import ../../src/communities
import ../../src/people
import ../../src/roles { Role }
import ./layout { Field }
import ./words

table Say      | text: Literal? {
  title        | `Invite someone`
  how          | `They'll be emailed a link to choose a password, which lasts a week.`
  name         | `Their name`
  email        | `Their email`
  community    | `Their community`
  no_community | `None yet`
  role         | `Their role`
  invite       | `Invite`
  sent         | `The invitation is on its way.`
}

Say is translated

pub view InvitationDialog(on.close) {
  live places = Server.communities.list()

  <dialog.Dialog aria-label={say(:title)} on.close={on.close()}>
    <form
      on.submit={
        await Server.people.invite(form)
        form.reset()
        toasts.show(say(:sent), kind: :success)
        on.close()
      }
    >
      <hgroup><h2>{say(:title)}</h2><p>{say(:how)}</p></hgroup>
      <Field label={say(:name)} name="name" required autocomplete="off"/>
      <Field label={say(:email)} name="email" type="email" required autocomplete="off"/>
      <label>
        {say(:community)}
        <select name="community_id">
          <option value="">{say(:no_community)}</option>
          for community in @places else [] {
            <option value={community.id}>{words.place(community.place)}</option>
          }
        </select>
      </label>
      <div>
        <label>
          {say(:role)}
          <select name="role">
            for role in Role.all key role { <option value={role}>{words.role(role)}</option> }
          </select>
        </label>
        <small class="muted">{words.say(:coordinator_powers)}</small>
      </div>
      <footer>
        <button type="button" on.click={on.close()}>{words.say(:cancel)}</button>
        <button class="primary">{say(:invite)}</button>
      </footer>
    </form>
  </dialog.Dialog>
}
