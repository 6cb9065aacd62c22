// Who teaches in a community. A coordinator can add and remove them here.
import avatar { Avatar }
import icons { Icon }
import messages
import text_search
import widgets/combobox
import ../../src/communities { ListedCommunity, Teacher }
import ../../src/people
import ./words

table Say            | text: Literal? {
  none_yet           | `Nobody teaches here yet.`
  remove(name: Text) | `Remove {name}`
  add                | `Add a teacher`
  nobody_found       | `Nobody by that name. Invite them under People.`
}

Say is translated

pub view Teachers(community: ListedCommunity, may_change: Bool) {
  <aside class="card stack">
    <h2>{words.say(:teachers)}</h2>
    if community.teachers.is_empty() { <p class="muted">{say(:none_yet)}</p> }
    for teacher in community.teachers {
      <div class="person">
        <Avatar name={teacher.name}/>
        <span>{teacher.name}</span>
        if may_change {
          <button
            class="ghost icon small end"
            aria-label={say(:remove(teacher.name))}
            on.click={await Server.communities.remove_teacher(community.id, teacher.id)}
          >
            <Icon name={icons.x}/>
          </button>
        }
      </div>
    }
    if may_change { <TeacherPicker community={community}/> }
  </aside>
}

view TeacherPicker(community: ListedCommunity) {
  live everyone = Server.people.list()
  var typed = ""
  live offered = (@everyone else []).filter(person => {
    not person.is_disabled
      and not community.teachers.any(teacher => teacher.id == person.id)
      and text_search.contains(person.name, @typed)
  })

  <combobox.Combobox
    aria-label={say(:add)}
    placeholder={say(:add)}
    text={@typed}
    options={@offered}
    mode={:auto_highlight}
    no_options={say(:nobody_found)}
    on.input={@typed = value}
    on.pick={
      @typed = ""
      Server.communities.add_teacher(community.id, value.id)
    }
  >
    view row(person) {
      {person.name} " " <small class="muted">{person.email}</small>
    }
  </combobox.Combobox>
}
