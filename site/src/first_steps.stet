// What a coordinator has to do before there's a slope to show.
import icons { Icon }
import messages
import ../../src/communities { ListedCommunity }

table Say             | text: Literal? {
  title               | `Three steps to your first slopes`
  list_settings       | `List the settings`
  list_settings_why   | `Choose what teachers will ask about, such as meals, farm work or the market.`
  add_communities     | `Add the communities`
  add_communities_why | `Each one's figures are shown only to its teachers and the coordinators.`
  invite_teachers     | `Invite the teachers`
  invite_teachers_why | `They ask willing families, and report what they counted.`
  done                | `Done`
}

Say is translated

pub view FirstSteps(has_settings: Bool, places: List<ListedCommunity>) {
  live has_teachers = places.any(community => not community.teachers.is_empty())

  <div class="stack">
    <h2>{say(:title)}</h2>
    <ol>
      <FirstStep
        href="/settings"
        title={say(:list_settings)}
        why={say(:list_settings_why)}
        is_done={has_settings}
      />
      <FirstStep
        href="/communities"
        title={say(:add_communities)}
        why={say(:add_communities_why)}
        is_done={not places.is_empty()}
      />
      <FirstStep
        href="/people"
        title={say(:invite_teachers)}
        why={say(:invite_teachers_why)}
        is_done={@has_teachers}
      />
    </ol>
  </div>
}

view FirstStep(href: Href, title: Str, why: Str, is_done: Bool) {
  <li class="card" class.done={is_done}>
    <a href={href}>{title}</a>
    <p class="muted">{why}</p>
    if is_done {
      <span class="badge success"><Icon name={icons.check}/>{say(:done)}</span>
    }
  </li>
}
