// The words that several screens use. Each screen keeps the rest of its own in a table like this,
// so that all of them can be translated.

import messages
import ../../share/generations { Generation }
import ../../src/communities { Place }
import ../../src/roles { Role }

pub table Say        | text: Literal? {
  app_name           | `Where Quechua Is Spoken`
  email              | `Email`
  password           | `Password`
  save               | `Save`
  cancel             | `Cancel`
  community          | `Community`
  communities        | `Communities`
  teachers           | `Teachers`
  grandparents       | `Grandparents`
  parents            | `Parents`
  children           | `Children`
  tallies            | `Tallies`
  report             | `Report a tally`
  role               | `Role`
  teacher            | `Teacher`
  coordinator        | `Coordinator`
  coordinator_powers | `A coordinator sees every community's figures, and can demote or disable other coordinators.`
}

pub Say is translated

pub fn role(role: Role) -> Text {
  say(if role is :coordinator { :coordinator } else { :teacher })
}

pub fn place(place: Place) -> Text {
  if place.district is some(district) { "{place.name} ({district})" } else { place.name }
}

pub fn generation(generation: Generation) -> Text {
  match generation {
    :grandparents => say(:grandparents)
    :parents => say(:parents)
    :children => say(:children)
  }
}
