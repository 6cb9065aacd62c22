// The words that several screens use. Each screen keeps the rest of its own in a table like this,
// so that all of them can be translated.

import messages

pub table Say | text: Literal? {
  app_name    | `Where Quechua Is Spoken`
  email       | `Email`
  password    | `Password`
  save        | `Save`
  cancel      | `Cancel`
  community   | `Community`
  communities | `Communities`
  teachers    | `Teachers`
}

pub Say is translated
