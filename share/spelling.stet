// How the names that people type are told apart, and put in order.
import text_search
import unicode

// Two names have the same key if they differ only in capitals, in the spaces at their ends, in how
// much space is between their words, or in which apostrophe they have. Accents count.
pub fn name_key(name: Str) -> Text {
  spaced = unicode.words(unicode.name_key(name)).join(" ")
  spaced.replace("’", "'").replace("‘", "'").replace("ʼ", "'").replace("´", "'")
}

// Text that any language's order, such as a table's, sorts as Spanish sorts the name. Ñ becomes an
// N and then the character that every language puts last.
pub fn for_sorting(name: Str) -> Text { unicode.nfc(name_key(name)).replace("ñ", "n\u{ffff}") }

// Compared with `<`, these are in the Spanish order. Accents, and then capitals, only break ties.
pub fn spanish_order(name: Str) -> (Text, Text, List<Bool>) {
  letters = for_sorting(name)
  (text_search.fold(letters), letters, name.chars.map(unicode.is_upper))
}
