// How the names that people type are told apart.
import unicode

// Keyboards type these in place of the apostrophe in a name such as Q'eros.
const apostrophes: [Str] = ["’", "‘", "ʼ", "´"]

// Two names have the same key if they differ only in capitals, in the spaces at their ends, in how
// much space is between their words, or in which apostrophe they have. Accents count.
pub fn name_key(name: Str) -> Text {
  var folded = unicode.words(unicode.name_key(name)).join(" ")
  for mark in apostrophes { folded = folded.replace(mark, "'") }
  folded
}
