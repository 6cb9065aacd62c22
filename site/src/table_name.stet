// A community's name, as a row of a data table holds it.
import fields
import ../../share/spelling

// A table sorts text as its reader's language does, and English mixes Ñ in with N. Communities go
// in the Spanish order for every reader, so a column sorts by `for_sorting` and draws `shown`.
pub type TableName { pub readonly shown: Text, pub readonly for_sorting: Text }

pub TableName is fields.Fields

pub fn TableName.new(name: Str) -> TableName {
  TableName { shown: name, for_sorting: spelling.for_sorting(name) }
}
