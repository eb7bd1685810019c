// The layout of the store's keys. Keys that begin with the same byte form one table or index.
import cursor

// The records, by name.
pub fn records() -> List<u8> { ['r'] }

pub fn record(name: Str) -> List<u8> { concat([records(), name]) }

// The names of a record's children.
pub fn children(parent: Str) -> List<u8> { with_text(['c'], parent) }

pub fn child(parent: Str, name: Str) -> List<u8> { concat([children(parent), name]) }

// A text in the middle of a key comes after its size, so that "orc" isn't a prefix of "orca".
fn with_text(take key: List<u8>, text: Str) -> List<u8> {
  cursor.put_length_prefixed(edit key, text)
  key
}
