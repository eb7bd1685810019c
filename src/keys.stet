// The layout of the store's keys. Keys that begin with the same byte form one table or index.
part proofs/keys

import cursor
import ./blocks { Damaged }
import ./numbers { Amount, one, whole }

pub fn totals() -> List<u8> { ['#'] }

// The records, by name.
pub fn records() -> List<u8> { ['r'] }

pub fn record(name: Str) -> List<u8> { concat([records(), name]) }

// The names of a record's children.
pub fn children(parent: Str) -> List<u8> { with_text(['c'], parent) }

pub fn child(parent: Str, name: Str) -> List<u8> { concat([children(parent), name]) }

// The names of those children that scale the field, or pass it on to an heir that does.
pub fn scaling_children(parent: Str, field: Str) -> List<u8> {
  with_text(with_text(['s'], parent), field)
}

// The explicit numbers of a field, in one band (see index.stet). Each key goes on with
// `number_part` of the value, and then the record's name.
pub fn numbers(field: Str, band: u8) -> List<u8> { with_text(['n'], field) + [band] }

// The explicit texts of a field. Each key goes on with what `text_and_name_after` reads.
pub fn all_texts(field: Str) -> List<u8> { with_text(['t'], field) }

// The records that set a field to this text. Each key goes on with the record's name.
pub fn texts(field: Str, text: Str) -> List<u8> { with_text(all_texts(field), text) }

const sign_bit: u64 = 1 << 63

// Written with its highest byte first, this sorts as the number does.
pub fn ordered_number(number: Int) -> u64 { u64.wrap(number) ^ sign_bit }

pub fn number_from_ordered(ordered: u64) -> Int { Int.wrap(ordered ^ sign_bit) }

claim every a: Int, b: Int { (ordered_number(a) < ordered_number(b)) == (a < b) }
claim every number: Int { number_from_ordered(ordered_number(number)) == number }

// No name has this byte, which sorts after all those of UTF-8.
pub const after_any_text: u8 = 0xff

// This sorts as the number does, whatever name follows it. A fraction is the whole number below it,
// and then the 120ths that are left over.
pub fn number_part(number: Amount) -> List<u8> {
  var part = copy ordered_number(Int(number.floor_div(one))).be_bytes()[..]
  left_over = u8(number.floor_mod(one))
  if left_over > 0 { part.extend([after_any_text, left_over]) }
  part
}

pub fn number_and_name_after(key: [u8], at: Size) -> (Amount, Text) {
  ordered = key.be64(at) else fail Damaged { problem: "an index key is cut short" }
  below = whole(number_from_ordered(ordered))
  if key[at + 8..] is [keys.after_any_text, left_over, ..] {
    (below + left_over, name_after(key, at + 10))
  } else {
    (below, name_after(key, at + 8))
  }
}

test "an index's keys sort by their numbers, and can be read back" (
  a: Amount,
  step: i8,
  far: Amount,
  name: Text,
  other_name: Text,
) {
  key = concat([number_part(a), name])
  expect number_and_name_after(key, 0) == (a, name)
  for b in [Amount.of(a + step) else far, far] {
    if a != b {
      expect (key < concat([number_part(b), other_name])) == (a < b)
    }
  }
}

// Reads the name that a key ends with.
pub fn name_after(key: [u8], at: Size) -> Text {
  key[at..].utf8() else fail Damaged { problem: "a name can't be read" }
}

pub fn text_and_name_after(key: [u8], at: Size) -> (Text, Text) {
  var reader = cursor.new(key[at..])
  saved = reader.length_prefixed() catch _ { fail Damaged { problem: "an index key is cut short" } }
  text = saved.utf8() else fail Damaged { problem: "a text can't be read" }
  (text, name_after(reader.rest, 0))
}

// A text in the middle of a key comes after its size, so that "orc" isn't a prefix of "orca".
fn with_text(take key: List<u8>, text: Str) -> List<u8> {
  cursor.put_length_prefixed(edit key, text)
  key
}
