// Different names never share a key, and a scan never strays into another parent's, field's or
// text's entries. `rest` is whatever a key goes on with.
part of keys

pub proof fn records_are_apart(a: Str, b: Str) { claim (record(a) == record(b)) == (a == b) }

pub proof fn children_are_apart(a: Str, b: Str, name: Str) {
  claim children(b).is_prefix_of(child(a, name)) == (a == b)
}

pub proof fn scaling_children_are_apart(a: Str, a_field: Str, b: Str, b_field: Str, rest: [u8]) {
  claim scaling_children(b, b_field).is_prefix_of(scaling_children(a, a_field) + rest)
    == (a == b and a_field == b_field)
}

pub proof fn numbers_are_apart(a: Str, a_band: u8, b: Str, b_band: u8, rest: [u8]) {
  claim numbers(b, b_band).is_prefix_of(numbers(a, a_band) + rest) == (a == b and a_band == b_band)
}

pub proof fn texts_are_apart(a: Str, a_text: Str, b: Str, b_text: Str, rest: [u8]) {
  claim texts(b, b_text).is_prefix_of(texts(a, a_text) + rest) == (a == b and a_text == b_text)
  claim all_texts(b).is_prefix_of(texts(a, a_text) + rest) == (a == b)
}
