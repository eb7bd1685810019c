// Reads the names, values and assignments that a user types.
import shlex
import ./changes { Assignment }
import ./fields { Setting, Value }

pub data BadInput { message: Text }

const operator_signs = ascii_set("=<>!")
const digits = ascii_set("0123456789")

fn bad(word: Str, reason: Str) -> BadInput { BadInput { message: "{shlex.quote(word)}: {reason}" } }

fn is_printable(text: Str) -> Bool {
  not text.is_blank() and not text.chars.any(char => char.is_unsafe_to_print())
}

pub fn parse_name(word: Str) -> Text {
  if not is_printable(word) or word.starts_with("-") {
    fail bad(word, "a name has to be printable, and can't begin with -")
  }

  word
}

pub fn parse_field(word: Str) -> Text {
  has_signs = word.find_in(operator_signs) is not none or word.trim_chars(ascii_set("+-")) != word
  if not is_printable(word) or has_signs or word.chars.any(char => char.is_space()) {
    fail bad(word, "a field's name is one word with no = < > or !, and no + or - at either end")
  }

  word
}

// A word that looks like a number has to be one that we can compare. Anything else is a text.
fn parse_value(word: Str) -> Value {
  if word.to_int() is some(number) { return :number(number) }
  if looks_like_a_number(word) {
    fail bad(word, "a number has to be whole, and fit in 64 bits")
  }

  if not is_printable(word) or word.find_in(ascii_set("=<>")) == 0 {
    fail bad(word, "a text has to be printable, and can't begin with = < or >")
  }

  :text(word)
}

fn looks_like_a_number(word: Str) -> Bool {
  word.find_in(digits) is not none
    and word.trim_chars(ascii_set(" +-")).replace(".", "").bytes.all(byte => byte.is_digit())
}

// Reads FIELD=VALUE, FIELD+=NUMBER or FIELD-=NUMBER.
pub fn parse_assignment(word: Str) -> Assignment {
  (left, some(right)) =
    word.cut('=') else fail bad(word, "expected FIELD=VALUE, FIELD+=NUMBER or FIELD-=NUMBER")

  for sign in ["+", "-"] {
    field = left.strip_suffix(sign) else continue
    amount = "{sign}{right}".to_int()
      else fail bad(word, "an adjustment is a whole number with no sign, that fits in 64 bits")
    return Assignment { field: parse_field(field), setting: :adjust(amount) }
  }

  Assignment { field: parse_field(left), setting: :replace(parse_value(right)) }
}

// Reads all that one command says about fields. Each field may be named once.
pub fn parse_assignments(words: [Text], cleared: [Text], inherited: [Text]) -> List<Assignment> {
  assignments = words.map(word => parse_assignment(word))
    + cleared.map(field => Assignment { field: parse_field(field), setting: :clear })
    + inherited.map(field => Assignment { field: parse_field(field), setting: :inherit })

  var seen = Set<Text>()
  for assignment in assignments {
    if seen.has(assignment.field) { fail bad(assignment.field, "the field is named twice") }
    seen.add(assignment.field)
  }

  assignments
}
