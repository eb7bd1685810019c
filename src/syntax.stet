// Reads the names, assignments and conditions that a user types.
import shlex
import unicode
import ./changes { Assignment }
import ./conditions { Bounds, Condition }
import ./fields { Setting, Value }
import ./numbers { Amount, Factor, Number }

pub data BadInput { message: Text }

const operator_signs = ascii_set("=<>!")

// The messages for the flaws below.
const sign_rule =
  "a field's name can't end in * or /. To divide, use *= with a fraction, as in hp*=1/2"

const dash_rule = "a field's name can't begin or end with a dash of any kind"
const word_rule = "a field's name is one word with no = < > or !, and no + or - at either end"

// What can be wrong with a field's name. The first that fits is reported. `--inherit` has its own
// column, since it has to take a flaw that an older build let through, to remove that field.
pub table FieldFlaw  | rule: Str | rule_to_inherit: Str? {
  star_or_slash_last | sign_rule | none
  hyphen_at_end      | dash_rule | word_rule
  long_dash_at_end   | dash_rule | none
  not_one_word       | word_rule | word_rule
}

const number_forms = "a whole number, or a fraction in lowest terms whose denominator divides 120"

// Every effective value is within this, and a bound that is can be shifted without overflow.
const widest_bound = i128(1) << 120

fn bad(word: Str, reason: Str) -> BadInput { BadInput { message: "{shlex.quote(word)}: {reason}" } }

fn is_printable(text: Str) -> Bool {
  not text.is_blank() and not text.chars.any(char => char.is_unsafe_to_print())
}

// Books print a negative number with an en dash or a minus sign.
fn is_typeset_minus(char: Char) -> Bool { char is '\u{2013}' | '\u{2212}' }

// Smart punctuation also turns the -- of an option into an em dash. That's never a number's sign,
// so it only matters in a name, and a value that begins with it is a text.
fn is_long_dash(char: Char) -> Bool { is_typeset_minus(char) or char == '\u{2014}' }

// Reads the name of a new creature. One that's already saved may have a name that this refuses.
pub fn parse_name(word: Str) -> Text {
  begins_with_dash = word.chars.first() is some(first) and (first == '-' or is_long_dash(first))
  if not is_printable(word) or begins_with_dash or unicode.trim(word) != word {
    fail bad(word, "a name has to be printable, with no dash first, and no space at either end")
  }

  word
}

fn FieldFlaw.is_in(self, word: Str) -> Bool {
  match self {
    :star_or_slash_last => word.ends_with("*") or word.ends_with("/")
    :hyphen_at_end => word.starts_with("-") or word.ends_with("-")
    :long_dash_at_end => (word.chars.first() is some(first) and is_long_dash(first))
      or (word.chars.last() is some(last) and is_long_dash(last))
    :not_one_word => not is_printable(word)
      or word.chars.any(char => char.is_space())
      or word.find_in(operator_signs) is not none
      or word.starts_with("+")
      or word.ends_with("+")
  }
}

pub fn FieldFlaw.complaint(self, word: Str) -> BadInput { bad(word, @rule) }

pub fn field_flaw(word: Str) -> FieldFlaw? { FieldFlaw.all.first_where(flaw => flaw.is_in(word)) }

pub fn parse_field(word: Str) -> Text {
  if field_flaw(word) is some(flaw) { fail flaw.complaint(word) }
  word
}

fn parse_field_to_inherit(word: Str) -> Text {
  for flaw in FieldFlaw.all {
    if flaw.rule_to_inherit is some(rule) and flaw.is_in(word) { fail bad(word, rule) }
  }

  word
}

fn parse_value(word: Str) -> Value {
  if numbers.parse(word) is some(number) { :number(number) } else { :text(parse_text(word)) }
}

// A word that looks like a number can't be a text, since no comparison would find it.
pub fn parse_text(word: Str) -> Text {
  if looks_like_a_number(word) or numbers.parse_fraction(word) is not none {
    fail bad(word, "a number has to be written like -1200 or 3/2, and fit in 64 bits")
  }

  // A condition couldn't spell such a text.
  if not is_printable(word) or word.find_in(operator_signs) == 0 or unicode.trim(word) != word {
    fail bad(
      word,
      "a text has to be printable, with no = < > or ! first, and no space at either end",
    )
  }

  word
}

// That includes a number as a book prints it, such as 1,100.
fn looks_like_a_number(word: Str) -> Bool {
  if word.bytes.any(byte => byte.is_letter()) { return false }  // This is only for speed.

  plain = with_plain_signs_and_spaces(word)
  (whole, fraction) = plain.trim_chars(ascii_set(" +-")).cut('.')
  groups = whole.split_in(ascii_set(", "))
  is_in_thousands = 1 <= groups[0].size <= 3 and groups[1..].all(group => group.size == 3)
  figures = groups.join("") + (fraction else "").replace(".", "")
  (groups.size == 1 or is_in_thousands)
    and not figures.is_empty()
    and figures.bytes.all(byte => byte.is_digit())
}

fn with_plain_signs_and_spaces(word: Str) -> Text {
  var plain = ""
  for char in word.chars {
    plain.push_char(match char {
      _ if is_typeset_minus(char) => '-'
      _ if char.is_space() => ' '
      else => char
    })
  }

  plain
}

// Reads FIELD=VALUE, FIELD+=NUMBER, FIELD-=NUMBER or FIELD*=FACTOR.
pub fn parse_assignment(word: Str) -> Assignment {
  (left, some(right)) = word.cut('=')
    else fail bad(word, "expected FIELD=VALUE, FIELD+=NUMBER, FIELD-=NUMBER or FIELD*=FACTOR")

  for sign in ["+", "-"] {
    field = left.strip_suffix(sign) else continue
    amount = parse_amount(sign, right)
      else fail bad(word, "an adjustment has no sign, fits in 64 bits, and is {number_forms}")
    return Assignment { field: parse_field(field), setting: :adjust(amount) }
  }

  if left.strip_suffix("*") is some(field) {
    factor = parse_factor(right)
      else fail bad(word, "a factor is above 0, at most 1000, and {number_forms}")
    return Assignment { field: parse_field(field), setting: :scale(factor) }
  }

  Assignment { field: parse_field(left), setting: :replace(parse_value(right)) }
}

fn parse_amount(sign: Str, unsigned: Str) -> Amount? {
  if unsigned.find_in(ascii_set("+-")) is not none { return none }
  numbers.parse(if sign == "-" { "-{unsigned}" } else { unsigned })
}

fn parse_factor(word: Str) -> Factor? { Factor.of(try numbers.parse(word)) }

// Reads all that one command says about fields. Each field may be named once.
pub fn parse_assignments(words: [Text], cleared: [Text], inherited: [Text]) -> List<Assignment> {
  assignments = words.map(word => parse_assignment(word))
    + cleared.map(field => Assignment { field: parse_field(field), setting: :clear })
    + inherited.map(field => Assignment { field: parse_field_to_inherit(field), setting: :inherit })

  var seen = Set<Text>()
  for assignment in assignments {
    if seen.has(assignment.field) { fail bad(assignment.field, "the field is named twice") }
    seen.add(assignment.field)
  }

  assignments
}

// Reads FIELD=VALUE, or a field, one of < <= > >= and a number.
pub fn parse_condition(word: Str) -> Condition {
  usage = "expected a field, one of = < <= > >=, and a value"
  start = word.find_in(operator_signs) else fail bad(word, usage)
  end = word.skip(start, operator_signs)
  field = parse_field(word[..start].trim())
  operator = word[start..end]
  operand = word[end..].trim()

  number = parse_bound(word, operand) else {
    if operator != "=" {
      fail bad(word, "a comparison is = < <= > or >=, and then {number_forms}")
    }

    return Condition { field, test: :equals(parse_text(operand)) }
  }

  // No value is nearer to the number than one 120th.
  bounds = match operator {
    "=" => Bounds { low: number, high: number }
    "<" => Bounds { high: number - 1 }
    "<=" => Bounds { high: number }
    ">" => Bounds { low: number + 1 }
    ">=" => Bounds { low: number }
    else => fail bad(word, usage)
  }

  Condition { field, test: :within(bounds) }
}

// An effective value may need more than 64 bits, so a whole bound may too.
fn parse_bound(word: Str, operand: Str) -> Number? {
  units = i128.parse(operand) catch _ { return numbers.parse_fraction(operand) }
  if not -widest_bound <= units <= widest_bound { fail bad(word, "no value can be that large") }
  units * numbers.one
}
