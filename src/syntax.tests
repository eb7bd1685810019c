import ./model { spelled }
import ./numbers { whole }

fn setting_of(word: Str) -> Setting { parse_assignment(word).setting }

test "each kind of assignment is read as its setting" {
  expect parse_assignment("hit-points-=3")
    == Assignment { field: "hit-points", setting: :adjust(whole(-3)) }
  expect setting_of("armor+=2") == :adjust(whole(2))
  expect setting_of("armor-=9223372036854775808") == :adjust(whole(Int.min_value()))
  expect setting_of("attack=+5") == :replace(:number(whole(5)))
  expect setting_of("attack=-5") == :replace(:number(whole(-5)))
  expect setting_of("cr=-1/8") == :replace(:number(-whole(1) / 8))
  expect setting_of("cr+=1/2") == :adjust(whole(1) / 2)
  expect setting_of("cr-=9223372036854775808/3") == :adjust(whole(Int.min_value()) / 3)
  expect setting_of("hp*=1/120") == :scale(1)
  expect setting_of("hp*=1000") == :scale(1000 * numbers.one)
  expect setting_of("bite=2d6+1") == :replace(:text("2d6+1"))
  expect setting_of("größe=a = b") == :replace(:text("a = b"))
}

test "a malformed assignment is bad input" {
  word = each(
    "armor",
    "armor=",
    "=1",
    "+=1",
    "a b=1",
    "a!=1",
    "a>=1",
    "a==1",
    "a=>1",
    "a++=1",
    "a+=x",
    "a+=-1",
    "a+=+1",
    "a+=-1/2",
    "a+=2/4",
    "a-=1/7",
    "a=0.5",
    "a= 5",
    "a=9223372036854775808",
    "a+=9223372036854775808",
    "a=line\nbreak",
    "a*=0",
    "a*=-2",
    "a*=-1/2",
    "a*=1001",
    "a*=120001/120",
    "a*=9223372036854775807",
    "a*=2/4",
    "a*=1/7",
    "a*=1.5",
    "a*=",
    "*=2",
    "a**=2",
    "a+*=2",
    "a/=2",
    "a*+=1",
    "a/-=1",
  )
  expect parse_assignment(word) fails BadInput { .. }
}

expect parse_assignments(["a=1"], ["a"], []) fails BadInput {
  message: "a: the field is named twice",
}

test "only --inherit can name a field that ends in * or /, or has a long dash at an end" {
  field: Text = each("hp*", "hp/", "*", "\u{2014}parent", "hp\u{2212}", "\u{2013}")
  expect parse_assignments([], [field], []) fails BadInput { .. }
  expect parse_assignments([], [], [field]) == [Assignment { field, setting: :inherit }]
}

test "a bad field gets one message, which for --inherit is about a rule that always held" {
  last_sign = "a field's name can't end in * or /. To divide, use *= with a fraction, as in hp*=1/2"
  dash = "a field's name can't begin or end with a dash of any kind"
  one_word = "a field's name is one word with no = < > or !, and no + or - at either end"
  (field, reason) = each(
    ("-hp*", last_sign),
    ("a b/", last_sign),
    ("hp-", dash),
    ("\u{2014}a b", dash),
    ("+hp", one_word),
    ("", one_word),
  )
  expect parse_assignments([], [copy field], []) fails BadInput {
    message: "{shlex.quote(field)}: {reason}",
  }

  expect parse_assignments([], [], [copy field]) fails BadInput {
    message: "{shlex.quote(field)}: {one_word}",
  }
}

expect parse_assignment("*uses/day=3").field == "*uses/day"

expect parse_name("Ancient Red Dragon") == "Ancient Red Dragon"

test "a malformed name is bad input" {
  expect parse_name(each("", " ", "-x", "a\tb")) fails BadInput { .. }
}

// Marks that a slip can leave at the end of a word, and one that's part of it.
table Mark          | spelling: Str | is_dash: Bool | is_space: Bool {
  hyphen            | "-"           | true          | false
  en_dash           | "\u{2013}"    | true          | false
  em_dash           | "\u{2014}"    | true          | false
  minus             | "\u{2212}"    | true          | false
  space             | " "           | false         | true
  no_break_space    | "\u{a0}"      | false         | true
  thin_space        | "\u{2009}"    | false         | true
  ideographic_space | "\u{3000}"    | false         | true
  ellipsis          | "\u{2026}"    | false         | false
}

// A word with these marks before it, inside it and after it.
fn marked(first: Mark?, inner: Mark?, last: Mark?) -> Text {
  "{first?.spelling else ""}or{inner?.spelling else ""}c{last?.spelling else ""}"
}

test "a name is refused just for a dash first, or a space at either end" (
  first: Mark?,
  inner: Mark?,
  last: Mark?,
) {
  word = marked(first, inner, last)
  if first?.is_dash == true or first?.is_space == true or last?.is_space == true {
    expect parse_name(word) fails BadInput { .. }
  } else {
    expect parse_name(word) == word
  }
}

test "a field is refused just for a space, or a dash at either end, in every use" (
  first: Mark?,
  inner: Mark?,
  last: Mark?,
) {
  field = marked(first, inner, last)
  has_space = [first, inner, last].any(mark => mark?.is_space == true)
  if has_space or first?.is_dash == true or last?.is_dash == true {
    expect parse_assignments([], [field], []) fails BadInput { .. }
    for rest in ["=x", "+=1", "-=1", "*=2"] {
      expect parse_assignment(field + rest) fails BadInput { .. }
    }

    if not has_space { expect parse_condition("{field}>1") fails BadInput { .. } }
  } else {
    expect parse_assignments([], [field], [])[0].field == field
    for rest in ["=x", "+=1", "-=1", "*=2"] { expect parse_assignment(field + rest).field == field }
    expect parse_condition("{field}>1").field == field
  }
}

test "each comparison means what it says" (number: model.Number, step: i8) {
  bound = number.amount()
  value = bound + Int(step % 3) * each(1, 120)
  for (operator, holds) in [
    ("=", value == bound),
    ("<", value < bound),
    ("<=", value <= bound),
    (">", value > bound),
    (">=", value >= bound),
  ] {
    expect parse_condition("hp{operator}{spelled(bound)}").test.accepts(:number(value)) == holds
  }
}

expect parse_condition("kind = giant rat")
  == Condition { field: "kind", test: :equals("giant rat") }

expect parse_condition("attack=+5").test == :within(Bounds { low: whole(5), high: whole(5) })

test "a malformed condition is bad input" {
  word = each(
    "hp",
    ">1",
    "hp>",
    "hp=",
    "hp!=1",
    "hp==1",
    "hp=>1",
    "hp>x",
    "hp=0.5",
    "hp<2/4",
    "hp<+1/2",
    "hp+=1",
    "hp*=2",
    "hp/>2",
    "hp>{i128.max_value()}",
  )
  expect parse_condition(word) fails BadInput { .. }
}

test "any text that can be set can be searched for" (text: Text) {
  setting = setting_of("kind={text}") catch _ { return }
  :replace(value) = setting else panic("= replaces")
  effective = fields.Trace {}.passed_to("imp", :replace(value)).value()
  expect parse_condition("kind={text}").test.accepts(effective)
}

test "a number that's copied from a stat block doesn't become a text" {
  word = each("xp=1,100", "strength=\u{2212}2", "strength=\u{2013}2", "armor=17\u{a0}")
  expect parse_assignment(word) fails BadInput { .. }
}

const spaces: List<Text> = [" ", "\u{a0}", "\u{2009}", "\u{202f}", "\u{3000}"]

test "however a number is written, it's read as that number or refused" (size: u32, shift: u8) {
  number = Int(size >> (shift % 32))
  (sign, factor) = each(("", 1), ("+", 1), ("-", -1), ("\u{2212}", -1), ("\u{2013}", -1))
  for separator in ["", ","] + spaces {
    for space in [""] + spaces {
      written = sign + number.with_commas().replace(",", separator)
      for word in ["hp={space}{written}", "hp={written}{space}", "hp={written}.0"] {
        wanted: Setting = :replace(:number(whole(factor * number)))
        expect (setting_of(word) catch _ { wanted }) == wanted
        expect parse_condition(word).test.accepts(:number(whole(factor * number))) catch _ { true }
      }
    }
  }
}

test "a text has no space of any kind at either end" {
  space = each(spaces)
  expect parse_assignment(each("kind={space}orc", "kind=orc{space}")) fails BadInput { .. }
}

test "a text may have numbers in it" {
  text: Text = each(
    "30/120",
    "1/7",
    "3/day",
    "+1/2",
    "1,2,3",
    "1, 2",
    "1\u{2013}6",
    "1,100 gp",
    "4 4",
    "\u{2013}",
    "\u{2014}2",
    "1000,200",
  )
  expect setting_of("note={text}") == :replace(:text(text))
}
