import ./changes { Assignment, Change }
import ./model { Choice, Name, Step, spelled }
import ./records { Record }
import ./script { Request, changes_in, parse }

fn is_allowed(name: Str, field: Str, setting: Setting) -> Bool {
  {
    _ = syntax.parse_name(name)
    _ = syntax.parse_field(field)
    match setting {
      :replace(:text(text)) => syntax.parse_assignment("f={text}").setting == setting
      :replace(:number(number)) | :adjust(number) => spelled(number).cut('/').0.to_int() is not none
      :inherit | :scale(_) | :clear => true
    }
  } catch _ {
    false
  }
}

fn expect_round_trip(name: Str, field: Str, setting: Setting) {
  record = Record { parent: name, settings: Map.of_pairs([(field, setting)]) }
  change = Change.add(name, name, [Assignment { field, setting }])
  expect parse(write([Row { name, record }])) == [Request { change, line: 2 }]
}

test "any record that can be typed is read back as it was written" (
  name: Text,
  field: Text,
  setting: Setting,
) {
  if setting != :inherit and is_allowed(name, field, setting) {
    expect_round_trip(name, field, setting)
  }
}

// Pieces of words that some rule is about.
const pieces: List<Text> = [
  "a",
  "parent",
  "1",
  "100",
  ",",
  ".",
  "/",
  "2",
  "*",
  "+",
  "-",
  "=",
  "!",
  "#",
  "'",
  "\\",
  " ",
  "\u{a0}",
  "\u{2013}",
  "\u{2014}",
  "\u{2212}",
  "\n",
]

type Word = pieces(u8, u8?, u8?) | any(Text)

fn Word.text(self) -> Text {
  match self {
    :pieces(first, second, third) =>
      [some(first), second, third].filter_map(at => copy pieces[Int(try at) % pieces.size]).join("")
    :any(text) => text
  }
}

// Returns what the record's export loads as, or none if there's no export.
fn reloaded(name: Str, field: Str, setting: Setting) -> List<Change>? {
  record = Record { settings: Map.of_pairs([(field, setting)]) }
  script = write([Row { name, record }]) catch _ { return none }
  changes_in(script)
}

test "whatever is saved, an export loads as it, or is refused for what can't be typed" (
  drawn: Word,
  choice: Choice,
) {
  word = drawn.text()
  :assign(_, [chosen]) = Step.assign(:a, :hp, choice).change() else panic("the step sets a field")
  for (name, field, setting) in [
    (copy word, copy "hp", copy chosen.setting),
    (copy "imp", copy word, copy chosen.setting),
    (copy "imp", copy "hp", Setting.replace(:text(word))),
  ] {
    if setting == :inherit { continue }

    if reloaded(name, field, setting) is some(loaded) {
      expect loaded == [:add(name, none, [Assignment { field, setting }])]
    } else {
      expect not is_allowed(name, field, setting)
    }
  }
}

test "awkward words are read back" {
  name = each("#1", "help", "Will-o'-Wisp", "a \"b\" \\ $c", "Übel")
  field = each("#", "a'b", "help")
  setting = each(
    Setting.clear,
    :adjust(numbers.lowest),
    :adjust(numbers.lowest / 3),
    :adjust(0),
    :replace(:text("--x #y")),
  )
  expect_round_trip(name, field, setting)
}

test "a name or a field that can be typed isn't taken for an option, whatever it begins with" {
  // These are the blocks that have dashes: ASCII and Latin-1, punctuation and signs, and wide
  // forms.
  for code in [(0x20, 0x100), (0x2000, 0x2300), (0xfe30, 0xff10)].flat_map(
    ((low, high)) => List.filled_by(high - low, at => low + at)
  ) {
    first = Char.of(u32(code)) else panic("these are all characters")
    for word in ["{first}parent", "{first}-clear", "{first}h"] {
      if is_allowed(word, "hp", :clear) { expect_round_trip(word, "hp", :clear) }
      if is_allowed("imp", word, :clear) {
        for setting in [Setting.clear, :adjust(0)] { expect_round_trip("imp", word, setting) }
      }
    }
  }
}

// Returns an export of these creatures, and the changes that add them.
fn exported(creatures: [(Name, Name?, Choice)]) -> (Text, List<Change>) {
  var rows = List<Row>(), changes = List<Change>()
  for (name, parent, choice) in creatures {
    change = Step.add(name, parent, if choice is :inherit { [] } else { [(:hp, choice)] }).change()
    :add(_, _, assignments) = change else panic("the step adds a creature")
    settings = Map.of(assignments, each => (copy each.field, copy each.setting))
    rows.push(Row { name: name.name, record: Record { parent: parent?.name, settings } })
    changes.push(change)
  }

  (write(rows), changes)
}

type FewCreatures = List<(Name, Name?, Choice)> where it.size <= 4

test "an export that's cut anywhere loads all of its creatures or none" (
  creatures: FewCreatures,
  is_from_windows: Bool,
) {
  (plain, all) = exported(creatures)
  whole = if is_from_windows { "\u{feff}" + plain.replace("\n", "\r\n") } else { plain }
  expect changes_in(whole) == all

  // Another export may be joined to it, even in the middle of a line.
  for (rest, later) in [("", []), exported([(:f, none, :clear)])] {
    for size in 0..whole.size {
      loaded = changes_in(concat([whole.bytes[..size], rest])) catch _ { continue }
      expect loaded == all + later or loaded == later or loaded.is_empty()
    }
  }
}

test "an export that has lost its beginning loads all of its creatures or none" (
  creatures: FewCreatures,
) {
  (whole, all) = exported(creatures)
  (other, others) = exported([(:f, none, :clear)])
  for lost in 1..whole.size {
    for (script, kept) in [
      (copy whole[lost..], List<Change>()),
      (other + whole[lost..], copy others),
      (whole[lost..].trim() + other, copy others),
    ] {
      loaded = changes_in(script) catch _ { continue }
      expect loaded == kept or loaded == kept + all
    }
  }
}

table Line | spelling: Str {
  opens    | "# bestiary export"
  closes   | "# end of export"
  adds     | "add imp"
  comments | "# bestiary export, or the # end of export, is only mentioned here"
}

test "a script is refused just when its opening and closing lines aren't in pairs" (
  lines: List<Line>,
) {
  ending = each("\n", "\r\n")
  script = lines.map(line => line.spelling).join(ending) + each("", ending)
  marks = lines.filter(line => line is :opens | :closes)
  is_whole = marks.chunks(2).all(pair => pair is [:opens, :closes])
  if is_whole {
    expect parse(script).size == lines.count(line => line == :adds)
  } else {
    expect parse(script) fails BadInput { .. }
  }
}

test "an export's marks may have spaces around them" {
  expect parse("  # bestiary export \nadd imp") fails BadInput { .. }
  expect parse("add imp\n  # end of export ") fails BadInput { .. }
  expect parse("# bestiary export\nadd imp\n\t# end of export \r").size == 1
}

test "whole exports can be joined, even with no newline between them" {
  (script, changes) = exported([(:a, none, :clear)])
  expect changes_in(script.trim() + each("", "\n") + script) == changes + changes
}

expect parse("add imp  # bestiary export").size == 1

test "an export that's joined to a cut one is refused, and the cut one is named" {
  problem = "the export that begins here was cut short, and has no '# end of export'"
  expect parse(
    "\n# bestiary export\nadd imp{each("", "\n")}# bestiary export\n# end of export"
  ) fails BadInput { message: "line 2: {problem}" }
}
