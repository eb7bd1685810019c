import ./catalog { Record }
import ./changes { Assignment }

fn is_allowed(name: Str, field: Str, setting: Setting) -> Bool {
  {
    _ = syntax.parse_name(name)
    _ = syntax.parse_field(field)
    setting is not :replace(:text(text)) or syntax.parse_assignment("f={text}").setting == setting
  } catch _ {
    false
  }
}

fn expect_round_trip(name: Str, field: Str, setting: Setting) {
  record = Record { parent: name, settings: Map.of_pairs([(field, setting)]) }
  change = Change.add(name, name, [Assignment { field, setting }])
  expect parse(write([Row { name, record }])) == [Request { change, line: 1 }]
}

test "any record that can be typed is read back as it was written" (
  name: Text,
  field: Text,
  setting: Setting,
) {
  if setting != :inherit and is_allowed(name, field, setting) {
    expect_round_trip(name, field, setting)
  }
}

test "awkward words are read back" {
  name = each("#1", "help", "Will-o'-Wisp", " a \"b\" \\ $c", "Übel")
  field = each("#", "a'b", "help")
  setting = each(Setting.clear, :adjust(Int.min_value()), :adjust(0), :replace(:text("--x #y")))
  expect_round_trip(name, field, setting)
}

test "a bad line is named by its number" {
  expect parse("# note\n\nadd 'a") fails BadInput { message: "line 3: a quote is left open" }
  expect parse("show a") fails BadInput { message: "line 1: show can't be used in a script" }
  expect parse("fly a") fails BadInput { message: "line 1: unknown command fly" }
}
