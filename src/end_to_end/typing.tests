// Options that are given twice, and slips in typing.
import server/scenarios { CommandResult, run_command }
import ./helpers { apply, failure, output, with_bestiary, with_empty_bestiary }

// Every option that takes a value, with two values that it would accept.
table Valued | command: Str | option: Str | one: Str | other: Str | can_repeat: Bool {
  parent     | "add imp"    | "--parent"  | "goblin" | "dragon"   | false
  add_clear  | "add imp"    | "--clear"   | "armor"  | "speed"    | true
  set_clear  | "set king"   | "--clear"   | "armor"  | "speed"    | true
  inherit    | "set king"   | "--inherit" | "armor"  | "speed"    | true
  under      | "find"       | "--under"   | "goblin" | "dragon"   | false
  plan       | "find"       | "--plan"    | "auto"   | "upward"   | false
}

type Spelling = apart | joined | quoted

fn spelled(option: Str, value: Str, spelling: Spelling) -> Text {
  match spelling {
    :apart => "{option} {value}"
    :joined => "{option}={value}"
    :quoted => "'{option}' '{value}'"
  }
}

test "a second --parent, --under or --plan is bad input" with scenarios {
  (command, option) = each(
    ("add x --parent goblin --parent dragon", "--parent"),
    ("find --under goblin --under dragon", "--under"),
    ("find --plan auto --plan=auto", "--plan"),
  )
  with_bestiary(() => {
    before = output("export")
    expect run_command("db {command}") == failure(2, "{option} was given twice (see --help)")
    expect run_command("db apply", input: "add imp\n{command}\n")
      == failure(2, "line 2: {option} was given twice")
    expect output("export") == before
  })
}

test "an option that's given twice is refused by name, or both values count" (
  first: Spelling,
  second: Spelling,
  is_same: Bool,
) with scenarios {
  valued = each(Valued.all)
  is_script = each(false, true)
  last = if is_same and not valued.can_repeat { valued.one } else { valued.other }
  options = [spelled(valued.option, valued.one, first), spelled(valued.option, last, second)]
  line = "{valued.command} {options.join(" hp=1 ")}"
  with_bestiary(() => {
    before = output("export")
    result = if is_script { run_command("db apply", input: line) } else { run_command("db {line}") }
    after = output("export")
    if valued.can_repeat {
      expect result == CommandResult {}
      expect after.contains(match valued {
        :inherit => "add king --parent boss hp=1\n"
        else => "--clear armor hp=1 --clear speed\n"
      })
    } else {
      expect result.exit_code == 2 and result.stdout == "" and after == before
      expect result.stderr.contains("{valued.option} was given twice")
    }
  })
}

test "a flag can be repeated, and an operand or a value isn't an option" with scenarios {
  with_bestiary(() => {
    expect output("find hp=1 --explain --explain") == output("find hp=1 --explain")
    script =
      "add imp --parent goblin note=--parent  # --parent dragon\nadd orc -- --parent --parent"
    expect run_command("db apply", input: script) == failure(
      2,
      "line 2: --parent: expected FIELD=VALUE, FIELD+=NUMBER, FIELD-=NUMBER or FIELD*=FACTOR",
    )
  })
}

test "a slip in typing isn't saved as a name" with scenarios {
  (command, word) = each(
    ("set dragon \u{2014}parent=goblin", "\u{2014}parent"),
    ("set boss hp\u{2212}=2", "hp\u{2212}"),
    ("add \u{2013}imp", "\u{2013}imp"),
    ("add 'goblin '", "'goblin '"),
  )
  with_bestiary(() => {
    before = output("export")
    for result in [
      run_command("db {command}"),
      run_command("db apply", input: command),
      run_command("db apply", input: before.replace("add king", "{command}\nadd king")),
    ] {
      expect result.exit_code == 2 and result.stdout == "" and result.stderr.contains(word)
    }

    expect output("export") == before
  })
}

test "bad input names the slip in typing, and changes nothing" with scenarios {
  with_empty_bestiary(() => {
    apply("add orc hp=7\nadd wraith --parent orc\n")
    before = output("export")
    for (command, input, mention) in [
      ("set orc \u{2014}parent=goblin", "", "\u{2014}parent"),
      ("set wraith hp\u{2212}=2", "", "hp\u{2212}"),
      ("add 'goblin '", "", "goblin"),
      ("apply", "add imp hp=3\nadd Guard #3 --parent orc hp=9\n", "quote"),
    ] {
      result = run_command("db {command}", input: input)
      expect result.exit_code == 2 and result.stdout == "" and result.stderr.contains(mention)
    }

    expect output("export") == before
  })
}
