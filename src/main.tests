// These tests run the real main on a simulated machine.
import server/scenarios { CommandResult, run_command }
import ./end_to_end/helpers {
  apply, failure, load_copy, output, with_bestiary, with_empty_bestiary,
}

test "show says where each value came from" with scenarios {
  with_bestiary(() => {
    expect output("show king") == """
      king < boss < goblin
        armor = 19 (12 from goblin, +5 from boss, +2 from king)
        kind = humanoid (from goblin)
        speed = 25 (30 from goblin, -5 from king)

      """
    _ = output("add wisp --parent ghost armor+=1 kind+=1 glow+=1 --clear speed")
    expect output("show wisp") == """
      wisp < ghost < king < boss < goblin
        armor has no value (cleared by ghost, +1 from wisp)
        glow has no value (never set, +1 from wisp)
        kind has no value (the text undead from ghost, +1 from wisp)
        speed has no value (cleared by wisp)

      """
  })
}

test "a cleared field stays so under a new parent, until it's told to inherit" with scenarios {
  with_bestiary(() => {
    _ = output("reparent ghost dragon")
    expect output("show ghost").contains("armor has no value (cleared by ghost)")
    _ = output("set ghost --inherit armor")
    expect output("show ghost").contains("armor = 19 (from dragon)")
    _ = output("detach ghost")
    expect output("show ghost") == "ghost\n  kind = undead (from ghost)\n"
    _ = output("remove ghost")
    expect run_command("db show ghost") == failure(1, "there's no creature called ghost")
  })
}

test "an adjustment doesn't destroy a creature's own value or clearing" with scenarios {
  advice = "Give it a new value, or use --inherit first"
  (words, problem) = each(
    ("dragon cr=18 armor+=1", "armor can't be adjusted, since dragon sets it to 19"),
    ("dragon armor+=0", "armor can't be adjusted, since dragon sets it to 19"),
    ("dragon 'armor*=1'", "armor can't be adjusted, since dragon sets it to 19"),
    ("ghost 'armor*=1/2'", "armor can't be adjusted, since ghost clears it"),
    ("ghost kind+=1", "kind can't be adjusted, since ghost sets it to the text undead"),
    ("ghost armor-=1", "armor can't be adjusted, since ghost clears it"),
  )
  with_bestiary(() => {
    before = output("export")
    expect run_command("db set {words}") == failure(1, "{problem}. {advice}")
    expect run_command("db apply", input: "add imp armor=13\nset {words}\n")
      == failure(1, "line 2: {problem}. {advice}")
    expect output("export") == before
  })
}

test "a script's earlier lines decide whether a field can be adjusted" with scenarios {
  with_bestiary(() => {
    expect run_command("db apply", input: "set boss armor=16\nset boss armor+=2\n").exit_code == 1

    script = "set boss armor=16\nset boss --inherit armor\nset boss armor+=2\nset boss armor+=3\n"
    apply(script)
    expect output("show boss").contains("armor = 15 (12 from goblin, +3 from boss)")
  })
}

test "each kind of failure has its message and exit code" with scenarios {
  with_bestiary(() => {
    expect run_command("db reparent goblin king")
      == failure(1, "basing goblin on king would form a loop")
    expect run_command("db remove boss")
      == failure(1, "boss can't be removed, since king is based on it")
    expect run_command("db add boss") == failure(1, "there's already a creature called boss")
    expect run_command("db init") == failure(1, "db already has a bestiary")
    expect run_command("typo add imp") == failure(1, "typo has no bestiary. Make one with init")
    expect run_command("db set boss armor=1.5")
      == failure(2, "1.5: a number has to be written like -1200 or 3/2, and fit in 64 bits")
    scenarios.write_file("notes/monday", "six orcs")
    expect run_command("notes init") == failure(1, "notes already has other files")
    scenarios.write_file("lost/head", scenarios.read_file_bytes("db/head") else [])
    expect run_command("lost add imp") == failure(3, "lost/data-0: no such file or folder")
    scenarios.write_file("db/head", "junk!")
    expect run_command("db show boss")
      == failure(3, "db is damaged: the head file has a bad checksum")
  })
}

test "a slip in typing isn't saved as a name" with scenarios {
  (command, word) = each(
    ("set dragon \u{2014}parent=goblin", "\u{2014}parent"),
    ("set boss hp\u{2212}=2", "hp\u{2212}"),
    ("add \u{2013}imp", "\u{2013}imp"),
    ("add 'goblin '", "'goblin '"),
  )
  with_bestiary(() => {
    before = output("export")
    for result in [
      run_command("db {command}"),
      run_command("db apply", input: command),
      run_command("db apply", input: before.replace("add king", "{command}\nadd king")),
    ] {
      expect result.exit_code == 2 and result.stdout == "" and result.stderr.contains(word)
    }

    expect output("export") == before
  })
}

test "bad input names the slip in typing, and changes nothing" with scenarios {
  with_empty_bestiary(() => {
    apply("add orc hp=7\nadd wraith --parent orc\n")
    before = output("export")
    for (command, input, mention) in [
      ("set orc \u{2014}parent=goblin", "", "\u{2014}parent"),
      ("set wraith hp\u{2212}=2", "", "hp\u{2212}"),
      ("add 'goblin '", "", "goblin"),
      ("apply", "add imp hp=3\nadd Guard #3 --parent orc hp=9\n", "quote"),
    ] {
      result = run_command("db {command}", input: input)
      expect result.exit_code == 2 and result.stdout == "" and result.stderr.contains(mention)
    }

    expect output("export") == before
  })
}

test "a second --parent, --under or --plan is bad input" with scenarios {
  (command, option) = each(
    ("add x --parent goblin --parent dragon", "--parent"),
    ("find --under goblin --under dragon", "--under"),
    ("find --plan auto --plan=auto", "--plan"),
  )
  with_bestiary(() => {
    before = output("export")
    expect run_command("db {command}") == failure(2, "{option} was given twice (see --help)")
    expect run_command("db apply", input: "add imp\n{command}\n")
      == failure(2, "line 2: {option} was given twice")
    expect output("export") == before
  })
}

// Every option that takes a value, with two values that it would accept.
table Valued | command: Str | option: Str | one: Str | other: Str | can_repeat: Bool {
  parent     | "add imp"    | "--parent"  | "goblin" | "dragon"   | false
  add_clear  | "add imp"    | "--clear"   | "armor"  | "speed"    | true
  set_clear  | "set king"   | "--clear"   | "armor"  | "speed"    | true
  inherit    | "set king"   | "--inherit" | "armor"  | "speed"    | true
  under      | "find"       | "--under"   | "goblin" | "dragon"   | false
  plan       | "find"       | "--plan"    | "auto"   | "upward"   | false
}

type Spelling = apart | joined | quoted

fn spelled(option: Str, value: Str, spelling: Spelling) -> Text {
  match spelling {
    :apart => "{option} {value}"
    :joined => "{option}={value}"
    :quoted => "'{option}' '{value}'"
  }
}

test "an option that's given twice is refused by name, or both values count" (
  first: Spelling,
  second: Spelling,
  is_same: Bool,
) with scenarios {
  valued = each(Valued.all)
  is_script = each(false, true)
  last = if is_same and not valued.can_repeat { valued.one } else { valued.other }
  options = [spelled(valued.option, valued.one, first), spelled(valued.option, last, second)]
  line = "{valued.command} {options.join(" hp=1 ")}"
  with_bestiary(() => {
    before = output("export")
    result = if is_script { run_command("db apply", input: line) } else { run_command("db {line}") }
    after = output("export")
    if valued.can_repeat {
      expect result == CommandResult {}
      expect after.contains(match valued {
        :inherit => "add king --parent boss hp=1\n"
        else => "--clear armor hp=1 --clear speed\n"
      })
    } else {
      expect result.exit_code == 2 and result.stdout == "" and after == before
      expect result.stderr.contains("{valued.option} was given twice")
    }
  })
}

test "a flag can be repeated, and an operand or a value isn't an option" with scenarios {
  with_bestiary(() => {
    expect output("find hp=1 --explain --explain") == output("find hp=1 --explain")
    script =
      "add imp --parent goblin note=--parent  # --parent dragon\nadd orc -- --parent --parent"
    expect run_command("db apply", input: script) == failure(
      2,
      "line 2: --parent: expected FIELD=VALUE, FIELD+=NUMBER, FIELD-=NUMBER or FIELD*=FACTOR",
    )
  })
}

test "find gives the same lines whichever plan it uses" with scenarios {
  plan = each("auto", "descend", "upward")
  with_bestiary(() => {
    expect output("find 'armor>15' --plan {plan}") == """
      boss: armor = 17 (12 from goblin, +5 from boss)
      dragon: armor = 19 (from dragon)
      king: armor = 19 (12 from goblin, +7 from 2 adjustments down to king)

      """
    expect output("find 'speed<30' kind=undead --plan {plan}")
      == "ghost: kind = undead (from ghost); speed = 25 (30 from goblin, -5 from king)\n"
    expect output("find 'armor>12' 'armor<19' --under goblin --plan {plan}")
      == "boss: armor = 17 (12 from goblin, +5 from boss)\n"
    expect output("find 'armor>1' 'armor<99' 'armor<17' 'armor<50' --plan {plan}")
      == "goblin: armor = 12 (from goblin)\n"
    expect output("find --under boss --plan {plan}") == "ghost\nking\n"
    expect output("find --plan {plan}") == "boss\ndragon\nghost\ngoblin\nking\n"
    expect output("find 'armor>19' 'armor<12' --plan {plan}") == ""
    expect output("find 'luck<1' --plan {plan}") == ""
  })
}

test "fractions are added exactly, and found right on a bound" with scenarios {
  plan = each("auto", "descend", "upward")
  with_bestiary(() => {
    script = "set goblin cr=1/4\nset boss cr+=3/4\nset king cr+=1/3\nset ghost cr-=3/2\n"
    apply(script)
    expect output("show ghost")
      .contains("cr = -1/6 (1/4 from goblin, +3/4 from boss, +1/3 from king, -3/2 from ghost)")
    expect output("find 'cr>=1/4' 'cr<4/3' --plan {plan}")
      == "boss: cr = 1 (1/4 from goblin, +3/4 from boss)\ngoblin: cr = 1/4 (from goblin)\n"
    expect output("find cr=4/3 --plan {plan}")
      == "king: cr = 4/3 (1/4 from goblin, +13/12 from 2 adjustments down to king)\n"
  })
}

test "find warns once about each field whose texts it passes over" with scenarios {
  plan = each("auto", "descend", "upward")
  about_hp = "bestiary: warning: orc sets hp to the text 15 (2d8+6), and texts weren't compared\n"
  about_cr = "bestiary: warning: goblin sets cr to the text 1/7, and texts weren't compared\n"
  with_bestiary(() => {
    script = "add orc hp='15 (2d8+6)'\nset goblin cr=1/7\nset boss cr=1\nset king --clear cr\n"
    apply(script)

    boss = "boss: cr = 1 (from boss)\n"
    for (words, stdout, stderr) in [
      ("'hp>10'", "", about_hp),
      ("'cr<=2'", boss, about_cr),
      ("cr=1", boss, about_cr),
      ("'cr>0' 'cr<2'", boss, about_cr),
      ("'cr>2' 'cr<0' --under dragon", "", about_cr),
      ("'armor>99' 'hp>10' 'cr<2' 'hp<20'", "", about_hp + about_cr),
      ("cr=1/7", "goblin: cr = 1/7 (from goblin)\n", ""),
      ("'c>0' 'crit>0'", "", ""),
    ] {
      expect run_command("db find {words} --plan {plan}") == CommandResult { stdout, stderr }
    }

    _ = output("set goblin cr=0")
    expect output("find cr=1 --plan {plan}") == boss
  })
}

test "a warning gives a long name and a long text whole" with scenarios {
  (name, text) = ("n".repeat(1500), "t".repeat(1500))
  with_bestiary(() => {
    _ = output("add {name} hp={text}")
    expect run_command("db find hp=1").stderr
      == "bestiary: warning: {name} sets hp to the text {text}, and texts weren't compared\n"
  })
}

test "names, fields and texts that differ only in case, or far along, are kept apart"
    with scenarios {
  long = "x".repeat(300)
  (one, other) = each(("orc", "Orc"), ("{long}a", "{long}b"))
  with_bestiary(() => {
    _ = output("add {one} {one}=1 kind={one}")
    _ = output("add {other} {other}=1 kind={other}")
    _ = output("add whelp --parent {other} --clear kind")
    for plan in ["descend", "upward"] {
      expect output("find {one}=1 --plan {plan}") == "{one}: {one} = 1 (from {one})\n"
      expect output("find kind={other} --plan {plan}") == "{other}: kind = {other} (from {other})\n"
      expect output("find --under {one} --plan {plan}") == ""
    }

    _ = output("remove {one}")
    expect output("check") == "ok: 7 creatures\n"
  })
}

test "none of a creature's many fields is left out" with scenarios {
  numbers = List.filled_by(40, at => 10 + at)
  words = numbers.map(number => "f{number}={number}").join(" ")
  values = numbers.map(number => "f{number} = {number} (from hydra)")
  with_bestiary(() => {
    _ = output("add hydra {words}")
    expect output("show hydra") == "hydra\n  {values.join("\n  ")}\n"
    expect output("find {words}") == "hydra: {values.join("; ")}\n"
    expect output("export").contains("add hydra {words}\n")
  })
}

test "a sum far beyond 64 bits is found exactly" with scenarios {
  plan = each("descend", "upward")
  (sign, amount) = each(("+", i128(Int.max_value())), ("-", i128(Int.min_value())))
  with_bestiary(() => {
    lines = List.filled_by(300, at => "add t{at + 1} --parent t{at} hp{sign}={amount.abs()}\n")
    apply("add t0 hp=0\n" + lines.join(""))

    total = 300 * amount
    expect output("find hp={total} --plan {plan}")
      == "t300: hp = {total} (0 from t0, {sign}{total.abs()} from 300 adjustments down to t300)\n"
    expect output("find hp={total - 1} --plan {plan}") == ""
  })
}

test "find explains its plan" with scenarios {
  with_bestiary(() => {
    expect output("find 'speed<30' kind=undead --explain") == """
      # kind = undead: descend (reads at most 1, against about 8 upward): read 1, kept 1
      # speed < 30: check upward (reads about 2): read 3, kept 1
      ghost: kind = undead (from ghost); speed = 25 (30 from goblin, -5 from king)

      """
  })
}

test "what export prints, apply makes again" with scenarios {
  with_bestiary(() => {
    script = output("export")
    expect script == """
      # bestiary export
      add goblin armor=12 kind=humanoid speed=30
      add boss --parent goblin armor+=5
      add dragon armor=19 speed=40
      add king --parent boss armor+=2 speed-=5
      add ghost --parent king --clear armor kind=undead
      # end of export

      """
    load_copy(script)
    expect run_command("copy export").stdout == script
  })
}

fn cut_short(line: Int) -> CommandResult {
  failure(2, "line {line}: the export that begins here was cut short, and has no '# end of export'")
}

test "an export that was cut short isn't loaded" with scenarios {
  with_bestiary(() => {
    script = output("export")
    (start, some(_)) = script.cut_text("2 kind=humanoid") else panic("the goblin has armor=12")
    expect run_command("copy init") == CommandResult {}
    expect run_command("copy apply", input: start) == cut_short(1)
    expect run_command("copy export").stdout == "# bestiary export\n# end of export\n"
  })
}

test "a closing line with no opening line is refused" with scenarios {
  problem = "the export that ends here was cut short, and has no '# bestiary export'"
  with_bestiary(() => {
    before = output("export")
    expect run_command("db apply", input: "add imp\n# end of export\n")
      == failure(2, "line 2: {problem}")
    expect output("export") == before
  })
}

test "a cut is reported before anything else that's wrong with a script" with scenarios {
  wrong: List<u8> = each(copy "fly a".bytes, copy "remove x".bytes, copy "add 'a".bytes, [0xc3])
  with_bestiary(() => {
    expect run_command("db apply", input: concat([wrong, "\n# bestiary export\n"])) == cut_short(2)
    expect run_command("db apply", input: concat(["# bestiary export\n", wrong])) == cut_short(1)
  })
}

test "a script doesn't drop the rest of a line at a word that begins with #" with scenarios {
  with_bestiary(() => {
    before = output("export")
    problem = "#2: quote the word, or put a space after # to begin a comment"
    expect run_command("db apply", input: "add imp\nadd Guard #2 --parent goblin hp=9\n")
      == failure(2, "line 2: {problem}")
    expect output("export") == before
  })
}

test "a script with a refused line changes nothing" with scenarios {
  with_bestiary(() => {
    before = output("export")
    expect run_command("db apply", input: "reparent dragon king\nreparent goblin dragon\n")
      == failure(1, "line 2: basing goblin on dragon would form a loop")
    expect run_command("db apply", input: [0xff]) == failure(2, "the script isn't UTF-8")
    expect output("export") == before
  })
}

test "refused commands and scripts leave every value as it was" with scenarios {
  with_empty_bestiary(() => {
    script = """
      add goblin armor=12 cr=1/4
      add boss --parent goblin armor=16 cr=1
      set boss --inherit armor
      set boss armor+=2
      set boss armor+=5
      add ghost --parent boss --clear armor cr=4
      add dragon armor=19 cr=17

      """
    apply(script)

    expect output("find 'cr<=2'") == "boss: cr = 1 (from boss)\ngoblin: cr = 1/4 (from goblin)\n"
    for (command, input, exit_code, stdout, mention) in [
      ("set dragon cr=18 armor+=1", "", 1, "", "--inherit"),
      ("apply", "add imp armor=13\nset ghost armor-=1\n", 1, "", "--inherit"),
      ("apply", "# bestiary export\nadd ogre armor=11\nadd troll armor=1", 2, "", "short"),
      ("add x --parent goblin --parent dragon", "", 2, "", "--parent"),
    ] {
      result = run_command("db {command}", input: input)
      expect result.exit_code == exit_code and result.stdout == stdout
      expect result.stderr.contains(mention)
    }

    expect output("export") == """
      # bestiary export
      add goblin armor=12 cr=1/4
      add boss --parent goblin armor+=5 cr=1
      add dragon armor=19 cr=17
      add ghost --parent boss --clear armor cr=4
      # end of export

      """
  })
}
