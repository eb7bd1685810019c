// What find prints: its matches, its warnings and its plan.
import server/scenarios { CommandResult, run_command }
import ./helpers { apply, failure, output, with_bestiary, with_empty_bestiary }

test "find gives the same lines whichever plan it uses" with scenarios {
  plan = each("auto", "descend", "upward")
  with_bestiary(() => {
    expect output("find 'armor>15' --plan {plan}") == """
      boss: armor = 17 (12 from goblin, +5 from boss)
      dragon: armor = 19 (from dragon)
      king: armor = 19 (12 from goblin, +7 from 2 adjustments down to king)

      """
    expect output("find 'speed<30' kind=undead --plan {plan}")
      == "ghost: kind = undead (from ghost); speed = 25 (30 from goblin, -5 from king)\n"
    expect output("find 'armor>12' 'armor<19' --under goblin --plan {plan}")
      == "boss: armor = 17 (12 from goblin, +5 from boss)\n"
    expect output("find 'armor>1' 'armor<99' 'armor<17' 'armor<50' --plan {plan}")
      == "goblin: armor = 12 (from goblin)\n"
    expect output("find --under boss --plan {plan}") == "ghost\nking\n"
    expect output("find --plan {plan}") == "boss\ndragon\nghost\ngoblin\nking\n"
    expect output("find 'armor>19' 'armor<12' --plan {plan}") == ""
    expect output("find 'luck<1' --plan {plan}") == ""
  })
}

test "fractions are added exactly, and found right on a bound" with scenarios {
  plan = each("auto", "descend", "upward")
  with_bestiary(() => {
    script = "set goblin cr=1/4\nset boss cr+=3/4\nset king cr+=1/3\nset ghost cr-=3/2\n"
    apply(script)
    expect output("show ghost")
      .contains("cr = -1/6 (1/4 from goblin, +3/4 from boss, +1/3 from king, -3/2 from ghost)")
    expect output("find 'cr>=1/4' 'cr<4/3' --plan {plan}")
      == "boss: cr = 1 (1/4 from goblin, +3/4 from boss)\ngoblin: cr = 1/4 (from goblin)\n"
    expect output("find cr=4/3 --plan {plan}")
      == "king: cr = 4/3 (1/4 from goblin, +13/12 from 2 adjustments down to king)\n"
  })
}

test "a sum far beyond 64 bits is found exactly" with scenarios {
  plan = each("descend", "upward")
  (sign, amount) = each(("+", i128(Int.max_value())), ("-", i128(Int.min_value())))
  with_bestiary(() => {
    lines = List.filled_by(300, at => "add t{at + 1} --parent t{at} hp{sign}={amount.abs()}\n")
    apply("add t0 hp=0\n" + lines.join(""))

    total = 300 * amount
    expect output("find hp={total} --plan {plan}")
      == "t300: hp = {total} (0 from t0, {sign}{total.abs()} from 300 adjustments down to t300)\n"
    expect output("find hp={total - 1} --plan {plan}") == ""
  })
}

test "find warns once about each field whose texts it passes over" with scenarios {
  plan = each("auto", "descend", "upward")
  about_hp = "bestiary: warning: orc sets hp to the text 15 (2d8+6), and texts weren't compared\n"
  about_cr = "bestiary: warning: goblin sets cr to the text 1/7, and texts weren't compared\n"
  with_bestiary(() => {
    script = "add orc hp='15 (2d8+6)'\nset goblin cr=1/7\nset boss cr=1\nset king --clear cr\n"
    apply(script)

    boss = "boss: cr = 1 (from boss)\n"
    for (words, stdout, stderr) in [
      ("'hp>10'", "", about_hp),
      ("'cr<=2'", boss, about_cr),
      ("cr=1", boss, about_cr),
      ("'cr>0' 'cr<2'", boss, about_cr),
      ("'cr>2' 'cr<0' --under dragon", "", about_cr),
      ("'armor>99' 'hp>10' 'cr<2' 'hp<20'", "", about_hp + about_cr),
      ("cr=1/7", "goblin: cr = 1/7 (from goblin)\n", ""),
      ("'c>0' 'crit>0'", "", ""),
    ] {
      expect run_command("db find {words} --plan {plan}") == CommandResult { stdout, stderr }
    }

    _ = output("set goblin cr=0")
    expect output("find cr=1 --plan {plan}") == boss
  })
}

test "a warning gives a long name and a long text whole" with scenarios {
  (name, text) = ("n".repeat(1500), "t".repeat(1500))
  with_bestiary(() => {
    _ = output("add {name} hp={text}")
    expect run_command("db find hp=1").stderr
      == "bestiary: warning: {name} sets hp to the text {text}, and texts weren't compared\n"
  })
}

test "find explains its plan" with scenarios {
  with_bestiary(() => {
    expect output("find 'speed<30' kind=undead --explain") == """
      # kind = undead: descend (reads at most 1, against about 8 upward): read 1, kept 1
      # speed < 30: check upward (reads about 2): read 3, kept 1
      ghost: kind = undead (from ghost); speed = 25 (30 from goblin, -5 from king)

      """
  })
}

test "names, fields and texts that differ only in case, or far along, are kept apart"
    with scenarios {
  long = "x".repeat(300)
  (one, other) = each(("orc", "Orc"), ("{long}a", "{long}b"))
  with_bestiary(() => {
    _ = output("add {one} {one}=1 kind={one}")
    _ = output("add {other} {other}=1 kind={other}")
    _ = output("add whelp --parent {other} --clear kind")
    for plan in ["descend", "upward"] {
      expect output("find {one}=1 --plan {plan}") == "{one}: {one} = 1 (from {one})\n"
      expect output("find kind={other} --plan {plan}") == "{other}: kind = {other} (from {other})\n"
      expect output("find --under {one} --plan {plan}") == ""
    }

    _ = output("remove {one}")
    expect output("check") == "ok: 7 creatures\n"
  })
}

test "none of a creature's many fields is left out" with scenarios {
  numbers = List.filled_by(40, at => 10 + at)
  words = numbers.map(number => "f{number}={number}").join(" ")
  values = numbers.map(number => "f{number} = {number} (from hydra)")
  with_bestiary(() => {
    _ = output("add hydra {words}")
    expect output("show hydra") == "hydra\n  {values.join("\n  ")}\n"
    expect output("find {words}") == "hydra: {values.join("; ")}\n"
    expect output("export").contains("add hydra {words}\n")
  })
}

test "searches, show and check agree after a script that moves and removes creatures"
    with scenarios {
  with_empty_bestiary(() => {
    apply("""
      add goblin armor=12 hp=7
      add boss --parent goblin armor+=5
      add king --parent boss armor+=2
      add dragon armor=19 hp=4611686018427387904
      add wyrm --parent goblin hp*=3
      add whelp --parent wyrm hp+=4 --clear armor
      add ooze armor='8 (natural)' dex=\u{2014}2
      add imp --parent goblin armor=20
      reparent wyrm dragon
      remove imp

      """)
    expect run_command("db find 'armor>15' --under goblin") == CommandResult {
      stdout: """
        boss: armor = 17 (12 from goblin, +5 from boss)
        king: armor = 19 (12 from goblin, +7 from 2 adjustments down to king)

        """,
      stderr: "bestiary: warning: ooze sets armor to the text 8 (natural), and texts weren't compared\n",
    }

    steps = "4611686018427387904 from dragon, *3 from wyrm, +4 from whelp"
    expect output("show whelp") == """
      whelp < wyrm < dragon
        armor has no value (cleared by whelp)
        hp has no value ({steps}; grew too large at wyrm)

      """
    expect output("find dex=\u{2014}2 --plan upward") == "ooze: dex = \u{2014}2 (from ooze)\n"
    expect run_command("db remove boss")
      == failure(1, "boss can't be removed, since king is based on it")
    expect output("check") == "ok: 7 creatures\n"
  })
}
