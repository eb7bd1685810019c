// Bestiaries that earlier builds saved.
import server/scenarios { CommandResult, check_all_or_nothing, run_command }
import ../catalog
import ../changes
import ./helpers { apply, failure, load_copy, output, with_empty_bestiary, with_no_bestiary }

// The files in test/old were saved by the build from before fractions and scalings, from:
//   add goblin cr=1/4 hp=7 range=80/320
//   add boss --parent goblin cr+=1 hp+=14
//   add minion --parent goblin
//   add kobold cr=1/8 hp=5
//   add dragon cr=17 hp=200
//   add riddle cr=1/7
//   add typo --parent boss hp*=2 --clear speed/
const old_head: [u8] = embed "../../test/old/head"
const old_data: [u8] = embed "../../test/old/data-0"

fn with_old_bestiary(scene: fn()) {
  with_no_bestiary(() => {
    scenarios.write_file("db/head", old_head)
    scenarios.write_file("db/data-0", old_data)
    scene()
  })
}

// A bestiary with one creature that needn't be typed in, as an earlier build may have saved it.
fn with_saved_creature(name: Str, field: Str, text: Str, scene: fn()) {
  with_empty_bestiary(() => {
    var records = catalog.open("db", :write)
    assignment = changes.Assignment { field, setting: :replace(:text(text)) }
    changes.apply(edit records, :add(name, none, [assignment]))
    records.commit()
    scene()
  })
}

fn warning_about(name: Str, text: Str) -> Text {
  "bestiary: warning: {name} sets cr to the text {text}, and texts weren't compared\n"
}

test "an old bestiary keeps its whole numbers, beside new records" with scenarios {
  plan = each("descend", "upward")
  with_old_bestiary(() => {
    boss = "boss: hp = 21 (7 from goblin, +14 from boss)\n"
    expect output("find 'hp>20' 'hp<200' --plan {plan}")
      == boss + "typo: hp = 21 (7 from goblin, +14 from boss)\n"
    expect output("check") == "ok: 7 creatures\n"

    _ = output("set typo hp-=41/2")
    expect output("find 'hp>20' --plan {plan}") == boss + "dragon: hp = 200 (from dragon)\n"
    expect output("find hp=1/2 --plan {plan}").starts_with("typo: hp = 1/2 ")
    expect output("check") == "ok: 7 creatures\n"
  })
}

test "an old text that's now a fraction is that number in every command" with scenarios {
  plan = each("auto", "descend", "upward")
  with_old_bestiary(() => {
    expect output("show boss").contains("cr = 5/4 (1/4 from goblin, +1 from boss)")
    expect run_command("db find 'cr<=1/4' --plan {plan}") == CommandResult {
      stdout: """
        goblin: cr = 1/4 (from goblin)
        kobold: cr = 1/8 (from kobold)
        minion: cr = 1/4 (from goblin)

        """,
      stderr: warning_about("riddle", "1/7"),
    }

    expect output("find cr=1/7 --plan {plan}") == "riddle: cr = 1/7 (from riddle)\n"
    expect run_command("db set kobold cr+=1").stderr.contains("kobold sets it to 1/8.")
    expect scenarios.read_file_bytes("db/head") == old_head  // Reading changes nothing.

    script = "remove riddle\nset typo cr-=1/4\nset minion cr=1/2\n"
    apply(script)
    expect output("find cr=1 --plan {plan}")
      == "typo: cr = 1 (1/4 from goblin, +3/4 from 2 adjustments down to typo)\n"
    expect output("find 'cr<1/4' --plan {plan}") == "kobold: cr = 1/8 (from kobold)\n"
    expect output("check") == "ok: 6 creatures\n"

    _ = output("set kobold cr=2")
    expect output("find 'cr<1/4' --plan {plan}") == ""
    expect output("check") == "ok: 6 creatures\n"
  })
}

test "a move in an old bestiary keeps its fractions, and fields that end in *" with scenarios {
  with_old_bestiary(() => {
    script = "add heir --parent typo\nreparent heir kobold --keep-values\n"
    apply(script)
    expect output("show heir") == """
      heir < kobold
        cr = 5/4 (from heir)
        hp = 21 (from heir)
        hp* = 2 (from heir)
        range = 80/320 (from heir)

      """
    expect output("check") == "ok: 8 creatures\n"
  })
}

test "a change to an old bestiary takes effect whole, whatever fails" with scenarios {
  reads: List<Text> = ["db show typo", "db find 'cr<=2' --plan descend", "db check"]
  with_old_bestiary(() => check_all_or_nothing("db reparent boss kobold", reads: reads))
}

test "an old field that ends in * or / stops an export, until it's removed" with scenarios {
  with_old_bestiary(() => {
    expect output("show typo").contains("  hp* = 2 (from typo)\n")
    for field in ["hp*", "speed/"] {
      problem = "typo has the field {field}, whose name can no longer end in * or /"
      expect run_command("db export")
        == failure(1, "can't export, since {problem}. Remove it with --inherit first")
      _ = output("set typo --inherit '{field}'")
    }

    expect output("export").contains("add typo --parent boss\n")
    expect output("check") == "ok: 7 creatures\n"
  })
}

test "an export that wouldn't load is refused, until it's mended as the message says"
    with scenarios {
  (name, field, text, advice, mend) = each(
    ("ogre", "xp", "1,100", "a new value", "set ogre xp=1100"),
    ("ogre", "dex", "\u{2212}2", "a new value", "set ogre dex=-2"),
    ("ogre", "kind", "giant\u{a0}", "--inherit", "set ogre --inherit kind"),
    ("orc", "\u{2014}parent", "goblin", "--inherit", "set orc --inherit \u{2014}parent"),
    ("orc", "hp\u{2212}", "x", "--inherit", "set orc --inherit hp\u{2212}"),
    ("goblin ", "kind", "x", "remove", "remove 'goblin '"),
    ("\u{2014}clear", "kind", "x", "remove", "remove -- \u{2014}clear"),
  )
  with_saved_creature(name, field, text, () => {
    refused = run_command("db export")
    expect refused.exit_code == 1 and refused.stdout == ""
    expect refused.stderr.contains(name) and refused.stderr.contains(advice)

    _ = output(mend)
    load_copy(output("export"))
    expect run_command("copy export") == run_command("db export")
  })
}

test "a creature whose name is no longer allowed can be named in every command but add"
    with scenarios {
  name = each("goblin ", "\u{a0}goblin", "\u{2014}goblin", "\u{2212}1")
  with_saved_creature(name, "kind", "small", () => {
    _ = output("add orc")
    _ = output("set '{name}' hp=7")
    _ = output("reparent orc '{name}'")
    apply("add imp --parent '{name}'")
    expect output("find --under '{name}'") == "imp\norc\n"
    _ = output("remove imp")
    _ = output("detach orc")
    _ = output("reparent '{name}' orc")
    _ = output("detach '{name}' --keep-values")
    expect output("show '{name}'").starts_with("{name}\n  hp = 7 (from {name})\n")
    _ = output("remove '{name}'")
    expect run_command("db add '{name}'").exit_code == 2
    expect output("check") == "ok: 1 creature\n"
  })
}
