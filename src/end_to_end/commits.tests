// A change is saved whole or not at all, across kills, power cuts and other commands.
import server/scenarios { check_all_or_nothing, check_concurrent }
import ./helpers { output, with_bestiary, with_no_bestiary }

// Commands that show the records, the indexes, and whether they agree.
const views: List<Text> = ["db export", "db find 'armor>19' --plan descend", "db check"]

// Either of the first two is allowed alone, but together they'd form a loop.
table Concurrent | arguments: Str {
  one_way        | "db reparent goblin dragon"
  other_way      | "db reparent dragon king"
  remove         | "db remove dragon"
  find           | "db find 'armor>19'"
}

// Makes so many commits that the next one writes a new data file.
fn fill_data_file() {
  for _ in 0..12 { _ = output("set dragon speed=40") }
  expect scenarios.read_file_bytes("db/data-0") is some(data) and data.size == 17 * 4096
}

test "the commit after fill_data_file writes a new data file" with scenarios {
  with_bestiary(() => {
    fill_data_file()
    _ = output("reparent boss dragon")
    expect scenarios.read_file_bytes("db/data-0") is none
  })
}

test "a backup that's kept in the folder survives a change" with scenarios {
  backup: Text = each("db/data-2026", "db/data-1")
  with_bestiary(() => {
    fill_data_file()
    script = output("export")
    scenarios.write_file(backup, script)
    _ = output("reparent boss dragon")
    expect scenarios.read_file_bytes(backup) == script.bytes
  })
}

test "a new parent takes effect whole, whatever fails" with scenarios {
  with_bestiary(() => check_all_or_nothing("db reparent boss dragon", reads: views))
}

test "a change that writes a new data file takes effect whole, whatever fails" with scenarios {
  with_bestiary(() => {
    fill_data_file()
    check_all_or_nothing("db reparent boss dragon", reads: views)
  })
}

test "a move that keeps values takes effect whole, whatever fails" with scenarios {
  with_bestiary(() => check_all_or_nothing("db reparent boss dragon --keep-values", reads: views))
}

test "a script takes effect whole, whatever fails" with scenarios {
  script = "detach king\nreparent goblin king\nset king armor=30\n"
  with_bestiary(() => check_all_or_nothing("db apply", input: script, reads: views))
}

test "an interrupted init can be run again" with scenarios {
  with_no_bestiary(() => check_all_or_nothing("db init", reads: ["db check"]))
}

test "of two inits at once, only one makes the bestiary" with scenarios {
  with_no_bestiary(() => check_concurrent("db init", "db init", reads: views))
}

test "two commands at once act as if one ran after the other" (
  first: Concurrent,
  second: Concurrent,
  is_full: Bool,
) with scenarios {
  with_bestiary(() => {
    if is_full { fill_data_file() }
    check_concurrent(first.arguments, second.arguments, reads: views)
  })
}

test "a move keeps the values from before another command, or from after it" with scenarios {
  other = each("db set goblin armor=20 speed=40", "db reparent dragon king --keep-values")
  with_bestiary(
    () => check_concurrent("db reparent boss dragon --keep-values", other, reads: views)
  )
}
