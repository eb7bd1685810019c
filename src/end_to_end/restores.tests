// Moving a backup into place while a change is under way.
import file_details
import io
import sim
import server/scenarios { CommandResult, run_command }
import ../store
import ./helpers { output, with_bestiary }

const most_operations = 120

// What happens to the bestiary that a backup takes the place of.
type Displaced = moved | unlinked | removed

// Makes another bestiary, and returns its export.
fn make_backup() -> CommandResult {
  for command in ["init", "add kraken hp=400"] {
    expect run_command("backup {command}") == CommandResult {}
  }

  run_command("backup export")
}

fn restore(displaced: Displaced) {
  match displaced {
    :moved => io.rename("db", "old")
    :unlinked => io.remove("db")
    :removed => io.remove_tree("db")
  }

  io.rename("backup", "db")
}

fn files_in(folder: Path) -> List<(Text, List<u8>)> {
  io.list_names(folder).map(name => (copy name, io.read("{folder}/{name}")))
}

test "a backup that's restored during a change stays as it was" with scenarios {
  with_bestiary(() => {
    backup = make_backup()
    (change, _) = sim.pause_at_file_operation(
      12,
      1m,
      () => run_command("db apply", input: "add imp hp=3"),
      _ => {
        io.rename("db", "old")
        io.rename("backup", "db")
      },
    )

    expect run_command("db export") == backup
    expect change == CommandResult {}
    expect run_command("old find hp=3").stdout == "imp: hp = 3 (from imp)\n"
  })
}

test "whenever a folder is replaced, a change is made in the one that it began on, or fails"
    with scenarios {
  set_time_limit(120s)
  (displaced, has_snapshot) = (each(Displaced.all), each(false, true))
  operation = each(2..=most_operations)  // The first is the one that finds the folder.
  with_bestiary(() => {
    _ = make_backup()
    (backup, before) = (files_in("backup"), output("export"))
    if has_snapshot { store.copy_by_links("db", "snap") }
    if displaced == :unlinked {
      io.rename("db", "old")
      file_details.make_symlink("old", "db")
    }

    head = io.read("db/head")
    (change, some(was_saved)) = sim.pause_at_file_operation(
      operation,
      1m,
      () => run_command("db add imp"),
      _ => {
        has_new_head = io.read("db/head") != head
        restore(displaced)
        has_new_head
      },
    ) else return

    expect operation < most_operations  // So none was left out.
    expect files_in("db") == backup
    if has_snapshot { expect run_command("snap export").stdout == before }
    if displaced == :removed {
      expect change.exit_code == 3 or (was_saved and change.exit_code == 0)
    } else {
      expect change == CommandResult {}
      expect run_command("old export").stdout == before.replace("# end", "add imp\n# end")
    }
  })
}

test "a script that's still being read isn't applied to a backup that's restored" with scenarios {
  displaced = each(Displaced.moved, :removed)
  with_bestiary(() => {
    backup = make_backup()
    change = scenarios.start_command("db apply")
    change.type_text("add imp hp=3\n")
    scenarios.wait(1s)
    restore(displaced)
    change.close_input()

    expect change.wait_for_exit(1m) == if displaced == :moved { 0 } else { 3 }
    expect run_command("db export") == backup
    if displaced == :moved { expect run_command("old show imp").exit_code == 0 }
  })
}
