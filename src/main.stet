// bestiary FOLDER COMMAND
//
// Runs one command as one transaction, and prints its output once the store has been released. It
// chooses each exit code, and leaves the wording to `report`.
import cli
import io
import system
import ./blocks { Damaged }
import ./catalog
import ./changes { Refusal }
import ./commands { Command, FindOptions }
import ./exports { Unloadable }
import ./home { FolderProblem, Home }
import ./planner
import ./report
import ./script { Request }
import ./store
import ./syntax { BadInput }

// Keeps creatures that inherit their fields from one another. An assignment is FIELD=VALUE, which
// replaces the parent's value, or FIELD+=NUMBER, FIELD-=NUMBER or FIELD*=FACTOR, which adjusts it.
// A number is whole, or a fraction such as 1/4. A condition is FIELD=VALUE, or a comparison such as
// 'armor>15', in quotes to keep it from the shell.
data Options { folder: cli.File, command: Command }

Options is cli.Cli { folder as "FOLDER", command as "COMMAND" }

const exit_refused = 1
const exit_bad_input = 2
const exit_storage_failed = 3

// Files are only written by making a store, or by the one function that commits changes.
claim never uses files except [
  files.read,
  home.find,
  store.create,
  store.open_in,
  store.Store.commit,
]

claim never uses store.Store.commit except [make_changes]

// Records are only written by a change that has been checked, or to bring a summary up to date.
claim never uses catalog.Catalog.put except [changes.apply, catalog.Catalog.commit]
claim never uses store.Store.put except [catalog.Catalog.put, catalog.Catalog.commit]
claim never uses store.Store.remove except [catalog.Catalog.put]

data RefusedRequest { reason: Refusal, line: Int? }

// Returns what to print.
fn run(folder: Path, command: Command) -> Text {
  match command {
    :init => store.create(folder)
    :add(..) | :set(..) | :reparent(..) | :detach(..) | :remove(_) => {
      change = command.change() else panic("each of these is a change")
      make_changes(home.find(folder, :write), [Request { change }])
    }
    :apply => apply_script(folder)
    :export => return export(folder)
    :check => return check(folder)
    :show(name) => return show(folder, name)
    :find(conditions, options) => return find(folder, conditions, options)
  }

  ""
}

fn apply_script(folder: Path) {
  // The folder may be replaced while a script is arriving, so it's looked for first. But bad input
  // is reported before a missing bestiary.
  attempt = home.try_to_find(folder, :write)
  batch = script.parse(io.read_stdin())
  make_changes(attempt.finish(), batch)
}

fn make_changes(take place: Home, batch: [Request]) {
  // A batch is saved in one commit, and only if none of it was refused.
  claim before catalog.Catalog.commit(_) { changes.apply never failed }
  claim catalog.Catalog.commit.calls.size <= 1
  claim if succeeds { catalog.Catalog.commit returned _ }

  // None of it is left out.
  claim before catalog.Catalog.commit(_) {
    every request in batch { changes.apply(change: request.change) returned _ }
  }

  var records = catalog.open_in(place)
  for request in batch {
    changes.apply(edit records, request.change) catch Refusal(reason) {
      fail RefusedRequest { reason, line: request.line }
    }
  }

  records.commit()
}

fn show(folder: Path, name: Str) -> Text {
  var records = catalog.open(folder, :read)
  _ = changes.existing(edit records, name)
  report.creature(records.lineage(name))
}

fn find(folder: Path, conditions: [Text], options: FindOptions) -> Text {
  filters = commands.filters(conditions, options)
  (answer, texts) = {  // The store is released at the end of this block.
    var records = catalog.open(folder, :read)
    (
      planner.search(edit records, filters, options.plan),
      planner.uncompared_texts(edit records, filters),
    )
  }

  for text in texts {
    Log.line("bestiary: {system.unquoted_line(report.warning(text))}")
  }

  plan = if options.explain { report.plan(answer.steps) } else { "" }
  plan + report.matches(answer.found)
}

fn export(folder: Path) -> Text {
  var records = catalog.open(folder, :read)
  exports.write(records.rows_with_parents_first())
}

fn check(folder: Path) -> Text {
  var records = catalog.open(folder, :read)
  records.audit()
  report.passed_check(records.totals.records)
}

fn exit_code_for(problem: FolderProblem) -> u8 {
  match problem {
    :no_store | :already_a_store | :not_empty => exit_refused
    :replaced => exit_storage_failed
  }
}

fn complain(exit_code: u8, message: Str) -> u8 {
  io.report(exit_code, "bestiary: {system.unquoted_line(message)}")
}

fn main() -> u8 {
  options = cli.read<Options>("bestiary", reject_repeats: true) catch e { return cli.report(e) }
  folder = options.folder.text()
  io.write_stdout(run(options.folder.path(), options.command)) catch e {
    return match e {
      Refusal(reason) => complain(exit_refused, report.refusal(reason))
      RefusedRequest(refused) =>
        complain(exit_refused, report.refusal(refused.reason, refused.line))
      Unloadable(found) => complain(exit_refused, report.cannot_export(found))
      FolderProblem(problem) =>
        complain(exit_code_for(problem), report.folder_problem(folder, problem))
      BadInput(bad) => complain(exit_bad_input, bad.message)
      Damaged(damage) => complain(exit_storage_failed, report.damage(folder, damage))
      io.Error(error) => complain(exit_storage_failed, error.unquoted())
    }
  }

  0
}
