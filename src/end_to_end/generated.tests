// Generated commands, whose output is compared with the model's.
import server/scenarios { run_command }
import ../changes { Change }
import ../model { History, Model, Name, Question }
import ../planner
import ../transcript
import ./helpers { failure, load_copy, output, with_empty_bestiary }

type ShortHistory = History where it.batches.sum(batch => 1 + batch.size) <= 12

// Tries the changes as one script. If that's refused, it tries each as a command of its own.
fn make_in_both(edit expected: Model, batch: [Change]) {
  var after_all = copy expected, is_allowed = true
  for change in batch { is_allowed = after_all.apply(change) and is_allowed }
  lines = batch.map(change => transcript.command_for(change))
  expect run_command("db apply", input: lines.join("\n")).exit_code
    == if is_allowed { 0 } else { 1 }
  if is_allowed {
    expected = after_all
    return
  }

  for at, change in batch {
    is_made = expected.apply(change)
    expect run_command("db {lines[at]}").exit_code == if is_made { 0 } else { 1 }
  }
}

fn expect_same_search(expected: Model, questions: [Question], plan: planner.Strategy) {
  var words = questions.flat_map(question => question.words()).map(word => "'{word}'")
  tops = questions.filter_map(question => if question is :under(top) { top.name } else { none })
  words += tops.map(top => "--under {top}")
  search = "find {words.join(" ")} --plan {plan.name}"

  if tops.size > 1 {
    expect run_command("db {search}") == failure(2, "--under was given twice (see --help)")
  } else if tops.first() is some(top) and not expected.creatures.has(top) {
    expect run_command("db {search}") == failure(1, "there's no creature called {top}")
  } else {
    result = run_command("db {search}")
    expect result.exit_code == 0
    expect result.stdout == transcript.found(expected, questions)

    printed = result.stderr.lines()
    wanted = transcript.warnings(expected, questions)
    expect printed.size == wanted.size
    for at, choices in wanted { expect choices.has(printed[at]) }
  }
}

// Each value that `show` prints for a creature, without its sources.
fn values_of(name: Str) -> List<Text> {
  lines = output("show {name}").lines()
  lines.filter(line => line.contains(" = ")).map(line => copy line.cut('(').0)
}

// Each field that `show` says is empty because it was cleared.
fn cleared_fields(name: Str) -> List<Text> {
  lines = output("show {name}").lines()
  lines.filter(line => line.contains("(cleared by ")).map(line => copy line.trim().cut(' ').0)
}

test "show and find print what the model says, after any commands" (
  history: ShortHistory,
  questions: [Question; 3],
  plan: planner.Strategy,
) with scenarios {
  with_empty_bestiary(() => {
    var expected = Model {}
    for batch in history.transactions() { make_in_both(edit expected, batch) }
    for name, _ in expected.creatures {
      expect output("show {name}") == transcript.shown(expected, name)
    }

    for question in questions { expect_same_search(expected, [question], plan) }
    expect_same_search(expected, questions, plan)
  })
}

test "no creature loses a value or a clearing by a move that keeps them, or by an export after it" (
  history: ShortHistory,
  moved: Name,
  parent: Name?,
) with scenarios {
  with_empty_bestiary(() => {
    var expected = Model {}
    make_in_both(edit expected, history.transactions()[0])
    before = Name.all.map(name => values_of(name.name))
    cleared = Name.all.map(name => cleared_fields(name.name))
    make_in_both(edit expected, [:reparent(moved.name, parent?.name, true)])
    for at, name in Name.all {
      after = values_of(name.name)
      expect before[at].all(value => after.has(value))
      expect cleared[at].all(field => not after.any(value => value.starts_with("  {field} = ")))
    }

    load_copy(output("export"))
    expect run_command("copy show {moved.name}").stdout == output("show {moved.name}")
    expect run_command("copy find 'hp>0'") == run_command("db find 'hp>0'")
  })
}
