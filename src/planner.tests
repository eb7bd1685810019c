import system { FakeDisk }
import ./changes { Assignment, Change, Refusal }
import ./commands { FindOptions }
import ./conditions { Bounds, Condition }
import ./fields { Setting }
import ./model { Creature, History, Model, Question }
import ./numbers { whole }
import ./store
import ./script
import ./syntax

with Fs, Disk, FileInfo, FileControl = FakeDisk.new()

// Makes the changes in one transaction, and opens the bestiary again to search it.
fn after_commit(batch: [Change]) -> Catalog {
  var writer = catalog.open("db", :write)
  for change in batch { changes.apply(edit writer, change) }
  writer.commit()
  catalog.open("db", :read)
}

fn from_changes(batch: [Change]) -> Catalog {
  store.create("db")
  after_commit(batch)
}

fn from_script(lines: [Text]) -> Catalog {
  from_changes(script.parse(lines.join("\n")).map(request => request.change))
}

// Makes the changes in the model, and returns those that it didn't refuse.
fn allowed(edit expected: Model, batch: [Change]) -> List<Change> {
  batch.filter(change => expected.apply(change))
}

// Makes a whole history in one transaction.
fn from_history(edit expected: Model, history: History) -> Catalog {
  from_changes(allowed(edit expected, history.transactions().flat_map(batch => batch)))
}

// Has every line of up to `depth` settings.
fn every_line(edit expected: Model, depth: Int) -> Catalog {
  var batch = List<Change>()
  add_every_line(edit batch, edit expected, none, depth)
  from_changes(batch)
}

// Adds a child with each kind of setting, and does the same below each of those.
fn add_every_line(edit batch: List<Change>, edit expected: Model, parent: Text?, depth: Int) {
  if depth == 0 { return }

  kinds: List<Setting> = [
    :inherit,
    :clear,
    :replace(:number(whole(1))),
    :replace(:text("undead")),
    :adjust(whole(2)),
    :adjust(whole(-3)),
    :adjust(whole(1) / 2),
    :scale(2 * numbers.one),
    :scale(3 * numbers.one / 2),
  ]
  for at, setting in kinds {
    name = "{at}{parent else ""}"  // Children often sort before their parents.
    batch.push(:add(name, parent, [Assignment { field: "hp", setting }]))
    expected.creatures[name] = Creature { parent, settings: Map.of_pairs([("hp", setting)]) }
    add_every_line(edit batch, edit expected, name, depth - 1)
  }
}

// 20 families, each a line of 50 creatures. Family 7 begins with armor 7, and so on. In family 3,
// the 41st creature adds 100. Only the last creature of each family has a rank, which is its
// family's number.
fn families() -> Catalog {
  var batch = List<Change>()
  for family in 0..20 {
    for depth in 0..50 {
      var assignments = List<Assignment>()
      own: Setting = :replace(:number(whole(family)))
      if depth == 0 {
        assignments.push(Assignment { field: "armor", setting: own })
      }

      if (family, depth) == (3, 40) {
        assignments.push(Assignment { field: "armor", setting: :adjust(whole(100)) })
      }

      if depth == 49 { assignments.push(Assignment { field: "rank", setting: own }) }
      parent: Text? = if depth == 0 { none } else { "{family}.{depth - 1}" }
      batch.push(:add("{family}.{depth}", parent, assignments))
    }
  }

  from_changes(batch)
}

fn at_least(field: Str, low: Int) -> Filter {
  :meets(Condition { field, test: :within(Bounds { low: whole(low) }) })
}

fn exactly(field: Str, number: Int) -> Filter { :meets(syntax.parse_condition("{field}={number}")) }

// Reads the questions as the command does. It takes only one --under, so any others are added.
fn typed(questions: [Question]) -> List<Filter> {
  var tops = questions.filter_map(question => if question is :under(top) { top.name } else { none })
  options = FindOptions { under: tops.pop(), explain: false }
  commands.filters(questions.flat_map(question => question.words()), options)
    + tops.map(top => Filter.under(top))
}

fn expect_same_answer(
  edit records: Catalog,
  expected: Model,
  questions: [Question],
  strategy: Strategy,
) {
  filters = typed(questions)
  names = expected.creatures.keys().sorted()
  wanted = names.filter(name => questions.all(question => expected.passes(name, question)))
  if questions.any(question => question is :under(top) and not names.has(top.name)) {
    expect search(edit records, filters, strategy) fails Refusal.unknown(_)
    return
  }

  Answer { found, steps } = search(edit records, filters, strategy)
  expect steps.all(step => step.way is not :descend(cost) or step.reads <= cost)
  expect found.map(each => each.name) == wanted
  for candidate in found {
    for filter in filters {
      :meets(condition) = filter else continue
      trace = candidate.traces[condition.field]
      expect trace.value() == expected.value(candidate.name, condition.field)
      expect trace == expected.trace(candidate.name, condition.field)
    }
  }
}

// The way, the number of reads and the number kept, for each step.
fn plan(edit records: Catalog, filters: [Filter]) -> List<(Way, Int, Int)> {
  search(edit records, filters, :auto).steps.map(step => (step.way, step.reads, step.kept))
}

// The claims on a search would say nothing if no bestiary agreed with the catalog.
fn search_within(all: Bestiary, edit records: Catalog, filters: [Filter], strategy: Strategy) {
  tested claim if succeeds { all.was_indexed() and all.had_texts_looked_up() }

  _ = search(edit records, filters, strategy)
  _ = uncompared_texts(edit records, filters)
}

test "a search finds what resolving each creature finds" (
  history: History,
  questions: [Question; 4],
) {
  store.create("db")
  var expected = Model {}
  for transaction in history.transactions() {
    var reader = after_commit(allowed(edit expected, transaction))
    for from in 0..questions.size {
      for to in from..=questions.size {
        for strategy in Strategy.all {
          expect_same_answer(edit reader, expected, questions[from..to], strategy)
        }
      }
    }
  }
}

test "each creature is found by a bound that it lands right on, and by none that it just misses" (
  history: History,
) {
  var expected = Model {}
  var reader = from_history(edit expected, history)
  for name, _ in expected.creatures {
    :number(value) = expected.value(name, "hp") else continue
    for (bounds, is_found) in [
      (Bounds { low: value, high: value }, true),
      (Bounds { low: value }, true),
      (Bounds { high: value }, true),
      (Bounds { low: value + 1 }, false),
      (Bounds { high: value - 1 }, false),
    ] {
      for strategy in Strategy.all {
        answer =
          search(edit reader, [:meets(Condition { field: "hp", test: :within(bounds) })], strategy)
        expect answer.found.any(each => each.name == name) == is_found
      }
    }
  }
}

test "every line of up to four settings is searched rightly" {
  var expected = Model {}
  var reader = every_line(edit expected, 4)
  for question in [
    Question.at_least(:hp, :small(4)),
    :at_most(:hp, :small(-3)),
    :between(:hp, 0, 2),
    :exactly(:hp, :fraction(3, 2)),
    :says(:hp, :undead),
  ] {
    for strategy in Strategy.all {
      expect_same_answer(edit reader, expected, [question], strategy)
    }
  }
}

test "what the proofs assume of the catalog is true of real searches" (
  history: History,
  questions: [Question; 2],
) {
  var expected = Model {}
  var reader = from_history(edit expected, history)
  all = expected.bestiary(reader.rows())
  expect all.creatures.size == expected.creatures.size
  for strategy in Strategy.all {
    search_within(all, edit reader, typed(questions), strategy) catch Refusal(_) {}
  }
}

// Generated histories don't always reach each part of what's assumed.
test "what the proofs assume of the catalog is true of every line of three settings" {
  var expected = Model {}
  var reader = every_line(edit expected, 3)
  all = expected.bestiary(reader.rows())
  question = Question.at_least(:hp, :any(6))  // Only a scaling gets this high.
  search_within(all, edit reader, typed([question]), each(Strategy.all))
}

test "the planner takes the cheaper way" {
  var records = families()
  expect records.totals
    == Totals { records: 1000, templates: 980, ancestors: 20 * 1225, is_old: false }

  // Only the families that can match are read.
  expect plan(edit records, [at_least("armor", 19)]) == [(:descend(100), 100, 60)]
  expect plan(edit records, [at_least("armor", 104)]) == [(:descend(0), 0, 0)]

  // The selective filter goes first, and its one candidate is checked upward.
  expect plan(edit records, [at_least("armor", 0), at_least("rank", 19)])
    == [(:descend(1), 1, 1), (:upward, 49, 1)]
  expect plan(edit records, [:under("19.0"), at_least("rank", 19)])
    == [(:descend(1), 1, 1), (:upward, 48, 1)]

  // With many deep candidates, a second descent is cheaper than climbing from each.
  expect plan(edit records, [at_least("armor", 19), at_least("rank", 0)])
    == [(:descend(20), 20, 20), (:descend(100), 100, 2)]
}

test "looking for texts reads no record" {
  var records = families()
  expect uncompared_texts(edit records, [at_least("armor", 0)]) == []
  expect records.reads == 0
}

test "a descent skips the families that no scaling can bring into the bounds" {
  var records = from_script(List.filled_by(100, at => """
    add a{at} hp={100 + at}
    add b{at} --parent a{at} hp*=10
    add c{at} --parent b{at} hp+=1
    """))
  expect plan(edit records, [exactly("hp", 1501)]) == [(:descend(3), 3, 1)]
  expect plan(edit records, [exactly("hp", 1505)]) == [(:descend(0), 0, 0)]
  expect plan(edit records, [exactly("hp", 500)]) == [(:descend(0), 0, 0)]
}

test "one scaling doesn't make a descent read all of its ancestors' children" {
  founders: List<Text> = ["add monster hp=10", "add orc --parent monster"]
  others = List.filled_by(200, at => """
    add m{at} --parent monster hp={100 + at}
    add o{at} --parent orc hp+={at % 3}
    """)
  var records = from_script(founders + others + ["add giant --parent orc hp*=9/2"])
  expect plan(edit records, [exactly("hp", 45)]) == [(:descend(3), 3, 1)]
  expect plan(edit records, [exactly("hp", 30)]) == [(:descend(0), 0, 0)]
}

test "a long line of scalings is searched rightly, even if no envelope can hold it" {
  factors = List.filled(30, "1/120") + List.filled(30, "1000")
  lines = List.filled_by(60, at => "add c{at + 1} --parent c{at} hp*={factors[at]}")
  var records = from_script(["add c0 hp=-5", "add other hp=7"].map(line => copy line) + lines)
  for strategy in Strategy.all {
    expect search(edit records, [exactly("hp", -1)], strategy).found.size == 30
    expect search(edit records, [exactly("hp", -1_000_000_000_000_000_000)], strategy).found
        .map(each => each.name)
      == ["c36"]
    expect search(edit records, [at_least("hp", Int.min_value())], strategy).found.size == 38
  }
}
