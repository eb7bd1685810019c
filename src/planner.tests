import system { FakeDisk }
import ./changes { Assignment, Refusal }
import ./commands { FindOptions }
import ./conditions { Bounds, Condition }
import ./fields { Setting }
import ./model { Creature, History, Model, Question }
import ./numbers { whole }
import ./store

with Fs, Disk, FileInfo, FileControl = FakeDisk.new()

// Reads the questions as the command does. It takes only one --under, so any others are added.
fn typed(questions: [Question]) -> List<Filter> {
  var tops = questions.filter_map(question => if question is :under(top) { top.name } else { none })
  options = FindOptions { under: tops.pop(), explain: false }
  commands.filters(questions.flat_map(question => question.words()), options)
    + tops.map(top => Filter.under(top))
}

fn expect_same_answer(
  edit records: Catalog,
  expected: Model,
  questions: [Question],
  strategy: Strategy,
) {
  filters = typed(questions)
  names = expected.creatures.keys().sorted()
  wanted = names.filter(name => questions.all(question => expected.passes(name, question)))
  if questions.any(question => question is :under(top) and not names.has(top.name)) {
    expect search(edit records, filters, strategy) fails Refusal.unknown(_)
    return
  }

  Answer { found, steps } = search(edit records, filters, strategy)
  expect steps.all(step => step.way is not :descend(cost) or step.reads <= cost)
  expect found.map(each => each.name) == wanted
  for candidate in found {
    for filter in filters {
      :meets(condition) = filter else continue
      trace = candidate.traces[condition.field]
      expect trace.value() == expected.value(candidate.name, condition.field)
      expect trace == expected.trace(candidate.name, condition.field)
    }
  }
}

test "a search finds what resolving each creature finds" (
  history: History,
  questions: [Question; 4],
) {
  store.create("db")
  var expected = Model {}
  for transaction in history.transactions() {
    var writer = catalog.open("db", :write)
    for change in transaction {
      if expected.apply(change) { changes.apply(edit writer, change) }
    }

    writer.commit()
    var reader = catalog.open("db", :read)
    for from in 0..questions.size {
      for to in from..=questions.size {
        for strategy in Strategy.all {
          expect_same_answer(edit reader, expected, questions[from..to], strategy)
        }
      }
    }
  }
}

test "each creature is found by a bound that it lands right on, and by none that it just misses" (
  history: History,
) {
  store.create("db")
  var expected = Model {}, writer = catalog.open("db", :write)
  for change in history.transactions().flat_map(transaction => transaction) {
    if expected.apply(change) { changes.apply(edit writer, change) }
  }

  writer.commit()
  var reader = catalog.open("db", :read)
  for name, _ in expected.creatures {
    :number(value) = expected.value(name, "hp") else continue
    for (bounds, is_found) in [
      (Bounds { low: value, high: value }, true),
      (Bounds { low: value }, true),
      (Bounds { high: value }, true),
      (Bounds { low: value + 1 }, false),
      (Bounds { high: value - 1 }, false),
    ] {
      for strategy in Strategy.all {
        answer =
          search(edit reader, [:meets(Condition { field: "hp", test: :within(bounds) })], strategy)
        expect answer.found.any(each => each.name == name) == is_found
      }
    }
  }
}

// Adds a child with each kind of setting, and does the same below each of those.
fn add_every_line(edit writer: Catalog, edit expected: Model, parent: Text?, depth: Int) {
  if depth == 0 { return }

  kinds: List<Setting> = [
    :inherit,
    :clear,
    :replace(:number(whole(1))),
    :replace(:text("undead")),
    :adjust(whole(2)),
    :adjust(whole(-3)),
    :adjust(whole(1) / 2),
    :scale(2 * numbers.one),
    :scale(3 * numbers.one / 2),
  ]
  for at, setting in kinds {
    name = "{at}{parent else ""}"  // Children often sort before their parents.
    changes.apply(edit writer, :add(name, parent, [Assignment { field: "hp", setting }]))
    expected.creatures[name] = Creature { parent, settings: Map.of_pairs([("hp", setting)]) }
    add_every_line(edit writer, edit expected, name, depth - 1)
  }
}

test "every line of up to four settings is searched rightly" {
  store.create("db")
  var writer = catalog.open("db", :write), expected = Model {}
  add_every_line(edit writer, edit expected, none, 4)
  writer.commit()

  var reader = catalog.open("db", :read)
  for question in [
    Question.at_least(:hp, :small(4)),
    :at_most(:hp, :small(-3)),
    :between(:hp, 0, 2),
    :exactly(:hp, :fraction(3, 2)),
    :says(:hp, :undead),
  ] {
    for strategy in Strategy.all {
      expect_same_answer(edit reader, expected, [question], strategy)
    }
  }
}

// The claims on a search would say nothing if no bestiary agreed with the catalog.
fn search_within(all: Bestiary, edit records: Catalog, filters: [Filter], strategy: Strategy) {
  tested claim if succeeds { all.was_indexed() and all.had_texts_looked_up() }

  _ = search(edit records, filters, strategy)
  _ = uncompared_texts(edit records, filters)
}

test "what the proofs assume of the catalog is true of real searches" (
  history: History,
  questions: [Question; 2],
) {
  store.create("db")
  var expected = Model {}, writer = catalog.open("db", :write)
  for change in history.transactions().flat_map(transaction => transaction) {
    if expected.apply(change) { changes.apply(edit writer, change) }
  }

  writer.commit()
  var reader = catalog.open("db", :read)
  all = expected.bestiary(reader.rows())
  expect all.creatures.size == expected.creatures.size
  for strategy in Strategy.all {
    search_within(all, edit reader, typed(questions), strategy) catch Refusal(_) {}
  }
}

// 20 families, each a line of 50 creatures. Family 7 begins with armor 7, and so on. In family 3,
// the 41st creature adds 100. Only the last creature of each family has a rank, which is its
// family's number.
fn families() -> Catalog {
  store.create("db")
  var writer = catalog.open("db", :write)
  for family in 0..20 {
    for depth in 0..50 {
      var assignments = List<Assignment>()
      own: Setting = :replace(:number(whole(family)))
      if depth == 0 {
        assignments.push(Assignment { field: "armor", setting: own })
      }

      if (family, depth) == (3, 40) {
        assignments.push(Assignment { field: "armor", setting: :adjust(whole(100)) })
      }

      if depth == 49 { assignments.push(Assignment { field: "rank", setting: own }) }
      parent: Text? = if depth == 0 { none } else { "{family}.{depth - 1}" }
      changes.apply(edit writer, :add("{family}.{depth}", parent, assignments))
    }
  }

  writer.commit()
  catalog.open("db", :read)
}

fn at_least(field: Str, low: Int) -> Filter {
  :meets(Condition { field, test: :within(Bounds { low: whole(low) }) })
}

// The way, the number of reads and the number kept, for each step.
fn plan(edit records: Catalog, filters: [Filter]) -> List<(Way, Int, Int)> {
  search(edit records, filters, :auto).steps.map(step => (step.way, step.reads, step.kept))
}

test "the planner takes the cheaper way" {
  var records = families()
  expect records.totals == Totals { records: 1000, templates: 980, ancestors: 20 * 1225 }

  // Only the families that can match are read.
  expect plan(edit records, [at_least("armor", 19)]) == [(:descend(100), 100, 60)]
  expect plan(edit records, [at_least("armor", 104)]) == [(:descend(0), 0, 0)]

  // The selective filter goes first, and its one candidate is checked upward.
  expect plan(edit records, [at_least("armor", 0), at_least("rank", 19)])
    == [(:descend(1), 1, 1), (:upward, 49, 1)]
  expect plan(edit records, [:under("19.0"), at_least("rank", 19)])
    == [(:descend(1), 1, 1), (:upward, 48, 1)]

  // With many deep candidates, a second descent is cheaper than climbing from each.
  expect plan(edit records, [at_least("armor", 19), at_least("rank", 0)])
    == [(:descend(20), 20, 20), (:descend(100), 100, 2)]
}

test "looking for texts reads no record" {
  var records = families()
  expect uncompared_texts(edit records, [at_least("armor", 0)]) == []
  expect records.reads == 0
}
