import system { FakeDisk }
import ./changes { Refusal }
import ./model { History, Model, Question }
import ./store

with Fs, Disk, FileInfo, FileControl = FakeDisk.new()

fn expect_same_answer(
  edit records: Catalog,
  expected: Model,
  questions: [Question],
  strategy: Strategy,
) {
  filters = questions.map(question => question.filter())
  names = expected.creatures.keys().sorted()
  wanted = names.filter(name => questions.all(question => expected.passes(name, question)))
  found = search(edit records, filters, strategy)
  expect found.map(each => each.name) == wanted
  for candidate in found {
    for filter in filters {
      :meets(condition) = filter else continue
      trace = candidate.traces[condition.field]
      expect trace.value() == expected.value(candidate.name, condition.field)
      expect trace == expected.trace(candidate.name, condition.field)
    }
  }
}

test "a search finds what resolving each creature finds" (
  history: History,
  questions: [Question; 4],
) {
  store.create("db")
  var expected = Model {}
  for transaction in history.transactions() {
    var writer = catalog.open("db", :write)
    for change in transaction {
      if expected.apply(change) { changes.apply(edit writer, change) }
    }

    writer.commit()
    var reader = catalog.open("db", :read)
    for from in 0..questions.size {
      for to in from..=questions.size {
        for strategy in Strategy.all {
          expect_same_answer(edit reader, expected, questions[from..to], strategy)
        }
      }
    }
  }
}
