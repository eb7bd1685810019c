import system { FakeDisk }
import ./model { Creature, Field, History, Model, Name }
import ./store

with Fs, Disk, FileInfo, FileControl = FakeDisk.new()

fn expect_same(edit records: Catalog, expected: Model) {
  records.audit()
  names = expected.creatures.keys().sorted()
  expect records.rows().map(row => row.name) == names
  for name, creature in expected.creatures {
    record = records.get(name)
    expect Creature { parent: record.parent, settings: record.settings } == creature
    expect records.children(name) == expected.children(name)
    expect record.summary.descendants == expected.descendants(name).size
    for field in Field.all {
      reach = record.summary.reach(field.name)
      offsets = expected.offsets(name, field.name)
      expect offsets.min() == reach.least and offsets.max() == reach.most
    }
  }
}

// The claims on `apply` would say nothing if no bestiary agreed with the catalog.
fn apply_within(all: Bestiary, edit records: Catalog, change: Change) {
  tested claim all.was_looked_up()

  apply(edit records, change)
}

test "what the proofs assume of the catalog is true of real changes" (history: History) {
  store.create("db")
  var expected = Model {}, writer = catalog.open("db", :write)
  for change in history.transactions().flat_map(transaction => transaction) {
    all = expected.bestiary(writer.rows())
    expect all.creatures.size == expected.creatures.size
    apply_within(all, edit writer, change) catch Refusal(_) {}
    _ = expected.apply(change)
  }
}

// Nor would `keeping.no_value_is_lost`, if no two bestiaries were a move apart.
fn expect_a_move(before: Bestiary, after: Bestiary, name: Str) {
  tested claim keeping.is_move(before, after, name)
}

test "what the proof of kept values assumes is true of real moves" (
  history: History,
  moved: Name,
  parent: Name?,
) {
  store.create("db")
  var expected = Model {}, writer = catalog.open("db", :write)
  for change in history.transactions()[0] {
    expect expected.apply(change)
    apply(edit writer, change)
  }

  before = expected.bestiary(writer.rows())
  move = Change.reparent(moved.name, parent?.name, true)
  if expected.apply(move) {
    apply(edit writer, move)
    expect_a_move(before, expected.bestiary(writer.rows()), moved.name)
  }
}

test "changes are made and refused as in the model" (history: History) {
  store.create("db")
  var expected = Model {}
  for transaction in history.transactions() {
    var writer = catalog.open("db", :write)
    for change in transaction {
      var is_made = true
      apply(edit writer, change) catch Refusal(_) { is_made = false }
      expect is_made == expected.apply(change)
    }

    writer.commit()
    var reader = catalog.open("db", :read)
    expect_same(edit reader, expected)
  }
}

test "each refusal says why" {
  keeps = each(false, true)
  store.create("db")
  var records = catalog.open("db", :write)
  apply(edit records, :add("a", none, []))
  apply(edit records, :add("b", "a", []))
  apply(edit records, :add("c", "b", []))
  expect apply(edit records, :reparent("a", "a", keeps)) fails Refusal.would_loop("a", "a")
  expect apply(edit records, :reparent("a", "c", keeps)) fails Refusal.would_loop("a", "c")
  expect apply(edit records, :reparent("a", "x", keeps)) fails Refusal.unknown("x")
  expect apply(edit records, :add("x", "x", [])) fails Refusal.unknown("x")
  expect apply(edit records, :add("b", none, [])) fails Refusal.name_taken("b")
  expect apply(edit records, :remove("a")) fails Refusal.has_child("a", "b")
}
