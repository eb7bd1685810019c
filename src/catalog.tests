import io
import system { FakeDisk }

with Fs, Disk, FileInfo, FileControl = FakeDisk.new()

// Commits a goblin and its boss, lets `spoil` change the store, and returns what an audit finds.
fn problem_after(spoil: fn(edit Catalog) fails Damaged | io.Error) -> Text? {
  store.create("db")
  var writer = open("db", :write)
  writer.put("goblin", Record { settings: Map.of_pairs([("hp", :replace(:number(7)))]) })
  writer.put("boss", Record { parent: "goblin", settings: Map.of_pairs([("hp", :adjust(9))]) })
  writer.commit()

  var records = open("db", :write)
  spoil(edit records)
  records.audit() catch Damaged(damage) { return damage.problem }
  none
}

test "an audit passes a sound catalog" {
  expect problem_after((edit _) => {}) is none
}

test "an audit finds a missing index entry" {
  found = problem_after((edit records) => {
    goblin = records.get("goblin")
    records.store.remove(index.entry("goblin", "hp", :number(7), goblin.summary).0)
  })

  expect found == "an index is wrong about goblin"
}

test "an audit finds a stray index entry" {
  expect problem_after((edit records) => records.store.put(keys.child("imp", "boss"), []))
    == "an index has an entry for no record"
}

test "an audit finds a loop" {
  found = problem_after((edit records) => {
    goblin = records.get("goblin")
    records.put("goblin", Record { ..goblin, parent: "boss" })
  })

  expect found == "the summary of boss doesn't match its children"
}

test "an audit finds a missing parent" {
  expect problem_after((edit records) => records.put("imp", Record { parent: "devil" }))
    == "devil is referred to, but has no record"
}

test "an audit finds a reach that's out of date" {
  found = problem_after((edit records) => {
    records.put("boss", Record { parent: "goblin", settings: Map.of_pairs([("hp", :adjust(10))]) })
  })

  expect found == "the summary of goblin doesn't match its children"
}

test "an audit finds an index entry with the wrong reach" {
  found = problem_after((edit records) => {
    (key, _) = index.entry("goblin", "hp", :number(7), records.get("goblin").summary)
    records.store.put(key, index.entry("goblin", "hp", :number(7), Summary {}).1)
  })

  expect found == "an index is wrong about goblin"
}

test "an audit finds wrong totals" {
  expect problem_after((edit records) => records.totals.templates += 1)
    == "the totals don't match the records"
}
