import cursor
import system { FakeDisk }
import ./catalog { Catalog }
import ./commands { FindOptions }
import ./model { History, Model, Question, spelled }
import ./planner { Strategy }
import ./changes
import ./exports
import ./records { Totals }
import ./report
import ./syntax
import ./blocks

with Fs, Disk, FileInfo, FileControl = FakeDisk.new()

// The old build had no fractions, so it could only have had one as a text.
fn as_it_was(setting: Setting) -> SettingV1? {
  match setting {
    :replace(:number(number)) if number % 120 == 0 => :replace(:number(Int(number / 120)))
    :replace(:number(number)) => :replace(:text(spelled(number)))
    :replace(:text(text)) => :replace(:text(text))
    :adjust(amount) if amount % 120 == 0 => :adjust(Int(amount / 120))
    :clear => :clear
    else => none
  }
}

fn old_index_key(name: Str, field: Str, value: ValueV1, reach: ReachV1) -> List<u8> {
  var key: List<u8> = if value is :number(_) { ['n'] } else { ['t'] }
  cursor.put_length_prefixed(edit key, field)
  match value {
    :text(text) => cursor.put_length_prefixed(edit key, text)
    :number(number) => {
      var band: u8 = 0
      while max(reach.most, -reach.least) >= i128(1) << band { band += 1 }
      key.push(band)
      key.put_be64(u64.wrap(number) ^ (1 << 63))
    }
  }

  concat([key, name])
}

// Saves these records as the old build did.
fn save_as_before(folder: Path, rows: [Row], totals: Totals) {
  store.create(folder)
  var saved = store.open(folder, :write)
  saved.put(keys.totals(), bytes.encode(Totals { ..totals, is_old: true }))
  for row in rows {
    var record = RecordV1 { parent: row.record.parent }
    record.summary.descendants = row.record.summary.descendants
    for field, own in row.record.summary.fields {
      reach = ReachV1 { least: own.reach.least / 120, most: own.reach.most / 120 }
      record.summary.fields[field] = FieldSummaryV1 { reach, hidden: own.hidden }
    }

    for field, setting in row.record.settings {
      record.settings[field] = as_it_was(setting) else panic("the old build had this setting")
      :replace(value) = record.settings[field] else continue
      reach = record.summary.fields.get(field)?.reach else ReachV1 {}
      outlook = OutlookV1 { reach, reads_below: row.record.summary.reads_below(field) }
      saved.put(old_index_key(row.name, field, value, reach), bytes.encode(outlook))
    }

    if record.parent is some(parent) { saved.put(keys.child(parent, row.name), []) }
    saved.put(keys.record(row.name), bytes.encode(record))
  }

  saved.commit()
}

// Makes the same bestiary twice: in "new" as it's saved now, and in "old" as it was before.
fn make_both(batch: [changes.Change]) {
  store.create("new")
  var writer = catalog.open("new", :write)
  for change in batch { changes.apply(edit writer, change) }
  writer.commit()

  var reader = catalog.open("new", :read)
  save_as_before("old", reader.rows(), reader.totals)
}

// All that a user can see of the bestiary, by these searches and an export.
fn seen(folder: Path, searches: [List<Text>]) -> List<Text> {
  var records = catalog.open(folder, :read)
  records.audit()
  var printed = [exports.write(records.rows_with_parents_first())].map(text => text)
  for words in searches {
    filters = commands.filters(words, FindOptions { under: none, explain: false })
    printed += planner.uncompared_texts(edit records, filters).map(text => report.warning(text))
    for strategy in Strategy.all {
      answer = planner.search(edit records, filters, strategy)
      printed.push(report.plan(answer.steps) + report.matches(answer.found))
    }
  }

  printed
}

test "an old bestiary acts as a new one with the same creatures, before and after any changes" (
  history: History,
  questions: [Question; 3],
) {
  var transactions = history.transactions(), founding = transactions.remove(0), expected = Model {}
  for edit change in founding {
    if edit change is :add(_, _, assignments) {
      assignments.retain(each => as_it_was(each.setting) is not none)
    }

    expect expected.apply(change)
  }

  make_both(founding)
  searches = questions.map(question => question.words()) + [["hp>=-1/120"], ["hp<0", "hp_max<=4"]]
  expect seen("old", searches) == seen("new", searches)
  for transaction in transactions {
    var old_writer = catalog.open("old", :write), new_writer = catalog.open("new", :write)
    for change in transaction {
      if not expected.apply(change) { continue }

      changes.apply(edit old_writer, change)
      changes.apply(edit new_writer, change)
    }

    old_writer.commit()
    new_writer.commit()
    expect seen("old", searches) == seen("new", searches)
  }
}

test "each old fraction is found among texts that begin as it does" {
  words: List<Text> = [
    "1/2", "1/3", "1/7", "1/8", "1/a", "1/ b", "1/é", "1 a", "1d6", "2/4", "3/2", "a/2", "-1/2",
    "-1/x", "-a/2", "1/10", "1/11", "1/12", "1/2x", "1/20", "11/2", "80/320", "83/120", "é",
  ]
  var batch = List<changes.Change>()
  for at, word in words + words {
    batch.push(:add("c{at}", none, [syntax.parse_assignment("cr={word}")]))
  }

  make_both(batch)
  searches: List<List<Text>> = [["cr<99"]] + words.map(word => ["cr={word}"].map(text => text))
  expect seen("old", searches) == seen("new", searches)
  expect seen("old", searches)[2].contains("kept 20\n")
}

test "an audit finds an old fraction's entry that's missing or wrong" {
  make_both([:add("imp", none, [syntax.parse_assignment("cr=1/2")])])
  var saved = store.open("old", :write)
  key = old_index_key("imp", "cr", :text("1/2"), ReachV1 {})
  if each(true, false) {
    saved.remove(key)
  } else {
    saved.put(key, bytes.encode(OutlookV1 { reach: ReachV1 { most: 1 }, reads_below: 0 }))
  }

  saved.commit()
  expect seen("old", []) fails blocks.Damaged { problem: "an index is wrong about imp" }
}
