// The records and their indexes. Every write goes through `Catalog.put`, which keeps them in step.
import bytes { Bytes }
import ./blocks { Damaged }
import ./fields { Setting }
import ./keys
import ./store { Store }

// `settings` has only what differs from the parent, so it never holds `:inherit`.
pub data Record { parent: Text? = none, settings: Map<Text, Setting> = Map() }

Record is Bytes { is_saved = true }

pub fn Record.setting(self, field: Str) -> Setting { @settings.get(field) else :inherit }

pub fn Record.assign(edit self, field: Str, setting: Setting) {
  // In particular, clearing a field isn't the same as forgetting its setting.
  claim @setting(field) == setting
  claim every other: Text {
    other == field or @setting(other) == (old self).setting(other)
  }

  if setting is :inherit { _ = @settings.swap_remove(field) } else { @settings[field] = setting }
}

pub data Row { name: Text, record: Record }

// One transaction on the records.
pub type Catalog { store: Store }

pub fn open(folder: Path, access: store.Access) -> Catalog {
  Catalog { store: store.open(folder, access) }
}

pub fn Catalog.commit(take self) { (take @store).commit() }

pub fn Catalog.find(edit self, name: Str) -> Record? {
  decode_record(try @store.get(keys.record(name)))
}

// For a name that came from the catalog itself, as a parent's does.
pub fn Catalog.get(edit self, name: Str) -> Record {
  @find(name) else fail Damaged { problem: "{name} is referred to, but has no record" }
}

// Returns every record, in order of name.
pub fn Catalog.rows(edit self) -> List<Row> {
  prefix = keys.records()
  var rows = List<Row>()
  @store.scan(prefix, prefix, (key, value) => {
    rows.push(Row { name: decode_name(key[prefix.size..]), record: decode_record(value) })
    true
  })

  rows
}

// Returns the names of a record's children in order, or the first `most` of them.
pub fn Catalog.children(edit self, parent: Str, most: Int? = none) -> List<Text> {
  prefix = keys.children(parent)
  var names = List<Text>()
  @store.scan(prefix, prefix, (key, _) => {
    names.push(decode_name(key[prefix.size..]))
    most != names.size
  })

  names
}

// Returns a record's line of descent, which ends with the record itself.
pub fn Catalog.lineage(edit self, name: Str) -> List<Row> {
  var line = List<Row>(), next: Text? = name
  while next is some(current) {
    row = Row { name: current, record: @get(current) }
    next = row.record.parent
    line.push(row)
  }

  line.reverse()
  line
}

// Adds or replaces a record, or removes it if `record` is none. The caller has to see to it that
// parents exist and form no loop.
pub fn Catalog.put(edit self, name: Str, record: Record?) {
  if @find(name) is some(before) {
    for (key, _) in entries_for(name, before) { @store.remove(key) }
  }

  if record is some(after) {
    for (key, value) in entries_for(name, after) { @store.put(key, value) }
  }
}

// All that the store holds for one record, as keys and values.
fn entries_for(name: Str, record: Record) -> List<(List<u8>, List<u8>)> {
  var entries: List<(List<u8>, List<u8>)> = [(keys.record(name), bytes.encode(record))]
  if record.parent is some(parent) { entries.push((keys.child(parent, name), [])) }
  entries
}

fn decode_record(saved: [u8]) -> Record {
  bytes.try_decode<Record>(saved) else fail Damaged { problem: "a record can't be read" }
}

fn decode_name(saved: [u8]) -> Text {
  saved.utf8() else fail Damaged { problem: "a name can't be read" }
}
