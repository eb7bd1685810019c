// The records and their indexes. Every write goes through `Catalog.put`, which keeps them in step.
import bytes
import ./bestiary { Bestiary }
import ./blocks { Damaged }
import ./conditions { Condition }
import ./descent { covers }
import ./home
import ./index { ExplicitText, Seed }
import ./keys
import ./old_format
import ./records { Record, Row, Totals }
import ./store { Store }
import ./summary { Summary }

// One transaction on the records.
pub type Catalog {
  store: Store,
  pub readonly totals: Totals,
  pub readonly reads: Int = 0,  // how many times a record has been read
  stale: Set<Text> = Set(),     // the records whose children have changed
}

pub fn open(folder: Path, access: home.Access) -> Catalog { open_in(home.find(folder, access)) }

pub fn open_in(take place: home.Home) -> Catalog {
  var opened = store.open_in(place)
  totals = if opened.get(keys.totals()) is some(saved) {
    bytes.try_decode<Totals>(saved) else fail Damaged { problem: "the totals can't be read" }
  } else {
    Totals { is_old: false }
  }

  Catalog { store: opened, totals }
}

pub fn Catalog.commit(take self) {
  @refresh_summaries()
  @store.put(keys.totals(), bytes.encode(@totals))
  (take @store).commit()
}

pub fn Catalog.find(edit self, name: Str) -> Record? {
  @reads += 1
  decode_record(try @store.get(keys.record(name)))
}

// For a name that came from the catalog itself, as a parent's does.
pub fn Catalog.get(edit self, name: Str) -> Record {
  @find(name) else fail Damaged { problem: "{name} is referred to, but has no record" }
}

// Returns every record, in order of name.
pub fn Catalog.rows(edit self) -> List<Row> {
  prefix = keys.records()
  var rows = List<Row>()
  @store.scan(prefix, prefix, (key, value) => {
    rows.push(Row { name: keys.name_after(key, prefix.size), record: decode_record(value) })
    true
  })

  @reads += rows.size
  rows
}

pub fn Catalog.rows_with_parents_first(edit self) -> List<Row> {
  names = @rows().map(row => row.name)
  @with_ancestors(names).map(name => Row { name, record: @get(name) })
}

// Returns the names of a record's children in order, or the first `most` of them.
pub fn Catalog.children(edit self, parent: Str, most: Int? = none) -> List<Text> {
  @names_after(keys.children(parent), most)
}

// Returns the names of the children that scale the field, or pass it on to an heir that does.
pub fn Catalog.scaling_children(edit self, parent: Str, field: Str) -> List<Text> {
  @names_after(keys.scaling_children(parent, field), none)
}

fn Catalog.names_after(edit self, prefix: [u8], most: Int?) -> List<Text> {
  var names = List<Text>()
  @store.scan(prefix, prefix, (key, _) => {
    names.push(keys.name_after(key, prefix.size))
    most != names.size
  })

  names
}

// Visits each explicit value that may lead to a match, while `visit` returns true.
pub fn Catalog.each_seed(edit self, condition: Condition, visit: fn(Seed) -> Bool) {
  wants_more = index.each_seed(edit @store, condition, visit)
  if wants_more and @totals.is_old { old_format.each_fraction_seed(edit @store, condition, visit) }
}

pub fn Catalog.seeds(edit self, condition: Condition) -> List<Seed> {
  var seeds = List<Seed>()
  @each_seed(condition, seed => {
    seeds.push(seed)
    true
  })

  seeds
}

pub fn Catalog.first_text(edit self, field: Str) -> ExplicitText? {
  if @totals.is_old { return old_format.first_text(edit @store, field) }
  index.first_text(edit @store, field)
}

// Returns a record's line of descent, which ends with the record itself.
pub fn Catalog.lineage(edit self, name: Str) -> List<Row> {
  claim every all: Bestiary {
    if succeeds and all.was_read() {
      result.map(row => row.name) == all.line_to(name)
        and every row in result { all.has(row.name, row.record) }
    }
  }

  claim if succeeds {
    result.last()?.name == name
      and every at, row in result { row.record.parent == result[..at].last()?.name }
  }

  var line = List<Row>(), next: Text? = name
  while next is some(current) {
    invariant line.is_empty() or line[0].name == name
    invariant every at, row in line {
      row.record.parent == if line.get(at + 1) is some(above) { some(above.name) } else { next }
    }

    invariant if line.is_empty() { next == name }
    invariant every all: Bestiary {
      if all.was_read() and not line.is_empty() {
        all.creatures.has(name)
          and all.line_to(name) == all.line_to(next) + line.map(row => row.name).reversed()
          and every row in line { all.has(row.name, row.record) }
      }
    }

    row = Row { name: current, record: @get(current) }
    next = row.record.parent
    line.push(row)
  }

  line.reverse()
  line
}

// Adds or replaces a record, or removes it if `record` is none. The caller has to see to it that
// parents exist and form no loop.
pub fn Catalog.put(edit self, name: Str, record: Record?) {
  if @find(name) is some(before) {
    @totals.count(before, -1)
    for (key, _) in entries_for(name, before) { @store.remove(key) }
    if @totals.is_old { old_format.remove_entries(edit @store, name, before) }
    if before.parent is some(parent) { @stale.add(parent) }
  }

  if record is some(after) {
    @totals.count(after, 1)
    for (key, value) in entries_for(name, after) { @store.put(key, value) }
    if after.parent is some(parent) { @stale.add(parent) }
  } else {
    _ = @stale.swap_remove(name)
  }
}

// Works out a record's summary from its children's.
pub fn Catalog.summarize(edit self, name: Str) -> Summary {
  // The reach allows for the record itself and for every child, as a descent needs it to.
  claim every all: Bestiary {
    if succeeds and all.was_read() and all.was_listed() {
      every _, child in all.creatures {
        if child.record.parent == name { allows_for(result, child.record) }
      }
    }
  }

  claim if succeeds {
    every field: Text { result.reach(field).least <= 0 <= result.reach(field).most }
  }

  var total = Summary {}
  children = @children(name)
  for at, child_name in children {
    invariant every field: Text { total.reach(field).least <= 0 <= total.reach(field).most }
    invariant every all: Bestiary {
      if all.was_read() {
        every done in children[..at] {
          all.creatures.get(done) is some(child) and allows_for(total, child.record)
        }
      }
    }

    child = @get(child_name)
    total.add_child(child.settings, child.summary)
  }

  total
}

spec fn allows_for(parent: Summary, child: Record) -> Bool {
  every field: Text {
    covers(parent.reach(field), child.setting(field), child.summary.reach(field))
  }
}

// Goes from children to parents, so that even a large batch works out each summary only once.
fn Catalog.refresh_summaries(edit self) {
  for name in reverse @with_ancestors(@stale.keys()) {
    if not @stale.has(name) { continue }

    record = @get(name)
    fresh = @summarize(name)
    if fresh != record.summary { @put(name, Record { ..record, summary: fresh }) }
  }
}

// Returns these names and all of their ancestors, each once, with parents before their children.
fn Catalog.with_ancestors(edit self, names: [Text]) -> List<Text> {
  var ordered = List<Text>(), seen = Set<Text>()
  for name in names {
    start = ordered.size
    var next: Text? = name
    while next is some(current) and not seen.has(current) {
      seen.add(current)
      ordered.push(current)
      next = @get(current).parent
    }

    ordered[start..].reverse()
  }

  ordered
}

// Checks that all that's derived from the records agrees with them. That reads every block, and so
// checks every checksum too.
pub fn Catalog.audit(edit self) {
  var totals = Totals { is_old: @totals.is_old }, entry_count = 0
  for row in @rows() {
    if row.record.parent is some(parent) { _ = @get(parent) }

    // This rules out a loop too, in which each record would have more descendants than the next.
    if @summarize(row.name) != row.record.summary {
      fail Damaged { problem: "the summary of {row.name} doesn't match its children" }
    }

    entries = entries_for(row.name, row.record)
    is_indexed = if @totals.is_old {
      old_format.has_entries(edit @store, row, entries)
    } else {
      entries.all(((key, value)) => @store.get(key) == value)
    }

    if not is_indexed {
      fail Damaged { problem: "an index is wrong about {row.name}" }
    }

    entry_count += entries.size
    totals.count(row.record, 1)
  }

  if totals != @totals {
    fail Damaged { problem: "the totals don't match the records" }
  }

  var stored_count = 0
  @store.scan([], [], (key, _) => {
    if key != keys.totals() { stored_count += 1 }
    true
  })

  if stored_count != entry_count {
    fail Damaged { problem: "an index has an entry for no record" }
  }
}

// All that the store holds for one record, as keys and values.
fn entries_for(name: Str, record: Record) -> List<(List<u8>, List<u8>)> {
  var entries: List<(List<u8>, List<u8>)> = [(keys.record(name), bytes.encode(record))]
  if record.parent is some(parent) {
    entries.push((keys.child(parent, name), []))
    for field in scaled_fields(record) {
      entries.push((concat([keys.scaling_children(parent, field), name]), []))
    }
  }

  for field, setting in record.settings {
    if setting is :replace(value) {
      entries.push(index.entry(name, field, value, record.summary))
    }
  }

  entries
}

fn scaled_fields(record: Record) -> List<Text> {
  var found = List<Text>()
  for field, _ in record.settings {
    if record.leads_to_scaling(field) { found.push(field) }
  }

  for field, _ in record.summary.fields {
    if not record.settings.has(field) and record.leads_to_scaling(field) { found.push(field) }
  }

  found
}

fn decode_record(saved: [u8]) -> Record {
  bytes.try_decode<Record>(saved) else fail Damaged { problem: "a record can't be read" }
}
