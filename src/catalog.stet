// A transaction on the records and their indexes. Every write goes through `Catalog.put`, which
// keeps them in step.
part catalog/audit, catalog/lookups, catalog/summaries

import bytes
import ./bestiary { Bestiary }
import ./blocks { Damaged }
import ./conditions { Condition }
import ./descent { covers }
import ./home
import ./index { ExplicitText, Seed }
import ./keys
import ./old_format
import ./records { Record, Row, Totals }
import ./store { Store }
import ./summary { Summary }

pub type Catalog {
  store: Store,
  pub readonly totals: Totals,
  pub readonly reads: Int = 0,  // how many times a record has been read
  stale: Set<Text> = Set(),     // the records whose children have changed
}

pub fn open(folder: Path, access: home.Access) -> Catalog { open_in(home.find(folder, access)) }

pub fn open_in(take place: home.Home) -> Catalog {
  var opened = store.open_in(place)
  totals = if opened.get(keys.totals()) is some(saved) {
    bytes.try_decode<Totals>(saved) else fail Damaged { problem: "the totals can't be read" }
  } else {
    Totals { is_old: false }
  }

  Catalog { store: opened, totals }
}

pub fn Catalog.commit(take self) {
  @refresh_summaries()
  @store.put(keys.totals(), bytes.encode(@totals))
  (take @store).commit()
}

// Adds or replaces a record, or removes it if `record` is none. The caller has to see to it that
// parents exist and form no loop.
pub fn Catalog.put(edit self, name: Str, record: Record?) {
  if @find(name) is some(before) {
    @totals.count(before, -1)
    for (key, _) in entries_for(name, before) { @store.remove(key) }
    if @totals.is_old { old_format.remove_entries(edit @store, name, before) }
    if before.parent is some(parent) { @stale.add(parent) }
  }

  if record is some(after) {
    @totals.count(after, 1)
    for (key, value) in entries_for(name, after) { @store.put(key, value) }
    if after.parent is some(parent) { @stale.add(parent) }
  } else {
    _ = @stale.swap_remove(name)
  }
}

// All that the store holds for one record, as keys and values.
fn entries_for(name: Str, record: Record) -> List<(List<u8>, List<u8>)> {
  var entries: List<(List<u8>, List<u8>)> = [(keys.record(name), bytes.encode(record))]
  if record.parent is some(parent) {
    entries.push((keys.child(parent, name), []))
    for field in scaled_fields(record) {
      entries.push((concat([keys.scaling_children(parent, field), name]), []))
    }
  }

  for field, setting in record.settings {
    if setting is :replace(value) {
      entries.push(index.entry(name, field, value, record.summary))
    }
  }

  entries
}

fn scaled_fields(record: Record) -> List<Text> {
  var found = List<Text>()
  for field, _ in record.settings {
    if record.leads_to_scaling(field) { found.push(field) }
  }

  for field, _ in record.summary.fields {
    if not record.settings.has(field) and record.leads_to_scaling(field) { found.push(field) }
  }

  found
}
