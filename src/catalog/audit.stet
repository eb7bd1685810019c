// What the command `check` does.
part of catalog

// Checks that all that's derived from the records agrees with them. That reads every block, and so
// checks every checksum too.
pub fn Catalog.audit(edit self) {
  var totals = Totals { is_old: @totals.is_old }, entry_count = 0
  for row in @rows() {
    if row.record.parent is some(parent) { _ = @get(parent) }

    // This rules out a loop too, in which each record would have more descendants than the next.
    if @summarize(row.name) != row.record.summary {
      fail Damaged { problem: "the summary of {row.name} doesn't match its children" }
    }

    entries = entries_for(row.name, row.record)
    is_indexed = if @totals.is_old {
      old_format.has_entries(edit @store, row, entries)
    } else {
      entries.all(((key, value)) => @store.get(key) == value)
    }

    if not is_indexed {
      fail Damaged { problem: "an index is wrong about {row.name}" }
    }

    entry_count += entries.size
    totals.count(row.record, 1)
  }

  if totals != @totals {
    fail Damaged { problem: "the totals don't match the records" }
  }

  var stored_count = 0
  @store.scan([], [], (key, _) => {
    if key != keys.totals() { stored_count += 1 }
    true
  })

  if stored_count != entry_count {
    fail Damaged { problem: "an index has an entry for no record" }
  }
}
