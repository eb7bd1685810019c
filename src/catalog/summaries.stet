// Bringing the summaries up to date, when a transaction commits.
part of catalog

// Works out a record's summary from its children's.
pub fn Catalog.summarize(edit self, name: Str) -> Summary {
  // The reach allows for the record itself and for every child, as a descent needs it to.
  claim every all: Bestiary {
    if succeeds and all.was_read() and all.was_listed() {
      every _, child in all.creatures {
        if child.record.parent == name { allows_for(result, child.record) }
      }
    }
  }

  claim if succeeds {
    every field: Text { result.reach(field).least <= 0 <= result.reach(field).most }
  }

  var total = Summary {}
  children = @children(name)
  for at, child_name in children {
    invariant every field: Text { total.reach(field).least <= 0 <= total.reach(field).most }
    invariant every all: Bestiary {
      if all.was_read() {
        every done in children[..at] {
          all.creatures.get(done) is some(child) and allows_for(total, child.record)
        }
      }
    }

    child = @get(child_name)
    total.add_child(child.settings, child.summary)
  }

  total
}

spec fn allows_for(parent: Summary, child: Record) -> Bool {
  every field: Text {
    covers(parent.reach(field), child.setting(field), child.summary.reach(field))
  }
}

// Goes from children to parents, so that even a large batch works out each summary only once.
fn Catalog.refresh_summaries(edit self) {
  for name in reverse @with_ancestors(@stale.keys()) {
    if not @stale.has(name) { continue }

    record = @get(name)
    fresh = @summarize(name)
    if fresh != record.summary { @put(name, Record { ..record, summary: fresh }) }
  }
}
