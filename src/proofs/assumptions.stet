// What the proofs about searches and changes suppose.
//
// A proof can't see into the store. So each of those claims holds for every Bestiary that agrees
// with what the catalog has answered during the call, in one of these five senses. That the real
// catalog does agree with one is only tested, in planner.tests and changes.tests.
part of bestiary

// 1. Every parent exists and there's no loop, each value follows the rule of inheritance, and each
// record that was read is the bestiary's. Checking upward and a line of descent need only this.
pub spec fn Bestiary.was_read(self) -> Bool {
  @is_forest()
    and @is_resolved()
    and every Catalog.get(_, name) returned record { @has(name, record) }
}

// 2. Each whole list of a record's children has them all, and no others. Working out a summary
// needs this and the first.
pub spec fn Bestiary.was_listed(self) -> Bool {
  every Catalog.children(_, parent, most) returned children {
    most is not none or @has_children(parent, children)
  }
}

// 3. The summaries are up to date, and no lookup in an index is wrong or leaves anything out. A
// search needs this, which includes the first two.
pub spec fn Bestiary.was_indexed(self) -> Bool {
  @was_read()
    and @is_summarized()
    and (every Catalog.rows(_) returned rows { @has_rows(rows) })
    and (every Catalog.seeds(_, wanted) returned seeds { @has_seeds(wanted, seeds) })
    and (every Catalog.scaling_children(_, parent, field) returned children {
      @has_scaling_children(parent, field, children)
    })
    and @was_listed()
}

// 4. The catalog was right about which names exist, and which have children. A change needs this.
pub spec fn Bestiary.was_looked_up(self) -> Bool {
  @was_read()
    and (every Catalog.find(_, name) returned found {
      if found is some(record) { @has(name, record) } else { not @creatures.has(name) }
    })
    and every Catalog.children(_, parent, _) returned children {
      children.is_empty() == @is_childless(parent)
    }
}

// 5. The catalog was right about which fields have texts. A search's warnings need this.
pub spec fn Bestiary.had_texts_looked_up(self) -> Bool {
  @was_read()
    and every Catalog.first_text(_, field) returned first {
      if first is some(found) {
        found.field == field and @has_text(found)
      } else {
        @sets_no_text(field)
      }
    }
}

// That's the whole list. The rest are the terms that the second and third use.

// Whether each summary allows for the creature itself and for each of its children.
pub spec fn Bestiary.is_summarized(self) -> Bool {
  every field: Text {
    every _, creature in @creatures {
      reach = creature.record.summary.reach(field)
      reach.least <= 0 <= reach.most
        and if creature.record.parent is some(parent) {
          @creatures.get(parent) is some(above)
            and above.record.summary.descendants != 0
            and covers(above.record.summary.reach(field), creature.record.setting(field), reach)
        }
    }
  }
}

pub spec fn Bestiary.has_rows(self, rows: [Row]) -> Bool {
  (every row in rows { @has(row.name, row.record) }) and every name, _ in @creatures {
    any row in rows { row.name == name }
  }
}

pub spec fn Bestiary.has_children(self, parent: Str, children: [Text]) -> Bool {
  every name: Text { children.has(name) == @is_child(name, parent) }
}

pub spec fn Bestiary.has_scaling_children(self, parent: Str, field: Str, children: [Text]) -> Bool {
  (every name in children { @is_child(name, parent) }) and every name, creature in @creatures {
    if creature.record.parent == parent and creature.record.leads_to_scaling(field) {
      children.has(name)
    }
  }
}

// Whether the seeds are true, and include each promising creature that sets the field itself.
pub spec fn Bestiary.has_seeds(self, wanted: Condition, seeds: [Seed]) -> Bool {
  (every seed in seeds {
    seed.probe.wanted == wanted.test and seed.probe.trace == @trace(seed.name, wanted.field)
  })
    and every name, creature in @creatures {
      if creature.record.setting(wanted.field) is :replace(_) and @is_promising(name, wanted) {
        any seed in seeds { seed.name == name }
      }
    }
}
