// Why a descent misses nothing. It visits each promising record that sets the field, and each
// promising heir of a record that it has visited. An heir is only promising if its parent is, so
// that's all of them.
part of downward

spec fn is_true(all: Bestiary, wanted: Condition, visit: Visit) -> Bool {
  all.has(visit.name, visit.record)
    and visit.probe.wanted == wanted.test
    and visit.probe.trace == all.trace(visit.name, wanted.field)
}

spec fn are_true(all: Bestiary, wanted: Condition, visits: [Visit]) -> Bool {
  every visit in visits { is_true(all, wanted, visit) }
}

spec fn has_visit(visits: [Visit], name: Str) -> Bool {
  any visit in visits { visit.name == name }
}

spec fn is_promising_heir(all: Bestiary, name: Str, wanted: Condition) -> Bool {
  all.is_promising(name, wanted)
    and all.creatures.get(name) is some(creature)
    and creature.record.setting(wanted.field) is not :replace(_)
}

spec fn misses_nothing(
  all: Bestiary,
  wanted: Condition,
  visited: [Text],
  to_visit: [Visit],
) -> Bool {
  every name, creature in all.creatures {
    is_due = creature.record.setting(wanted.field) is :replace(_)
      or (creature.record.parent is some(parent) and visited.has(parent))
    if is_due and all.is_promising(name, wanted) { visited.has(name) or has_visit(to_visit, name) }
  }
}

proof fn all_were_visited(all: Bestiary, wanted: Condition, visited: [Text]) {
  require all.is_forest(), all.is_resolved(), all.is_summarized()
  require misses_nothing(all, wanted, visited, [])
  claim every name, _ in all.creatures {
    if all.is_promising(name, wanted) { visited.has(name) }
  } by {
    was_visited(all, wanted, visited, name)
  }
}

proof fn was_visited(all: Bestiary, wanted: Condition, visited: [Text], name: Text) {
  require all.is_forest(), all.is_resolved(), all.is_summarized()
  require misses_nothing(all, wanted, visited, []), all.creatures.has(name)
  claim if all.is_promising(name, wanted) { visited.has(name) }
  decreases all.creatures[name].ancestors.size

  if all.creatures[name].record.parent is some(parent) {
    was_visited(all, wanted, visited, parent)
    (field, record) = (wanted.field, all.creatures[name].record)
    descent.hope_is_inherited(
      all.trace(parent, field),
      all.creatures[parent].record.summary.reach(field),
      name,
      record.setting(field),
      all.trace(name, field),
      record.summary.reach(field),
      wanted.test,
    )
  }
}

// Whether each child of `top`, or of a record that has been found, is found or waiting.
spec fn has_every_child(all: Bestiary, top: Str, found: [Text], to_visit: [Text]) -> Bool {
  every name, creature in all.creatures {
    if creature.record.parent is some(parent) and (parent == top or found.has(parent)) {
      found.has(name) or to_visit.has(name)
    }
  }
}

proof fn all_were_found(all: Bestiary, top: Str, found: [Text]) {
  require all.is_forest(), has_every_child(all, top, found, [])
  claim every name, _ in all.creatures {
    if all.is_under(name, top) { found.has(name) }
  } by {
    was_found(all, top, found, name)
  }
}

proof fn was_found(all: Bestiary, top: Str, found: [Text], name: Text) {
  require all.is_forest(), has_every_child(all, top, found, []), all.creatures.has(name)
  claim if all.is_under(name, top) { found.has(name) }
  decreases all.creatures[name].ancestors.size

  if all.creatures[name].record.parent is some(parent) { was_found(all, top, found, parent) }
}
