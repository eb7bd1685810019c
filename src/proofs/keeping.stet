// Why keeping the moved creature's values keeps those of all its descendants too.
part of keeping

// Whether the two differ only in the record of `moved`, which was given a parent outside its own
// family, with its values kept.
pub spec fn is_move(before: Bestiary, after: Bestiary, moved: Text) -> Bool {
  before.is_forest()
    and before.is_resolved()
    and after.is_resolved()
    and after.creatures.get(moved) is some(now)
    and before.can_base(moved, now.record.parent)
    and before.keeps_values(moved, now.record)
    and every name, creature in before.creatures {
      name == moved
        or (after.creatures.get(name) is some(same)
          and same.record.parent == creature.record.parent
          and same.record.settings == creature.record.settings)
    }
}

// After such a move, every creature has each value that it had.
pub proof fn no_value_is_lost(
  before: Bestiary,
  after: Bestiary,
  moved: Text,
  name: Text,
  field: Text,
) {
  require is_move(before, after, moved), before.creatures.has(name)
  claim if before.trace(name, field).has_value() {
    after.trace(name, field).has_same_value(before.trace(name, field))
  }

  decreases before.creatures[name].ancestors.size

  record = after.creatures[name].record
  if record.parent is some(parent) {
    if name == moved {
      outsiders_are_untouched(before, after, moved, parent, field)
    } else {
      no_value_is_lost(before, after, moved, parent, field)
    }
  }

  // Its setting gives the old value under the parent that it has now, so that's the value it has.
  (had, has) = (before.trace(name, field), after.trace(name, field))
  (above, setting) = (after.trace(record.parent, field), record.setting(field))
  prove fields.passes_on(above, name, setting, has)
  if had.has_value() {
    if name != moved {
      prove fields.passes_on(before.trace(record.parent, field), name, setting, had)
    }

    prove gives(above, setting, had)
  }
}

// A field that was empty because it was cleared is still empty, for every creature.
pub proof fn no_clearing_is_undone(
  before: Bestiary,
  after: Bestiary,
  moved: Text,
  name: Text,
  field: Text,
) {
  require is_move(before, after, moved), before.creatures.has(name)
  claim if before.trace(name, field).origin is :cleared(_) {
    not after.trace(name, field).has_value()
  }

  decreases before.creatures[name].ancestors.size

  if after.creatures[name].record.parent is some(parent) {
    if name == moved {
      outsiders_are_untouched(before, after, moved, parent, field)
    } else {
      no_clearing_is_undone(before, after, moved, parent, field)
    }
  }
}

proof fn outsiders_are_untouched(
  before: Bestiary,
  after: Bestiary,
  moved: Text,
  name: Text,
  field: Text,
) {
  require is_move(before, after, moved), before.creatures.has(name)
  require name != moved, not before.is_under(name, moved)
  claim after.trace(name, field) == before.trace(name, field)
  decreases before.creatures[name].ancestors.size

  if before.creatures[name].record.parent is some(parent) {
    outsiders_are_untouched(before, after, moved, parent, field)
  }
}
