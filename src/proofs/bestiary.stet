// What follows for a whole bestiary from the rule of inheritance, and from a safe change.
part of bestiary

// A creature isn't found by a field that it or an ancestor cleared, whatever is above that one,
// unless the field was replaced on the way down.
pub proof fn cleared_field_is_not_found(all: Bestiary, top: Text, name: Text, wanted: Condition) {
  require all.is_forest(), all.is_resolved(), all.creatures.has(name)
  require all.creatures.get(top) is some(clearer) and clearer.record.setting(wanted.field) is :clear
  require name == top or all.is_under(name, top)
  require every between, creature in all.creatures {
    if all.is_under(between, top) and (between == name or all.is_under(name, between)) {
      creature.record.setting(wanted.field) is not :replace(_)
    }
  }

  claim all.trace(name, wanted.field).origin is :cleared(_)
  claim not all.passes(name, :meets(wanted))
  decreases all.creatures[name].ancestors.size

  if name != top and all.creatures[name].record.parent is some(parent) {
    cleared_field_is_not_found(all, top, parent, wanted)
  }
}

// A creature's value can only come from a text if some creature sets the field to one.
pub proof fn every_text_is_set(all: Bestiary, name: Text, field: Text) {
  require all.is_forest(), all.is_resolved(), all.creatures.has(name), all.sets_no_text(field)
  claim all.trace(name, field).origin is not :replaced(_, :text(_))
  decreases all.creatures[name].ancestors.size

  if all.creatures[name].record.parent is some(parent) { every_text_is_set(all, parent, field) }
}

// After a safe change every parent exists, and ranks below its children, so there's no loop.
pub proof fn safe_change_leaves_a_forest(all: Bestiary, changed: Text, record: Record?) {
  require all.is_forest(), all.can_take(changed, record)
  claim every name: Text {
    if record_after(all, changed, record, name)?.parent is some(parent) {
      record_after(all, changed, record, parent) is not none
        and rank_after(all, changed, record, parent) < rank_after(all, changed, record, name)
    }
  }
}

spec fn record_after(all: Bestiary, changed: Str, record: Record?, name: Str) -> Record? {
  if name == changed { record } else { all.creatures.get(name)?.record }
}

// The changed creature's family is ranked after its new parent.
spec fn rank_after(all: Bestiary, changed: Str, record: Record?, name: Str) -> Int {
  is_in_family = name == changed or (all.creatures.has(changed) and all.is_under(name, changed))
  has_moved = is_in_family and record is some(new) and not all.keeps_parent(changed, new)
  depth(all, name)
    + if has_moved and record?.parent is some(base) { depth(all, base) + 1 } else { 0 }
}

spec fn depth(all: Bestiary, name: Str) -> Int { all.creatures.get(name)?.ancestors.size else 0 }
