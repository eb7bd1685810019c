// The changes that a user can make, and the reasons for refusing one.
import ./bestiary { Bestiary }
import ./catalog { Catalog }
import ./fields { Setting, Value }
import ./keeping
import ./numbers { Number }
import ./records { Record, Row }

pub data Assignment { field: Text, setting: Setting }

pub type Change =
  | add(name: Text, parent: Text?, assignments: List<Assignment>)
  | assign(name: Text, assignments: List<Assignment>)
  | reparent(name: Text, parent: Text?, keeps_values: Bool)
  | remove(name: Text)

pub type Refusal =
  | unknown(name: Text)
  | name_taken(name: Text)
  | would_loop(name: Text, parent: Text)
  | has_child(name: Text, child: Text)
  | would_lose(name: Text, field: Text, value: Value?)  // `value` is none for a clearing
  | cannot_keep(name: Text, field: Text, number: Number)

pub fn apply(edit catalog: Catalog, change: Change) {
  // No change forms a loop, or leaves a creature whose parent is missing.
  claim before Catalog.put(_, name, record) {
    every all: Bestiary {
      if all.was_looked_up() { all.can_take(name, record) }
    }
  }

  // A creature's own value or clearing stays, unless the change asks for something in its place
  // that isn't an adjustment.
  claim before Catalog.put(_, name, record) {
    every all: Bestiary {
      if all.was_looked_up() and all.creatures.get(name) is some(was) and record is some(now) {
        loses_nothing(was.record, now, change)
      }
    }
  }

  // A move gives that creature that parent. It keeps its values if it's asked to, and otherwise its
  // settings.
  claim before Catalog.put(_, name, record) {
    every all: Bestiary {
      if all.was_looked_up() and change is :reparent(moved, parent, keeps_values) {
        name == moved and is_reparented(all, name, parent, keeps_values, record)
      }
    }
  }

  // A change is one write, or is refused before it writes anything.
  claim Catalog.put.calls.size <= 1
  claim if succeeds { Catalog.put returned _ }
  claim if fails Refusal(_) { Catalog.put never called }

  // It's refused just when it should be.
  claim every all: Bestiary {
    if all.was_looked_up() {
      (if succeeds { is_allowed(all, change) })
        and (if fails Refusal(_) { not is_allowed(all, change) })
    }
  }

  match change {
    :add(name, parent, assignments) => {
      if catalog.find(name) is not none { fail Refusal.name_taken(name) }
      if parent is some(base) { _ = existing(edit catalog, base) }

      catalog.put(name, with_assignments(Record { parent }, assignments))
    }
    :assign(name, assignments) => {
      record = existing(edit catalog, name)
      check_adjustments(name, record, assignments)
      catalog.put(name, with_assignments(record, assignments))
    }
    :reparent(name, parent, keeps_values) => reparent(edit catalog, name, parent, keeps_values)
    :remove(name) => {
      _ = existing(edit catalog, name)
      if catalog.children(name, most: 1).first() is some(child) {
        fail Refusal.has_child(name, child)
      }

      catalog.put(name, none)
    }
  }
}

spec fn loses_nothing(before: Record, after: Record, change: Change) -> Bool {
  every field: Text {
    if before.setting(field) is :replace(_) | :clear {
      after.setting(field) == before.setting(field)
        or (after.setting(field) is not :adjust(_) | :scale(_)
          and change is :assign(_, assignments)
          and assignments.has(Assignment { field, setting: after.setting(field) }))
    }
  }
}

spec fn is_reparented(
  all: Bestiary,
  name: Str,
  parent: Text?,
  keeps_values: Bool,
  record: Record?,
) -> Bool {
  (some(was), some(now)) = (all.creatures.get(name), record) else return false
  now.parent == parent
    and if keeps_values { all.keeps_values(name, now) } else { now.settings == was.record.settings }
}

spec fn is_allowed(all: Bestiary, change: Change) -> Bool {
  match change {
    :add(name, parent, _) => not all.creatures.has(name) and all.can_base(name, parent)
    :assign(name, assignments) =>
      all.creatures.get(name) is some(creature) and can_adjust(creature.record, assignments)
    :reparent(name, parent, keeps_values) => all.creatures.has(name)
      and all.can_base(name, parent)
      and (not keeps_values or all.can_keep_values(name, parent))
    :remove(name) => all.creatures.has(name) and all.is_childless(name)
  }
}

// Whether each field that's adjusted is one that the record inherits, or adjusts already.
spec fn can_adjust(record: Record, assignments: [Assignment]) -> Bool {
  every each in assignments {
    each.setting is not :adjust(_) | :scale(_)
      or record.setting(each.field) is :inherit | :adjust(_) | :scale(_)
  }
}

// Returns the record with a name that the user gave.
pub fn existing(edit catalog: Catalog, name: Str) -> Record {
  catalog.find(name) else fail Refusal.unknown(name)
}

fn reparent(edit catalog: Catalog, name: Str, parent: Text?, keeps_values: Bool) {
  // A record never gets a parent in whose line of descent it was found.
  claim before Catalog.put(_, _, _) {
    if parent is some(base) {
      last Catalog.lineage(name: base) returned line and every row in line { row.name != name }
    }
  }

  var record = existing(edit catalog, name), new_line = List<Row>()
  if parent is some(base) {
    _ = existing(edit catalog, base)
    new_line = catalog.lineage(base)
    if new_line.any(row => row.name == name) { fail Refusal.would_loop(name, base) }
  }

  if keeps_values {
    had = keeping.traces_of(catalog.lineage(name))
    record = keeping.with_values_kept(name, record, had, keeping.traces_of(new_line))
  }

  catalog.put(name, Record { ..record, parent })
}

// An adjustment is from the parent's value, so it would take the place of the record's own.
fn check_adjustments(name: Str, record: Record, assignments: [Assignment]) {
  claim succeeds == can_adjust(record, assignments)

  for assignment in assignments {
    if not assignment.setting.is_adjustment() { continue }

    match record.setting(assignment.field) {
      :replace(value) => fail Refusal.would_lose(name, assignment.field, value)
      :clear => fail Refusal.would_lose(name, assignment.field, none)
      :inherit | :adjust(_) | :scale(_) => {}
    }
  }
}

fn with_assignments(take record: Record, assignments: [Assignment]) -> Record {
  // Each field is as it was, or as an assignment says.
  claim every field: Text {
    result.setting(field) == (old record).setting(field)
      or assignments.has(Assignment { field, setting: result.setting(field) })
  }

  for assignment in assignments { record.assign(assignment.field, assignment.setting) }
  record
}
