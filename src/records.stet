// What's saved for each creature, and for the bestiary as a whole.
import bytes { Bytes }
import ./descent
import ./fields { Setting }
import ./old_format { RecordV1 }
import ./summary { Summary }

// `settings` has only what differs from the parent, so it never holds `:inherit`. `summary` is
// worked out when a transaction commits.
pub data Record {
  parent: Text? = none,
  settings: Map<Text, Setting> = Map(),
  summary: Summary = Summary {},
}

pub Record is Bytes {
  is_saved = true
  version = 2
  fn upgrade(take old: RecordV1) -> Record { old.upgraded() }
}

pub fn Record.setting(self, field: Str) -> Setting { @settings.get(field) else :inherit }

pub fn Record.leads_to_scaling(self, field: Str) -> Bool {
  descent.leads_to_scaling(@setting(field), @summary.reach(field))
}

pub fn Record.assign(edit self, field: Str, setting: Setting) {
  // In particular, clearing a field isn't the same as forgetting its setting.
  claim @setting(field) == setting
  claim every other: Text {
    other == field or @setting(other) == (old self).setting(other)
  }

  if setting is :inherit { _ = @settings.swap_remove(field) } else { @settings[field] = setting }
}

pub data Row { name: Text, record: Record }

// Counts for the planner. A template is a record with children. `ancestors` is the sum of every
// record's number of ancestors, which is also the sum of their numbers of descendants.
pub data Totals {
  records: Int = 0,
  templates: Int = 0,
  ancestors: Int = 0,
  // Whether the bestiary was begun before there were fractions (see old_format.stet). That build
  // saved no such field, so its totals are read with this default.
  is_old: Bool = true,
}

pub Totals is Bytes { is_saved = true }

// Counts a record in, or out if `sign` is -1.
pub fn Totals.count(edit self, record: Record, sign: Int) {
  @records += sign
  @ancestors += sign * record.summary.descendants
  if record.summary.descendants > 0 { @templates += sign }
}
