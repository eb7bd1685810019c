// All that's needed to use a bestiary from before there were fractions. It's never rewritten as a
// whole, so it can have old and new records side by side. The old ones differ in two ways:
//
// - Their numbers are whole, and not 120ths. Records and index entries are converted as they're
//   read, by the `upgrade` lines of `Record` and `Outlook`.
// - A fraction was a text, and its index entry is among the field's texts until its record is next
//   written. The catalog allows for that, if `Totals.is_old`, by calling the functions at the end.
import bytes { Bytes }
import ./conditions { Condition }
import ./descent { Reach }
import ./fields { Setting }
import ./index { ExplicitText, Outlook, Seed }
import ./keys
import ./numbers { one, whole }
import ./records { Record, Row }
import ./store { Store }
import ./summary { FieldSummary, Summary }

pub type ValueV1 = number(Int) | text(Text)
pub type SettingV1 = inherit | replace(ValueV1) | adjust(Int) | clear

pub data ReachV1 { least: i128 = 0, most: i128 = 0 }
pub data FieldSummaryV1 { reach: ReachV1 = ReachV1 {}, hidden: Int = 0 }
pub data SummaryV1 { descendants: Int = 0, fields: Map<Text, FieldSummaryV1> = Map() }

pub data RecordV1 {
  parent: Text? = none,
  settings: Map<Text, SettingV1> = Map(),
  summary: SummaryV1 = SummaryV1 {},
} where every _, saved in summary.fields { is_possible(saved.reach) }

pub data OutlookV1 { reach: ReachV1, reads_below: Int } where is_possible(reach)

// A reach was a sum of fewer than 2^56 amounts of 64 bits.
const widest_reach = i128(1) << 119

fn is_possible(reach: ReachV1) -> Bool {
  -widest_reach <= reach.least <= widest_reach and -widest_reach <= reach.most <= widest_reach
}

pub RecordV1 is Bytes
pub OutlookV1 is Bytes

pub fn RecordV1.upgraded(take self) -> Record {
  var record = Record {
    parent: take @parent,
    summary: Summary { descendants: @summary.descendants },
  }

  for field, setting in take @settings { record.settings[field] = upgraded_setting(setting) }
  for field, saved in take @summary.fields {
    record.summary.fields[field] = FieldSummary {
      reach: saved.reach.upgraded(),
      hidden: saved.hidden,
    }
  }

  record
}

pub fn OutlookV1.upgraded(self) -> Outlook {
  Outlook { reach: @reach.upgraded(), reads_below: @reads_below }
}

fn ReachV1.upgraded(self) -> Reach { Reach { least: @least * one, most: @most * one } }

fn upgraded_setting(take setting: SettingV1) -> Setting {
  match take setting {
    :inherit => :inherit
    :replace(:number(number)) => :replace(:number(whole(number)))
    :replace(:text(text)) => :replace(
      if numbers.parse_fraction(text) is some(number) { :number(number) } else { :text(text) }
    )
    :adjust(amount) => :adjust(whole(amount))
    :clear => :clear
  }
}

// Visits the seeds that `index.each_seed` misses, which are the fractions among the field's texts.
pub fn each_fraction_seed(edit store: Store, condition: Condition, visit: fn(Seed) -> Bool) {
  if condition.test is not :within(_) { return }

  var next = index.first_text(edit store, condition.field)
  while next is some(found) {
    if numbers.parse_fraction(found.text) is some(number) {
      prefix = keys.texts(found.field, found.text)
      if not index.each_seed_at(edit store, prefix, :number(number), condition.test, visit) {
        return
      }
    }

    next = next_text(edit store, found)
  }
}

// Like `index.first_text`, but skips the fractions. They count as numbers now, so a search does
// compare them, and mustn't warn that it didn't.
pub fn first_text(edit store: Store, field: Str) -> ExplicitText? {
  var found = try index.first_text(edit store, field)
  while numbers.parse_fraction(found.text) is not none { found = try next_text(edit store, found) }
  found
}

const fraction_signs = ascii_set("-0123456789/")

// Returns a later text of the same field, without passing over any other fraction. To be quick, it
// skips the texts of this size that begin as this one does, up to a byte that no fraction has.
fn next_text(edit store: Store, found: ExplicitText) -> ExplicitText? {
  shared = min(found.text.skip(0, fraction_signs) + 1, found.text.size)
  key = keys.texts(found.field, found.text)
  start = concat([key[..key.size - found.text.size + shared], [keys.after_any_text]])
  index.text_from(edit store, found.field, start)
}

// Removes the index entries that the old build may have saved for the record's fractions.
pub fn remove_entries(edit store: Store, name: Str, record: Record) {
  for _, key in fraction_keys(name, record) { store.remove(key) }
}

// Whether the store has each of a record's entries, or what the old build saved in its place.
pub fn has_entries(edit store: Store, row: Row, entries: [(List<u8>, List<u8>)]) -> Bool {
  old_keys = fraction_keys(row.name, row.record)
  entries.all(
    ((key, value)) => has_entry(edit store, key, value)
      or (old_keys.get(key) is some(old_key) and has_entry(edit store, old_key, value))
  )
}

// Whether what's saved at this key is `value`, once it's been converted.
fn has_entry(edit store: Store, key: [u8], value: [u8]) -> Bool {
  saved = store.get(key) else return false
  if saved == value { return true }

  if key.starts_with(keys.records()) {
    bytes.try_decode<Record>(saved) is some(record) and bytes.encode(record) == value
  } else {
    bytes.try_decode<Outlook>(saved) is some(outlook) and bytes.encode(outlook) == value
  }
}

// Maps today's key for each of the record's fractions to the key that it had as a text.
fn fraction_keys(name: Str, record: Record) -> Map<List<u8>, List<u8>> {
  var old_keys = Map<List<u8>, List<u8>>()
  for field, setting in record.settings {
    if setting is :replace(:number(number)) and number % one != 0 {
      (key, _) = index.entry(name, field, :number(number), record.summary)
      old_keys[key] = concat([keys.texts(field, numbers.text(number)), name])
    }
  }

  old_keys
}
