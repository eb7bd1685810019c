// The index of explicit values.
//
// A goblin's armor of 12 matters to a search for armor above 15 if one of its heirs adds 4. So a
// field's numbers are kept in bands, by how far their heirs move them, and a search widens its
// bounds by each band's margin. One huge adjustment then doesn't widen the search of other values.
//
// An older build indexed each fraction as a text. Such an entry stays until its record is next
// written, so in an old bestiary a search for numbers looks for those too.
import bytes { Bytes }
import ./blocks { Damaged }
import ./conditions { Bounds, Condition, is_within }
import ./descent { Probe, Reach }
import ./fields { Value }
import ./keys
import ./numbers { Amount, Number, one }
import ./old_format { OutlookV1 }
import ./store { Store }
import ./summary { FieldSummary, Summary }

// What an entry repeats from its record's summary, so that planning needn't read the record.
pub data Outlook { reach: Reach, reads_below: Int, scaled_reads: Int = 0 }

Outlook is Bytes {
  is_saved = true
  version = 2
  fn upgrade(take old: OutlookV1) -> Outlook { old.upgraded() }
}

// A record at which a descent starts, and the most records that it reads from there.
pub data Seed { name: Text, probe: Probe, reads: Int }

// A text that the record `name` itself gives a field.
pub data ExplicitText { name: Text, field: Text, text: Text }

// This band is for any reach that the others can't hold, and all of it is scanned.
const last_band = 112

type Band = u8 where it <= last_band

fn margin(band: Band) -> Number { ((i128(1) << band) - 1) * one }

fn band_for(value: Amount, reach: Reach) -> Band {
  // A value is in the range that's scanned for its band, if anything within its reach puts it in
  // the bounds.
  claim every bounds: Bounds {
    if descent.can_reach(value, reach, bounds) { is_within(widened(bounds, result), value) }
  }

  var least = value + reach.least, most = value + reach.most
  if reach.scaled is some(scaled) {
    span = scaled.span(value) else return last_band
    (least, most) = (min(least, span.0), max(most, span.1))
  }

  var band: Band = 0
  while band < last_band and (most > value + margin(band) or least < value - margin(band)) {
    band += 1
  }

  band
}

fn widened(bounds: Bounds, band: Band) -> Bounds {
  if band == last_band { Bounds {} } else { bounds.before_adding(-margin(band), margin(band)) }
}

// The key and value for a record that sets `field` to `value`.
pub fn entry(name: Str, field: Str, value: Value, summary: Summary) -> (List<u8>, List<u8>) {
  FieldSummary { reach, scaled_reads, .. } = summary.field(field)
  key = match value {
    :number(number) =>
      concat([keys.numbers(field, band_for(number, reach)), keys.number_part(number), name])
    :text(text) => concat([keys.texts(field, text), name])
  }

  (key, bytes.encode(Outlook { reach, reads_below: summary.reads_below(field), scaled_reads }))
}

// The key that an older build gave the entry, if it was a different one.
pub fn old_key(name: Str, field: Str, value: Value) -> List<u8>? {
  :number(number) = value else return none
  if number % one == 0 { none } else { concat([keys.texts(field, numbers.text(number)), name]) }
}

// Returns an entry's value as it would be saved now, or none if it can't be read.
pub fn in_current_format(saved: [u8]) -> List<u8>? {
  bytes.encode(try bytes.try_decode<Outlook>(saved))
}

// Visits each explicit value that may lead to a match, while `visit` returns true.
pub fn each_seed(edit store: Store, condition: Condition, is_old: Bool, visit: fn(Seed) -> Bool) {
  var wants_more = true
  each_entry(edit store, condition, is_old, (name, value, saved) => {
    outlook = bytes.try_decode<Outlook>(saved)
      else fail Damaged { problem: "an index entry can't be read" }
    if Probe.start(condition.test, name, value) is some(probe) and probe.may_match(outlook.reach) {
      below = if probe.may_match_unscaled(outlook.reach) {
        outlook.reads_below
      } else {
        outlook.scaled_reads
      }

      wants_more = visit(Seed { name, probe, reads: 1 + below })
    }

    wants_more
  })
}

fn each_entry(
  edit store: Store,
  condition: Condition,
  is_old: Bool,
  visit: fn(Str, Value, [u8]) -> Bool fails Damaged,
) {
  field = condition.field
  match condition.test {
    :equals(text) => _ = each_with_text(edit store, field, text, :text(text), visit)
    :within(bounds) => if each_number(edit store, field, bounds, visit) and is_old {
      each_old_fraction(edit store, field, visit)
    }
  }
}

// Returns false if `visit` did.
fn each_with_text(
  edit store: Store,
  field: Str,
  text: Str,
  value: Value,
  visit: fn(Str, Value, [u8]) -> Bool fails Damaged,
) -> Bool {
  prefix = keys.texts(field, text)
  var wants_more = true
  store.scan(prefix, prefix, (key, saved) => {
    wants_more = visit(keys.name_after(key, prefix.size), value, saved)
    wants_more
  })

  wants_more
}

// Returns false if `visit` did.
fn each_number(
  edit store: Store,
  field: Str,
  bounds: Bounds,
  visit: fn(Str, Value, [u8]) -> Bool fails Damaged,
) -> Bool {
  for band in u8(0)..=last_band {
    range = widened(bounds, band)
    prefix = keys.numbers(field, band)
    start = concat([prefix, keys.number_part(lowest_amount(range))])
    var is_stopped = false
    store.scan(prefix, start, (key, saved) => {
      (number, name) = keys.number_and_name_after(key, prefix.size)
      if not range.has(number) { return false }

      is_stopped = not visit(name, :number(number), saved)
      not is_stopped
    })

    if is_stopped { return false }
  }

  true
}

fn each_old_fraction(
  edit store: Store,
  field: Str,
  visit: fn(Str, Value, [u8]) -> Bool fails Damaged,
) {
  var next = text_from(edit store, field, keys.all_texts(field))
  while next is some(found) {
    if numbers.parse_fraction(found.text) is some(number) {
      if not each_with_text(edit store, field, found.text, :number(number), visit) { return }
    }

    next = text_from(edit store, field, past(found))
  }
}

// Returns one of the texts that records give this field, if there are any.
pub fn first_text(edit store: Store, field: Str) -> ExplicitText? {
  var found = try text_from(edit store, field, keys.all_texts(field))
  while numbers.parse_fraction(found.text) is not none {
    found = try text_from(edit store, field, past(found))
  }

  found
}

// Reads the first entry of the field's texts whose key is at least `start`.
fn text_from(edit store: Store, field: Str, start: [u8]) -> ExplicitText? {
  prefix = keys.all_texts(field)
  var first: ExplicitText? = none
  store.scan(prefix, start, (key, _) => {
    (text, name) = keys.text_and_name_after(key, prefix.size)
    first = ExplicitText { name, field, text }
    false
  })

  first
}

const fraction_signs = ascii_set("-0123456789/")

// A key that's past this text, and past any others that begin as it does and as no fraction can.
fn past(found: ExplicitText) -> List<u8> {
  shared = min(found.text.skip(0, fraction_signs) + 1, found.text.size)
  keys.past_texts(found.field, found.text, shared)
}

// Where a scan of explicit numbers starts. Bounds may go beyond those.
fn lowest_amount(range: Bounds) -> Amount {
  claim every number: Amount {
    if is_within(range, number) { result <= number and is_within(range, result) }
  }

  low = range.low else return numbers.lowest
  low.clamp(numbers.lowest, numbers.highest)
}
