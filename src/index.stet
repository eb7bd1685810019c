// The index of explicit values.
//
// A goblin's armor of 12 matters to a search for armor above 15 if one of its heirs adds 4. So a
// field's numbers are kept in bands, by how far their heirs move them, and a search widens its
// bounds by each band's margin. One huge adjustment then doesn't widen the search of other values.
import bytes { Bytes }
import ./blocks { Damaged }
import ./conditions { Bounds, Condition, Test, is_within }
import ./descent { Probe, Reach }
import ./fields { Value }
import ./keys
import ./numbers { Amount, Number, one }
import ./old_format { OutlookV1 }
import ./store { Store }
import ./summary { FieldSummary, Summary }

// What an entry repeats from its record's summary, so that planning needn't read the record.
pub data Outlook { reach: Reach, reads_below: Int, scaled_reads: Int = 0 }

pub Outlook is Bytes {
  is_saved = true
  version = 2
  fn upgrade(take old: OutlookV1) -> Outlook { old.upgraded() }
}

// A record at which a descent starts, and the most records that it reads from there.
pub data Seed { name: Text, probe: Probe, reads: Int }

// A text that the record `name` itself gives a field.
pub data ExplicitText { name: Text, field: Text, text: Text }

// This band is for any reach that the others can't hold, and all of it is scanned.
const last_band = 112

type Band = u8 where it <= last_band

fn margin(band: Band) -> Number { ((i128(1) << band) - 1) * one }

fn band_for(value: Amount, reach: Reach) -> Band {
  // A value is in the range that's scanned for its band, if anything within its reach puts it in
  // the bounds.
  claim every bounds: Bounds {
    if descent.can_reach(value, reach, bounds) { is_within(widened(bounds, result), value) }
  }

  var least = value + reach.least, most = value + reach.most
  if reach.scaled is some(scaled) {
    span = scaled.span(value) else return last_band
    (least, most) = (min(least, span.0), max(most, span.1))
  }

  var band: Band = 0
  while band < last_band and (most > value + margin(band) or least < value - margin(band)) {
    band += 1
  }

  band
}

fn widened(bounds: Bounds, band: Band) -> Bounds {
  if band == last_band { Bounds {} } else { bounds.before_adding(-margin(band), margin(band)) }
}

// The key and value for a record that sets `field` to `value`.
pub fn entry(name: Str, field: Str, value: Value, summary: Summary) -> (List<u8>, List<u8>) {
  FieldSummary { reach, scaled_reads, .. } = summary.field(field)
  key = match value {
    :number(number) =>
      concat([keys.numbers(field, band_for(number, reach)), keys.number_part(number), name])
    :text(text) => concat([keys.texts(field, text), name])
  }

  (key, bytes.encode(Outlook { reach, reads_below: summary.reads_below(field), scaled_reads }))
}

// Visits each explicit value that may lead to a match, while `visit` returns true. Returns false if
// `visit` did, as the next two do.
pub fn each_seed(edit store: Store, condition: Condition, visit: fn(Seed) -> Bool) -> Bool {
  match condition.test {
    :equals(text) => each_seed_at(
      edit store,
      keys.texts(condition.field, text),
      :text(text),
      condition.test,
      visit,
    )
    :within(bounds) => each_number_seed(edit store, condition.field, bounds, visit)
  }
}

// For the entries of one value, whose keys are `prefix` and then a record's name.
pub fn each_seed_at(
  edit store: Store,
  prefix: [u8],
  value: Value,
  test: Test,
  visit: fn(Seed) -> Bool,
) -> Bool {
  var wants_more = true
  store.scan(prefix, prefix, (key, saved) => {
    if seed_for(test, keys.name_after(key, prefix.size), value, saved) is some(seed) {
      wants_more = visit(seed)
    }

    wants_more
  })

  wants_more
}

fn each_number_seed(
  edit store: Store,
  field: Str,
  bounds: Bounds,
  visit: fn(Seed) -> Bool,
) -> Bool {
  test = Test.within(bounds)
  var wants_more = true
  for band in u8(0)..=last_band {
    range = widened(bounds, band)
    prefix = keys.numbers(field, band)
    start = concat([prefix, keys.number_part(lowest_amount(range))])
    store.scan(prefix, start, (key, saved) => {
      (number, name) = keys.number_and_name_after(key, prefix.size)
      if not range.has(number) { return false }

      if seed_for(test, name, :number(number), saved) is some(seed) { wants_more = visit(seed) }
      wants_more
    })

    if not wants_more { return false }
  }

  true
}

// Returns none if neither this entry's record nor any of its heirs can pass the test. It's inline
// because a search calls it for every entry that it scans.
inline fn seed_for(test: Test, name: Str, value: Value, saved: [u8]) -> Seed? {
  outlook = bytes.try_decode<Outlook>(saved)
    else fail Damaged { problem: "an index entry can't be read" }
  probe = try Probe.start(test, name, value)
  if not probe.may_match(outlook.reach) { return none }

  below = if probe.may_match_unscaled(outlook.reach) {
    outlook.reads_below
  } else {
    outlook.scaled_reads
  }

  Seed { name, probe, reads: 1 + below }
}

// Returns one of the texts that records give this field, if there are any.
pub fn first_text(edit store: Store, field: Str) -> ExplicitText? {
  text_from(edit store, field, keys.all_texts(field))
}

// Reads the first entry of the field's texts whose key is at least `start`.
pub fn text_from(edit store: Store, field: Str, start: [u8]) -> ExplicitText? {
  prefix = keys.all_texts(field)
  var first: ExplicitText? = none
  store.scan(prefix, start, (key, _) => {
    (text, name) = keys.text_and_name_after(key, prefix.size)
    first = ExplicitText { name, field, text }
    false
  })

  first
}

// Where a scan of explicit numbers starts. Bounds may go beyond those.
fn lowest_amount(range: Bounds) -> Amount {
  claim every number: Amount {
    if is_within(range, number) { result <= number and is_within(range, result) }
  }

  low = range.low else return numbers.lowest
  low.clamp(numbers.lowest, numbers.highest)
}
