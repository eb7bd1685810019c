// What can become of a record's value in the heirs that have a scaling on the way down to them. A
// summary keeps this for each field, whatever the value is, so that a descent can skip a family.
//
// It's an estimate that errs on the wide side. The values themselves are always worked out exactly.
part proofs/stretch

import ./conditions { Bounds }
import ./numbers { Amount, Factor, Number, one }

// Slopes count these parts of 1, so three fractional factors in a row lose nothing.
const unit = 120 * 120 * 120

// An heir's value is the record's times a slope from `low` to `high`, plus from `least` to `most`.
pub data Envelope { low: Int, high: Int, least: Number, most: Number } where 0 <= low <= high

// A long run of scalings soon outgrows any envelope.
pub type Stretch = within(Envelope) | anywhere

// For heirs that only add from `least` to `most`.
pub fn adding(least: Number, most: Number) -> Stretch {
  :within(Envelope { low: unit, high: unit, least, most })
}

// The least and the most that the heirs of this value can have, or none if there's no telling.
pub fn Stretch.span(self, value: Number) -> (Number, Number)? {
  claim if result is some((least, most)) {
    self is :within(envelope)
      and least * unit <= bottom(envelope, value)
      and top(envelope, value) <= most * unit
  }

  :within(envelope) = self else return none
  (lower, upper) = if value < 0 {
    (envelope.high, envelope.low)
  } else {
    (envelope.low, envelope.high)
  }

  least = try (try value.mul_div(lower, unit, :floor)).checked_add(envelope.least)
  most = try (try value.mul_div(upper, unit, :ceiling)).checked_add(envelope.most)
  (least, most)
}

pub fn Stretch.may_meet(self, value: Number, bounds: Bounds) -> Bool {
  claim result or not can_meet(self, value, bounds)

  (least, most) = @span(value) else return true
  (bounds.low is not some(low) or low <= most) and (bounds.high is not some(high) or least <= high)
}

// The same heirs, as they're seen from above a record that adds this amount.
pub fn Stretch.before_adding(self, amount: Amount) -> Stretch {
  claim covers_adding(result, amount, self)

  (:within(envelope), some((least, most))) = (self, @span(amount)) else return :anywhere
  :within(Envelope { ..envelope, least, most })
}

// The same heirs, as they're seen from above a record that multiplies by this factor.
pub fn Stretch.before_scaling(self, factor: Factor) -> Stretch {
  claim covers_scaling(result, factor, self)

  :within(envelope) = self else return :anywhere
  low = envelope.low.mul_div(factor, one, :floor) else return :anywhere
  high = envelope.high.mul_div(factor, one, :ceiling) else return :anywhere

  // Rounding down loses less than 1, which the scalings below then multiply.
  lost = if numbers.rounds(factor) { envelope.high.ceil_div(unit / one) } else { 0 }
  least = envelope.least.checked_sub(lost) else return :anywhere
  :within(Envelope { low, high, least, most: envelope.most })
}

pub fn Stretch.union(self, other: Stretch) -> Stretch {
  claim includes(result, self) and includes(result, other)

  (:within(a), :within(b)) = (self, other) else return :anywhere
  :within(Envelope {
    low: min(a.low, b.low),
    high: max(a.high, b.high),
    least: min(a.least, b.least),
    most: max(a.most, b.most),
  })
}

// The envelope's two edges at this value, times `unit`.
spec fn bottom(envelope: Envelope, value: Int) -> Int {
  value * (if value < 0 { envelope.high } else { envelope.low }) + envelope.least * unit
}

spec fn top(envelope: Envelope, value: Int) -> Int {
  value * (if value < 0 { envelope.low } else { envelope.high }) + envelope.most * unit
}

// Whether the stretch leaves room for an heir of this value to be within the bounds.
pub spec fn can_meet(stretch: Stretch, value: Int, bounds: Bounds) -> Bool {
  :within(envelope) = stretch else return true
  (bounds.low is not some(low) or low * unit <= top(envelope, value))
    and (bounds.high is not some(high) or bottom(envelope, value) <= high * unit)
}

pub spec fn includes(wider: Stretch, narrower: Stretch) -> Bool {
  :within(a) = wider else return true
  narrower is :within(b)
    and a.low <= b.low
    and b.high <= a.high
    and a.least <= b.least
    and b.most <= a.most
}

// Whether a parent's stretch allows for that of a child that adds this amount.
pub spec fn covers_adding(parent: Stretch, amount: Int, child: Stretch) -> Bool {
  :within(above) = parent else return true
  child is :within(below)
    and above.low <= below.low
    and below.high <= above.high
    and above.least * unit <= bottom(below, amount)
    and top(below, amount) <= above.most * unit
}

// Whether a parent's stretch allows for that of a child that multiplies by this factor.
pub spec fn covers_scaling(parent: Stretch, factor: Int, child: Stretch) -> Bool {
  :within(above) = parent else return true
  child is :within(below)
    and above.low * 120 <= below.low * factor
    and below.high * factor <= above.high * 120
    and above.least * unit
      <= below.least * unit - (if factor % 120 == 0 { 0 } else { below.high * 120 })
    and below.most <= above.most
}
