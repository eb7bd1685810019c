// What a search asks of a field.
part proofs/conditions

import ./fields { Effective, Trace }
import ./numbers { Number }

// The numbers from `low` to `high`, including both. An end that's none is open.
pub data Bounds { low: Number? = none, high: Number? = none }

pub spec fn is_within(bounds: Bounds, n: Int) -> Bool {
  (bounds.low is not some(low) or low <= n) and (bounds.high is not some(high) or n <= high)
}

pub fn Bounds.has(self, n: Number) -> Bool {
  claim result == is_within(self, n)

  (@low is not some(low) or low <= n) and (@high is not some(high) or n <= high)
}

// The numbers that are in these bounds once something from `least` to `most` has been added.
pub fn Bounds.before_adding(self, least: Number, most: Number) -> Bounds {
  Bounds { low: @low.map(low => low - most), high: @high.map(high => high - least) }
}

pub fn Bounds.intersection(self, other: Bounds) -> Bounds {
  claim every n: Number {
    is_within(result, n) == (is_within(self, n) and is_within(other, n))
  }

  Bounds {
    low: if (@low, other.low) is (some(a), some(b)) { max(a, b) } else { @low else other.low },
    high: if (@high, other.high) is (some(a), some(b)) { min(a, b) } else { @high else other.high },
  }
}

pub type Test = within(Bounds) | equals(Text)

// A field with no value passes no test.
pub fn Test.accepts(self, value: Effective) -> Bool {
  claim result == passes(value, self)

  match self {
    :within(bounds) => value is :number(number) and bounds.has(number)
    :equals(wanted) => value is :text(text) and text == wanted
  }
}

pub spec fn passes(value: Effective, test: Test) -> Bool {
  match value {
    :nothing => false
    :number(number) => test is :within(bounds) and is_within(bounds, number)
    :text(text) => test is :equals(wanted) and wanted == text
  }
}

// Whether the value that a trace works out to passes the test.
pub spec fn is_met(test: Test, trace: Trace) -> Bool {
  match test {
    :within(bounds) => trace.number() is some(number) and is_within(bounds, number)
    :equals(wanted) =>
      trace.origin is :replaced(_, :text(text)) and text == wanted and trace.adjustments is none
  }
}

pub data Condition { field: Text, test: Test }

// Whether the condition lets this field have this value.
pub spec fn Condition.allows(self, field: Str, value: Effective) -> Bool {
  @field != field or passes(value, @test)
}

spec fn all_allow(conditions: [Condition], field: Str, value: Effective) -> Bool {
  every condition in conditions { condition.allows(field, value) }
}

// Joins the bounds on each field, so that `armor>10 armor<15` is searched for as one range.
pub fn combine(conditions: [Condition]) -> List<Condition> {
  // No condition is lost, and none is made stricter.
  claim every field: Text, value: Effective {
    all_allow(result, field, value) == all_allow(conditions, field, value)
  }

  var combined = List<Condition>(), positions = Map<Text, Int>()
  for condition in conditions {
    invariant every field, at in positions {
      0 <= at < combined.size and combined[at].field == field
    }

    if condition.test is :within(bounds) {
      at = positions.get_or_insert(condition.field, combined.size)
      if combined.get(at)?.test is some(:within(earlier)) {
        combined[at].test = :within(earlier.intersection(bounds))
        continue
      }
    }

    combined.push(condition)
  }

  combined
}

test "only bounds on the same field are combined" {
  above = Condition { field: "hp", test: :within(Bounds { low: 3 }) }
  below = Condition { field: "hp", test: :within(Bounds { low: 1, high: 9 }) }
  other = Condition { ..below, field: "armor" }
  word = Condition { field: "hp", test: :equals("many") }
  both = Condition { field: "hp", test: :within(Bounds { low: 3, high: 9 }) }
  expect combine([word, above, other, below]) == [word, both, other]
}
