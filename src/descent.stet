// The steps of a search that starts at an explicit value and goes down to the records that get
// their value from it.
import ./conditions { Bounds, Test, passes }
import ./fields { Setting, Trace, Value }
import ./numbers { Number }

// How far adjustments move a record's value on the way down to any of its heirs. The record counts
// as its own heir, so this includes 0.
pub data Reach { least: Number = 0, most: Number = 0 }

// Whether a parent's reach allows for this child and all of its heirs.
pub spec fn covers(parent: Reach, setting: Setting, child: Reach) -> Bool {
  match setting {
    :inherit => parent.least <= child.least and child.most <= parent.most
    :adjust(amount) => parent.least <= child.least + amount and child.most + amount <= parent.most
    :replace(_) | :clear => true
  }
}

// A descent that has come to some record. It never works out that record's value. It moves the
// bounds the other way at each adjustment, and compares the explicit value with those.
pub type Probe {
  pub readonly wanted: Test,
  explicit: Value,
  shifted: Test,
  pub readonly trace: Trace,
}
  claim @trace.origin is :replaced(_, value) and value == @explicit
  claim match @explicit {
    :number(_) => @wanted is :within(bounds)
      and @shifted is :within(shifted)
      and is_shifted(bounds, @trace.offset(), shifted)
    :text(_) => @wanted is :equals(_) and @shifted == @wanted and @trace.adjustments is none
  }

spec fn is_shifted(bounds: Bounds, offset: Int, shifted: Bounds) -> Bool {
  is_moved(bounds.low, offset, shifted.low) and is_moved(bounds.high, offset, shifted.high)
}

spec fn is_moved(end: Number?, offset: Int, moved: Number?) -> Bool {
  if end is some(n) { moved is some(m) and m == n - offset } else { moved is none }
}

// Starts at the record `name`, which sets the field to `explicit`. Returns none if that's the wrong
// kind of value for the test.
pub fn Probe.start(wanted: Test, name: Str, explicit: Value) -> Probe? {
  claim if result is some(probe) {
    probe.wanted == wanted and probe.trace == Trace { origin: :replaced(name, explicit) }
  }

  claim every reach: Reach {
    result is not none or is_hopeless(Trace { origin: :replaced(name, explicit) }, reach, wanted)
  }

  if (explicit is :number(_)) != (wanted is :within(_)) { return none }
  Probe { wanted, explicit, shifted: wanted, trace: Trace { origin: :replaced(name, explicit) } }
}

// Goes down to a child. Returns none if the explicit value doesn't get there.
pub fn Probe.down_to(self, name: Str, setting: Setting) -> Probe? {
  claim if setting is :replace(_) | :clear { result is none }
  claim if result is some(below) {
    below.wanted == @wanted and fields.passes_on(@trace, name, setting, below.trace)
  } else {
    setting is :replace(_) | :clear or (setting is :adjust(_) and @wanted is :equals(_))
  }

  shifted: Test = match setting {
    :replace(_) | :clear => return none
    :inherit => @shifted
    :adjust(amount) => {
      :within(bounds) = @shifted else return none
      :within(bounds.before_adding(amount, amount))
    }
  }

  Probe { ..self, shifted, trace: @trace.passed_to(name, setting) }
}

// Whether the record or any of its heirs can match, given the record's reach.
pub fn Probe.may_match(self, reach: Reach) -> Bool {
  claim result == not is_hopeless(@trace, reach, @wanted)

  match (@explicit, @shifted) {
    (:number(number), :within(bounds)) => bounds.before_adding(reach.least, reach.most).has(number)
    (:text(text), :equals(wanted)) => text == wanted
    else => false
  }
}

pub fn Probe.is_match(self) -> Bool {
  claim result == passes(@trace.value(), @wanted)
  claim result == conditions.is_met(@wanted, @trace)

  @may_match(Reach {})
}

// No amount within the reach can make this trace's value pass.
pub spec fn is_hopeless(trace: Trace, reach: Reach, test: Test) -> Bool {
  match (trace.origin, test) {
    (:replaced(_, :number(base)), :within(bounds)) => (bounds.low is some(low)
        and base + trace.offset() + reach.most < low)
      or (bounds.high is some(high) and base + trace.offset() + reach.least > high)
    (:replaced(_, :text(text)), :equals(wanted)) => text != wanted or trace.adjustments is not none
    else => true
  }
}
