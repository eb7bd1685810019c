// The steps of a search that starts at an explicit value and goes down to the records that get
// their value from it.
part proofs/descent

import ./conditions { Bounds, Test, passes }
import ./fields { Setting, Trace, Value }
import ./numbers { Number }
import ./stretch { Stretch, covers_adding, covers_scaling }

// How far adjustments move a record's value on the way down to any of its heirs. `least` and `most`
// are for those with no scaling on the way. The record counts as its own heir, so they include 0.
pub data Reach { least: Number = 0, most: Number = 0, scaled: Box<Stretch>? = none }

// Grows to allow for a child that has this setting and this reach.
pub fn Reach.allow_for(edit self, setting: Setting, child: Reach) {
  claim covers(self, setting, child) and covers(self, :inherit, old self)

  match setting {
    :replace(_) | :clear => {}
    :inherit | :adjust(_) => {
      @least = min(@least, child.least + setting.amount())
      @most = max(@most, child.most + setting.amount())
      if child.scaled is some(below) { @add_scaled(below.before_adding(setting.amount())) }
    }
    :scale(factor) => {
      @add_scaled(stretch.adding(child.least, child.most).before_scaling(factor))
      if child.scaled is some(below) { @add_scaled(below.before_scaling(factor)) }
    }
  }
}

fn Reach.add_scaled(edit self, more: Stretch) {
  @scaled = Box.of(if @scaled is some(own) { own.union(more) } else { more })
}

// Whether a child that has this setting and this reach scales its parent's value, or passes it on
// to an heir that does.
pub fn leads_to_scaling(setting: Setting, reach: Reach) -> Bool {
  setting is :scale(_) or (not setting.cuts_off() and reach.scaled is not none)
}

// Whether a parent's reach allows for this child and all of its heirs.
pub spec fn covers(parent: Reach, setting: Setting, child: Reach) -> Bool {
  match setting {
    :inherit | :adjust(_) => parent.least <= child.least + setting.amount()
      and child.most + setting.amount() <= parent.most
      and if child.scaled is some(below) {
        parent.scaled is some(above) and covers_adding(above.value, setting.amount(), below.value)
      }
    :scale(factor) => parent.scaled is some(above)
      and covers_scaling(above.value, factor, stretch.adding(child.least, child.most))
      and if child.scaled is some(below) { covers_scaling(above.value, factor, below.value) }
    :replace(_) | :clear => true
  }
}

// A descent that has come to some record. It moves the bounds the other way at each addition, and
// compares `base` with those. That's the explicit value at first. Rounding can't be undone, so at a
// scaling it starts again from the result.
pub type Probe { pub readonly wanted: Test, base: Value, shifted: Test, pub readonly trace: Trace }
  claim match @trace.origin {
    :replaced(_, value) => @base == value
    :scaled(scaling) => @base == :number(scaling.product)
    else => false
  }
  claim match @base {
    :number(_) => @wanted is :within(bounds)
      and @shifted is :within(shifted)
      and is_shifted(bounds, @trace.offset(), shifted)
    :text(_) => @wanted is :equals(_) and @shifted == @wanted and @trace.adjustments is none
  }

spec fn is_shifted(bounds: Bounds, offset: Int, shifted: Bounds) -> Bool {
  is_end_shifted(bounds.low, offset, shifted.low)
    and is_end_shifted(bounds.high, offset, shifted.high)
}

spec fn is_end_shifted(end: Number?, offset: Int, moved: Number?) -> Bool {
  if end is some(n) { moved is some(m) and m == n - offset } else { moved is none }
}

// Starts at the record `name`, which sets the field to `explicit`. Returns none if that's the wrong
// kind of value for the test.
pub fn Probe.start(wanted: Test, name: Str, explicit: Value) -> Probe? {
  claim if result is some(probe) {
    probe.wanted == wanted and probe.trace == Trace { origin: :replaced(name, explicit) }
  }

  claim every reach: Reach {
    result is not none or is_hopeless(Trace { origin: :replaced(name, explicit) }, reach, wanted)
  }

  if (explicit is :number(_)) != (wanted is :within(_)) { return none }
  Probe {
    wanted,
    base: explicit,
    shifted: wanted,
    trace: Trace { origin: :replaced(name, explicit) },
  }
}

// Goes down to a child. Returns none if the explicit value doesn't get there.
pub fn Probe.down_to(self, name: Str, setting: Setting) -> Probe? {
  claim if setting is :replace(_) | :clear { result is none }
  claim if result is some(below) {
    below.wanted == @wanted and fields.passes_on(@trace, name, setting, below.trace)
  } else {
    match setting {
      :replace(_) | :clear => true
      :inherit => false
      :adjust(_) => @wanted is :equals(_)
      :scale(factor) =>
        @trace.number() is not some(n) or numbers.is_too_large(numbers.product(n, factor))
    }
  }

  shifted: Test = match setting {
    :replace(_) | :clear => return none
    :inherit => @shifted
    :adjust(amount) => {
      :within(bounds) = @shifted else return none
      :within(bounds.before_adding(amount, amount))
    }
    :scale(_) => {
      trace = @trace.passed_to(name, setting)
      :scaled(scaling) = trace.origin else return none
      return Probe { wanted: @wanted, base: :number(scaling.product), shifted: @wanted, trace }
    }
  }

  Probe { ..self, shifted, trace: @trace.passed_to(name, setting) }
}

// Whether the record or any of its heirs can match, given the record's reach.
pub fn Probe.may_match(self, reach: Reach) -> Bool {
  claim result or is_hopeless(@trace, reach, @wanted)

  if @may_match_unscaled(reach) { return true }
  (some(scaled), :within(bounds)) = (reach.scaled, @wanted) else return false
  @trace.value() is :number(number) and scaled.may_meet(number, bounds)
}

// The same, but only for the heirs that have no scaling on the way down to them.
pub fn Probe.may_match_unscaled(self, reach: Reach) -> Bool {
  claim result == not is_hopeless(@trace, Reach { ..reach, scaled: none }, @wanted)

  match (@base, @shifted) {
    (:number(number), :within(bounds)) => bounds.before_adding(reach.least, reach.most).has(number)
    (:text(text), :equals(wanted)) => text == wanted
    else => false
  }
}

pub fn Probe.is_match(self) -> Bool {
  claim result == passes(@trace.value(), @wanted)
  claim result == conditions.is_met(@wanted, @trace)

  @may_match_unscaled(Reach {})
}

// Nothing within the reach can make this trace's value pass.
pub spec fn is_hopeless(trace: Trace, reach: Reach, test: Test) -> Bool {
  match test {
    :within(bounds) => trace.number() is not some(number) or not can_reach(number, reach, bounds)
    :equals(wanted) => trace.origin is not :replaced(_, :text(text))
      or text != wanted
      or trace.adjustments is not none
  }
}

pub spec fn can_reach(number: Int, reach: Reach, bounds: Bounds) -> Bool {
  ((bounds.low is not some(low) or low <= number + reach.most)
      and (bounds.high is not some(high) or number + reach.least <= high))
    or (reach.scaled is some(scaled) and stretch.can_meet(scaled.value, number, bounds))
}
