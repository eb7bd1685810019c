// The steps of a search that starts at an explicit value and goes down to the records that get
// their value from it.
import ./conditions { Bounds, Test, passes }
import ./fields { Link, Setting, Trace, Value }

// How far adjustments move a record's value on the way down to any of its heirs. The record counts
// as its own heir, so this includes 0.
pub data Reach { least: i128 = 0, most: i128 = 0 }

// Whether a parent's reach allows for this child and all of its heirs.
pub spec fn covers(parent: Reach, setting: Setting, child: Reach) -> Bool {
  match setting {
    :inherit => parent.least <= child.least and child.most <= parent.most
    :adjust(amount) => parent.least <= child.least + amount and child.most + amount <= parent.most
    :replace(_) | :clear => true
  }
}

// A descent that has come to some record. It never works out that record's value. It moves the
// bounds the other way at each adjustment, and compares the explicit value with those.
pub type Probe { wanted: Test, explicit: Value, shifted: Test, pub readonly trace: Trace }
  claim @trace.origin is :replaced(_, value) and value == @explicit
  claim match @explicit {
    :number(_) => @wanted is :within(bounds)
      and @shifted is :within(shifted)
      and is_shifted(bounds, @trace.offset(), shifted)
    :text(_) => @wanted is :equals(_) and @shifted == @wanted and @trace.adjustments is none
  }

spec fn is_shifted(bounds: Bounds, offset: Int, shifted: Bounds) -> Bool {
  is_moved(bounds.low, offset, shifted.low) and is_moved(bounds.high, offset, shifted.high)
}

spec fn is_moved(end: i128?, offset: Int, moved: i128?) -> Bool {
  if end is some(n) { moved is some(m) and m == n - offset } else { moved is none }
}

// Starts at the record `name`, which sets the field to `explicit`. Returns none if that's the wrong
// kind of value for the test.
pub fn Probe.start(wanted: Test, name: Str, explicit: Value) -> Probe? {
  if (explicit is :number(_)) != (wanted is :within(_)) { return none }
  Probe { wanted, explicit, shifted: wanted, trace: Trace { origin: :replaced(name, explicit) } }
}

// Goes down to a child. Returns none if the explicit value doesn't get there.
pub fn Probe.down_to(self, name: Str, setting: Setting) -> Probe? {
  claim if setting is :replace(_) | :clear { result is none }

  shifted: Test = match setting {
    :replace(_) | :clear => return none
    :inherit => @shifted
    :adjust(amount) => {
      :within(bounds) = @shifted else return none
      :within(bounds.before_adding(amount, amount))
    }
  }

  Probe { ..self, shifted, trace: @trace.passed_to(name, setting) }
}

// Whether the record or any of its heirs can match, given the record's reach.
pub fn Probe.may_match(self, reach: Reach) -> Bool {
  match (@explicit, @shifted) {
    (:number(number), :within(bounds)) => bounds.before_adding(reach.least, reach.most).has(number)
    (:text(text), :equals(wanted)) => text == wanted
    else => false
  }
}

pub fn Probe.is_match(self) -> Bool {
  claim result == passes(@trace.value(), @wanted)

  @may_match(Reach {})
}

pub data Heir { link: Link, reach: Reach }

// The theorem behind a descent, which the program doesn't call. Take any line of records that goes
// down from an explicit value and doesn't replace or clear it, and whose reaches allow for their
// children. A descent that gives up wherever `may_match` says to finds the last record exactly when
// resolving that record would, and gives it the same trace.
pub fn descent_agrees_with_resolving(
  wanted: Test,
  name: Str,
  explicit: Value,
  top_reach: Reach,
  line: [Heir],
) -> Bool {
  proved require line.all(heir => not heir.link.setting.cuts_off())
  proved require top_reach.least <= 0 <= top_reach.most
  proved require line.all(heir => heir.reach.least <= 0 <= heir.reach.most)
  proved require every at, heir in line {
    covers(if at == 0 { top_reach } else { line[at - 1].reach }, heir.link.setting, heir.reach)
  }

  claim result

  var resolved = Trace {}.passed_to(name, :replace(explicit)), reach = top_reach
  var probe = Probe.start(wanted, name, explicit)
  for at, heir in line {
    invariant reach == if at == 0 { top_reach } else { line[at - 1].reach }
    invariant if probe is some(here) {
      here.wanted == wanted and here.trace == resolved
    } else {
      is_hopeless(resolved, reach, wanted)
    }

    probe = if probe is some(here) and here.may_match(reach) {
      here.down_to(heir.link.name, heir.link.setting)
    } else {
      none
    }

    resolved = resolved.passed_to(heir.link.name, heir.link.setting)
    reach = heir.reach
  }

  if probe is some(last) and last.may_match(reach) and last.is_match() {
    last.trace == resolved and wanted.accepts(resolved.value())
  } else {
    not wanted.accepts(resolved.value())
  }
}

// No amount within the reach can make this trace's value pass.
spec fn is_hopeless(trace: Trace, reach: Reach, test: Test) -> Bool {
  match (trace.origin, test) {
    (:replaced(_, :number(base)), :within(bounds)) => (bounds.low is some(low)
        and base + trace.offset() + reach.most < low)
      or (bounds.high is some(high) and base + trace.offset() + reach.least > high)
    (:replaced(_, :text(text)), :equals(wanted)) => text != wanted or trace.adjustments is not none
    else => true
  }
}
