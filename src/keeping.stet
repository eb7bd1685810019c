// What a creature has to set or clear itself, to have the same values under another parent.
part proofs/keeping

import ./bestiary { Bestiary }
import ./changes { Refusal }
import ./fields { Setting, Trace }
import ./numbers
import ./records { Record, Row }

// Where each of a creature's values comes from. It leaves out the fields that were never mentioned.
pub type Traces = Map<Text, Trace>

// Resolves every field for the last record of a line of descent.
pub fn traces_of(line: [Row]) -> Traces {
  claim every all: Bestiary {
    if all.is_resolved() and is_line(all, line) { are_traces_of(result, all, line.last()?.name) }
  }

  var traces = Map<Text, Trace>()
  for at, row in line {
    invariant every all: Bestiary {
      if all.is_resolved() and is_line(all, line) {
        are_traces_of(traces, all, line[..at].last()?.name)
      }
    }

    pass_down(edit traces, row)
  }

  traces
}

fn pass_down(edit traces: Traces, row: Row) {
  claim every field: Text {
    above = trace_in(old traces, field)
    fields.passes_on(above, row.name, row.record.setting(field), trace_in(traces, field))
  }

  for field, setting in row.record.settings {
    traces[field] = trace_in(traces, field).passed_to(row.name, setting)
  }
}

// Whether these are the bestiary's records, from one with no parent down, each the next one's
// parent.
spec fn is_line(all: Bestiary, line: [Row]) -> Bool {
  every at, row in line {
    all.has(row.name, row.record) and row.record.parent == line[..at].last()?.name
  }
}

spec fn are_traces_of(traces: Traces, all: Bestiary, name: Text?) -> Bool {
  every field: Text { trace_in(traces, field) == all.trace(name, field) }
}

fn trace_in(traces: Traces, field: Str) -> Trace { traces.get(field) else Trace {} }

// Has the record set each value that it `had`, and wouldn't get from a parent with the traces
// `above`. It also clears each field that was cleared, and would get a value.
pub fn with_values_kept(name: Str, take record: Record, had: Traces, above: Traces) -> Record {
  claim if succeeds {
    every field: Text {
      was = (old record).setting(field)
      is_kept(was, result.setting(field), trace_in(had, field), trace_in(above, field))
    }
  }

  claim succeeds == every field: Text {
    can_keep((old record).setting(field), trace_in(had, field), trace_in(above, field))
  }

  for field, trace in had {
    invariant every other: Text {
      was = (old record).setting(other)
      if had.has(other) and not _rest.has(other) {
        is_kept(was, record.setting(other), trace_in(had, other), trace_in(above, other))
          and can_keep(was, trace_in(had, other), trace_in(above, other))
      } else {
        record.setting(other) == was
      }
    }

    record.assign(field, kept(name, field, record.setting(field), trace, trace_in(above, field)))
  }

  record
}

fn kept(name: Str, field: Str, setting: Setting, had: Trace, above: Trace) -> Setting {
  claim succeeds == can_keep(setting, had, above)
  claim if succeeds { is_kept(setting, result, had, above) }

  value = had.value()
  if above.passed_to(name, setting).value() == value { return setting }

  match value {
    :nothing => if had.origin is :cleared(_) { :clear } else { setting }
    :text(text) => :replace(:text(text))
    :number(number) => {
      amount = numbers.settable(number) else fail Refusal.cannot_keep(name, field, number)
      :replace(:number(amount))
    }
  }
}

// Whether a setting gives the value of `had`, under a parent whose trace is `above`.
spec fn gives(above: Trace, setting: Setting, had: Trace) -> Bool {
  match setting {
    :inherit => above.has_same_value(had)
    :replace(:number(number)) => had.number() == number
    :replace(:text(text)) => had.text() == text
    :clear => not had.has_value()
    :adjust(amount) => above.number() is some(base) and had.number() == base + amount
    :scale(factor) => above.number() is some(base)
      and not numbers.is_too_large(numbers.product(base, factor))
      and had.number() == numbers.product(base, factor)
  }
}

// Whether a setting gives any value at all, under a parent whose trace is `above`.
spec fn gives_a_value(above: Trace, setting: Setting) -> Bool {
  match setting {
    :inherit => above.has_value()
    :replace(_) => true
    :clear => false
    :adjust(_) => above.number() is not none
    :scale(factor) =>
      above.number() is some(base) and not numbers.is_too_large(numbers.product(base, factor))
  }
}

// A value that a plain move would change or lose is set, and a cleared field that it would give a
// value is cleared. Any other setting stays as it was.
pub spec fn is_kept(was: Setting, now: Setting, had: Trace, above: Trace) -> Bool {
  if had.has_value() and not gives(above, was, had) {
    now is :replace(_) and gives(above, now, had)
  } else if had.origin is :cleared(_) and gives_a_value(above, was) {
    now is :clear
  } else {
    now == was
  }
}

pub spec fn can_keep(setting: Setting, had: Trace, above: Trace) -> Bool {
  number = had.number() else return true
  gives(above, setting, had) or numbers.is_settable(number)
}
