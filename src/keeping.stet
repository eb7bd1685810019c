// What a creature has to set itself, to have the same values under another parent.
import ./catalog { Record, Row }
import ./changes { Refusal }
import ./fields { Trace, Value }
import ./numbers

// Where each of a creature's values comes from. It leaves out the fields that were never mentioned.
pub type Traces = Map<Text, Trace>

// Resolves every field for the last record of a line of descent.
pub fn traces_of(line: [Row]) -> Traces {
  var traces = Map<Text, Trace>()
  for row in line {
    for field, setting in row.record.settings {
      traces[field] = trace_in(traces, field).passed_to(row.name, setting)
    }
  }

  traces
}

fn trace_in(traces: Traces, field: Str) -> Trace { traces.get(field) else Trace {} }

// Has the record set each value that it `had`, and wouldn't get from a parent with the traces
// `above`.
pub fn with_values_kept(name: Str, take record: Record, had: Traces, above: Traces) -> Record {
  for field, trace in had {
    value = trace.value()
    moved = trace_in(above, field).passed_to(name, record.setting(field))
    if moved.value() == value { continue }

    own: Value = match value {
      :nothing => continue
      :text(text) => :text(text)
      :number(number) =>
        :number(numbers.settable(number) else fail Refusal.cannot_keep(name, field, number))
    }

    record.assign(field, :replace(own))
  }

  record
}
