// Words results for the user.
import ./catalog { Row }
import ./changes { Refusal }
import ./fields { Link, Trace }

// Describes the last record of a line of descent, with every field that the line mentions.
pub fn creature(line: [Row]) -> Text {
  names = line.map(row => row.name).reversed()
  var out = "{names.join(" < ")}\n"
  for field in Set.of(line.flat_map(row => row.record.settings.keys())).keys().sorted() {
    links = line.map(row => Link { name: row.name, setting: row.record.setting(field) })
    trace = fields.trace_down(Trace {}, links)
    var sources: List<Text> = [origin(trace)]
    start = links.find_last_where(link => link.setting.cuts_off()) else 0
    for link in links[start..] {
      if link.setting is :adjust(amount) { sources.push("{signed(amount)} from {link.name}") }
    }

    out.add("  {field_value(field, trace)} ({sources.join(", ")})\n")
  }

  out
}

fn field_value(field: Str, trace: Trace) -> Text {
  match trace.value() {
    :number(number) => "{field} = {number}"
    :text(text) => "{field} = {text}"
    :nothing => "{field} has no value"
  }
}

fn origin(trace: Trace) -> Text {
  match trace.origin {
    :unset => "never set"
    :cleared(by) => "cleared by {by}"
    :replaced(by, _) if trace.adjustments is none => "from {by}"
    :replaced(by, :number(base)) => "{base} from {by}"
    :replaced(by, :text(text)) => "the text {text} from {by}"
  }
}

fn signed(amount: i128) -> Text {
  if amount < 0 { "{amount}" } else { "+{amount}" }
}

pub fn refusal(reason: Refusal) -> Text {
  match reason {
    :unknown(name) => "there's no creature called {name}"
    :name_taken(name) => "there's already a creature called {name}"
    :would_loop(name, parent) => "basing {name} on {parent} would form a loop"
    :has_child(name, child) => "{name} can't be removed, since {child} is based on it"
  }
}
