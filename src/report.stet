// Words results for the user.
import ./catalog { Row }
import ./changes { Refusal }
import ./conditions { Bounds }
import ./fields { Link, Trace }
import ./planner { Step }
import ./query { Candidate, Filter }

// Describes the last record of a line of descent, with every field that the line mentions.
pub fn creature(line: [Row]) -> Text {
  names = line.map(row => row.name).reversed()
  var out = "{names.join(" < ")}\n"
  for field in Set.of(line.flat_map(row => row.record.settings.keys())).keys().sorted() {
    links = line.map(row => Link { name: row.name, setting: row.record.setting(field) })
    trace = fields.trace_down(Trace {}, links)
    var sources: List<Text> = [origin(trace)]
    start = links.find_last_where(link => link.setting.cuts_off()) else 0
    for link in links[start..] {
      if link.setting is :adjust(amount) { sources.push("{signed(amount)} from {link.name}") }
    }

    out.add("  {field_value(field, trace)} ({sources.join(", ")})\n")
  }

  out
}

// One line for each match, with the fields that were tested. Several adjustments are added up,
// since listing them for every match in a long line of descent would fill the output.
pub fn matches(found: [Candidate]) -> Text {
  var out = ""
  for candidate in found {
    out.add(candidate.name)
    for at, field in candidate.traces.keys().sorted() {
      trace = candidate.traces[field]
      out.add(if at == 0 { ": " } else { "; " })
      out.add("{field_value(field, trace)} ({origin(trace)}")
      if trace.adjustments is some(made) {
        out.add(", {signed(made.total)} from ")
        if made.count > 1 { out.add("{made.count} adjustments down to ") }
        out.add(made.last_by)
      }

      out.add(")")
    }

    out.add("\n")
  }

  out
}

pub fn plan(steps: [Step]) -> Text {
  var out = ""
  for step in steps {
    choice = match step.way {
      :descend(cost) => "descend (reads at most {cost}, against about {step.upward_cost} upward)"
      :upward => "check upward (reads about {step.upward_cost})"
    }

    out.add("# {filter_text(step.filter)}: {choice}: read {step.reads}, kept {step.kept}\n")
  }

  out
}

fn filter_text(filter: Filter) -> Text {
  match filter {
    :under(name) => "under {name}"
    :meets(condition) => match condition.test {
      :equals(text) => "{condition.field} = {text}"
      :within(bounds) => bounds_text(condition.field, bounds)
    }
  }
}

fn bounds_text(field: Str, bounds: Bounds) -> Text {
  match (bounds.low, bounds.high) {
    (some(low), some(high)) if low == high => "{field} = {low}"
    (some(low), some(high)) => "{low} <= {field} <= {high}"
    (some(low), none) => "{field} >= {low}"
    (none, some(high)) => "{field} <= {high}"
    (none, none) => "{field} is a number"
  }
}

fn field_value(field: Str, trace: Trace) -> Text {
  match trace.value() {
    :number(number) => "{field} = {number}"
    :text(text) => "{field} = {text}"
    :nothing => "{field} has no value"
  }
}

fn origin(trace: Trace) -> Text {
  match trace.origin {
    :unset => "never set"
    :cleared(by) => "cleared by {by}"
    :replaced(by, _) if trace.adjustments is none => "from {by}"
    :replaced(by, :number(base)) => "{base} from {by}"
    :replaced(by, :text(text)) => "the text {text} from {by}"
  }
}

fn signed(amount: i128) -> Text {
  if amount < 0 { "{amount}" } else { "+{amount}" }
}

pub fn refusal(reason: Refusal) -> Text {
  match reason {
    :unknown(name) => "there's no creature called {name}"
    :name_taken(name) => "there's already a creature called {name}"
    :would_loop(name, parent) => "basing {name} on {parent} would form a loop"
    :has_child(name, child) => "{name} can't be removed, since {child} is based on it"
  }
}
