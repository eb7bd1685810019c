// Words results and failures for the user. Bad input and a failed read or write bring their own
// messages.
import ./blocks { Damaged }
import ./changes { Refusal }
import ./conditions { Bounds }
import ./exports { Unloadable }
import ./fields { Adjustments, Link, Trace }
import ./home { FolderProblem }
import ./index { ExplicitText }
import ./numbers { Factor, Number, written }
import ./planner { Step }
import ./query { Candidate, Filter }
import ./records { Row }

// Describes the last record of a line of descent, with every field that the line mentions.
pub fn creature(line: [Row]) -> Text {
  names = line.map(row => row.name).reversed()
  var out = "{names.join(" < ")}\n"
  for field in Set.of(line.flat_map(row => row.record.settings.keys())).keys().sorted() {
    links = line.map(row => Link { name: row.name, setting: row.record.setting(field) })
    out.add("  {with_each_source(field, links)}\n")
  }

  out
}

fn with_each_source(field: Str, links: [Link]) -> Text {
  // The number that's printed is what the steps after it come to, and each is named with its
  // creature. If they grow too large, it says where.
  claim every top in 0..links.size {
    if fields.is_last_cut(links, top) and links[top].setting is :replace(:number(base)) {
      below = links[top + 1..]
      is_adjusted = below.any(link => link.setting is not :inherit)
      sources = (if is_adjusted { written(base) + " " } else { "" })
        + "from "
        + links[top].name
        + listing(below)
      result == match fields.by_hand(base, below) {
        :number(number) => opening(field, number) + sources + ")"
        :too_large(by) => field + " has no value (" + sources + "; grew too large at " + by + ")"
      }
    }
  }

  claim every top in 0..links.size {
    if fields.is_last_cut(links, top) and links[top].setting is :clear {
      result
        == field + " has no value (cleared by " + links[top].name + listing(links[top + 1..]) + ")"
    }
  }

  trace = fields.trace_down(Trace {}, links)
  top = links.find_last_where(link => link.setting.cuts_off())
  below = links[(top else -1) + 1..]
  is_adjusted = below.any(link => link.setting.is_adjustment())
  source = if top is some(at) { origin(links[at], is_adjusted) } else { "never set" }
  ending = if trace.origin is :too_large(by) { "; grew too large at {by}" } else { "" }
  "{field_value(field, trace)} ({source}{adjustments(below)}{ending})"
}

fn adjustments(links: [Link]) -> Text {
  claim result == listing(links)

  var out = ""
  for link in links {
    match link.setting {
      :adjust(amount) => out.add(", {signed(amount)} from {link.name}")
      :scale(factor) => out.add(", {times(factor)} from {link.name}")
      :inherit | :replace(_) | :clear => {}
    }
  }

  out
}

// One line for each match, with the fields that were tested.
pub fn matches(found: [Candidate]) -> Text {
  var out = ""
  for candidate in found {
    out.add(candidate.name)
    for at, field in candidate.traces.keys().sorted() {
      out.add(if at == 0 { ": " } else { "; " })
      out.add(with_summed_sources(field, candidate.traces[field]))
    }

    out.add("\n")
  }

  out
}

// Each run of additions is added up, since listing them for every match in a long line of descent
// would fill the output.
fn with_summed_sources(field: Str, trace: Trace) -> Text {
  // The number that's printed is the trace's, and so are the steps after it.
  claim if trace.number() is some(number) and steps_of(trace, false) is some(steps) {
    result == opening(field, number) + steps + ")"
  }

  var parts: List<Text> = [")"], rest = trace, is_scaled = false  // The last part comes first.
  while rest.origin is :scaled(scaling) {
    invariant (steps_of(trace, false) is none) == (steps_of(rest, is_scaled) is none)
    invariant if (steps_of(trace, false), steps_of(rest, is_scaled)) is (some(all), some(first)) {
      all + ")" == first + last_first(parts)
    }

    parts.push(", {times(scaling.factor)} from {scaling.by}{run(rest.adjustments)}")
    (rest, is_scaled) = (scaling.above, true)
  }

  :replaced(name, value) = rest.origin else panic("a match has a value")
  top = Link { name, setting: :replace(value) }
  var out = "{field_value(field, trace)} ({origin(top, is_scaled or rest.adjustments is not none)}"
  out.add(run(rest.adjustments))
  spec start = out
  for at, part in reverse parts {
    invariant out + last_first(parts[..at]) == start + last_first(parts)

    out.add(part)
  }

  out
}

fn run(adjustments: Adjustments?) -> Text {
  claim result == summed(adjustments)

  made = adjustments else return ""
  count = if made.count > 1 { "{made.count} adjustments down to " } else { "" }
  ", {signed(made.total)} from {count}{made.last_by}"
}

// The number that was set, and then each scaling and each run of additions, in order.
spec fn steps_of(trace: Trace, is_scaled_below: Bool) -> [u8]? {
  match trace.origin {
    :replaced(by, :number(base)) => {
      is_adjusted = is_scaled_below or trace.adjustments is not none
      (if is_adjusted { written(base) + " " } else { "" })
        + "from "
        + by
        + summed(trace.adjustments)
    }
    :scaled(scaling) => (try steps_of(scaling.above, true))
      + multiplication(scaling.factor)
      + scaling.by
      + summed(trace.adjustments)
    else => none
  }
}

spec fn last_first(parts: [Text]) -> [u8] {
  last = parts.last() else return []
  last + last_first(parts[..parts.size - 1])
}

spec fn summed(adjustments: Adjustments?) -> [u8] {
  made = adjustments else return []
  addition(made.total)
    + (if made.count > 1 { signed_decimal(made.count) + " adjustments down to " } else { "" })
    + made.last_by
}

spec fn opening(field: Str, value: Int) -> [u8] { field + " = " + written(value) + " (" }

spec fn addition(amount: Int) -> [u8] {
  (if amount < 0 { ", " } else { ", +" }) + written(amount) + " from "
}

spec fn multiplication(factor: Int) -> [u8] {
  ", *" + written(factor) + (if factor % 120 == 0 { " from " } else { " rounded down from " })
}

// Every adjustment of a line, in order.
spec fn listing(links: [Link]) -> [u8] {
  links.flat_map(link => match link.setting {
    :adjust(amount) => addition(amount) + link.name
    :scale(factor) => multiplication(factor) + link.name
    else => []
  })
}

pub fn plan(steps: [Step]) -> Text {
  var out = ""
  for step in steps {
    choice = match step.way {
      :descend(cost) => "descend (reads at most {cost}, against about {step.upward_cost} upward)"
      :upward => "check upward (reads about {step.upward_cost})"
    }

    out.add("# {filter_text(step.filter)}: {choice}: read {step.reads}, kept {step.kept}\n")
  }

  out
}

fn filter_text(filter: Filter) -> Text {
  match filter {
    :under(name) => "under {name}"
    :meets(condition) => match condition.test {
      :equals(text) => "{condition.field} = {text}"
      :within(bounds) => bounds_text(condition.field, bounds)
    }
  }
}

fn bounds_text(field: Str, bounds: Bounds) -> Text {
  if bounds.low is some(only) and bounds.high == only { return "{field} = {numbers.text(only)}" }

  match (
    bounds.low.map(low => simplest_end(low, -1)),
    bounds.high.map(high => simplest_end(high, 1)),
  ) {
    (some((low, or_low)), some((high, or_high))) => "{low} <{or_low} {field} <{or_high} {high}"
    (some((low, or_low)), none) => "{field} >{or_low} {low}"
    (none, some((high, or_high))) => "{field} <{or_high} {high}"
    (none, none) => "{field} is a number"
  }
}

// Returns the end and "=", unless the next number outward is simpler: <= 3599/120 is < 30.
fn simplest_end(end: Number, outward: Int) -> (Text, Text) {
  if numbers.denominator(end + outward) < numbers.denominator(end) {
    (numbers.text(end + outward), "")
  } else {
    (numbers.text(end), "=")
  }
}

fn field_value(field: Str, trace: Trace) -> Text {
  match trace.value() {
    :number(number) => "{field} = {numbers.text(number)}"
    :text(text) => "{field} = {text}"
    :nothing => "{field} has no value"
  }
}

// For the record that replaces or clears the field.
fn origin(top: Link, is_adjusted: Bool) -> Text {
  match top.setting {
    :replace(_) if not is_adjusted => "from {top.name}"
    :replace(:number(base)) => "{numbers.text(base)} from {top.name}"
    :replace(:text(text)) => "the text {text} from {top.name}"
    :clear => "cleared by {top.name}"
    :inherit | :adjust(_) | :scale(_) => panic("a value begins where it's replaced or cleared")
  }
}

fn times(factor: Factor) -> Text {
  "*{numbers.text(factor)}{if numbers.rounds(factor) { " rounded down" } else { "" }}"
}

fn signed(amount: Number) -> Text {
  if amount < 0 { numbers.text(amount) } else { "+{numbers.text(amount)}" }
}

pub fn warning(found: ExplicitText) -> Text {
  "warning: {found.name} sets {found.field} to the text {found.text}, and texts weren't compared"
}

pub fn passed_check(creatures: Int) -> Text {
  "ok: {creatures.with_noun("creature", "creatures")}\n"
}

pub fn folder_problem(folder: Str, problem: FolderProblem) -> Text {
  match problem {
    :no_store => "{folder} has no bestiary. Make one with init"
    :already_a_store => "{folder} already has a bestiary"
    :not_empty => "{folder} already has other files"
    :replaced => "{folder} was replaced or removed while this command ran"
  }
}

pub fn damage(folder: Str, found: Damaged) -> Text { "{folder} is damaged: {found.problem}" }

pub fn cannot_export(found: Unloadable) -> Text {
  (name, why) = (found.name, "that wouldn't load ({found.reason.message})")
  problem = match found.part {
    :name => "a creature has a name {why}"
    // This flaw's own message says how to divide, which is no help with a field that's saved.
    :field(field, :star_or_slash_last) =>
      "{name} has the field {field}, whose name can no longer end in * or /"
    :field(..) => "{name} has a field {why}"
    :text(field) => "{name} sets {field} to a text {why}"
  }

  advice = match found.part {
    :name => "Add it again under another name, reparent any children, and remove it first"
    :field(..) => "Remove it with --inherit first"
    :text(_) => "Give it a new value with set, or remove it with --inherit first"
  }

  "can't export, since {problem}. {advice}"
}

// `line` is the line of a script that was refused.
pub fn refusal(reason: Refusal, line: Int? = none) -> Text {
  place = if line is some(number) { "line {number}: " } else { "" }
  place + match reason {
    :unknown(name) => "there's no creature called {name}"
    :name_taken(name) => "there's already a creature called {name}"
    :would_loop(name, parent) => "basing {name} on {parent} would form a loop"
    :has_child(name, child) => "{name} can't be removed, since {child} is based on it"
    :would_lose(name, field, value) => {
      setting = match value {
        some(:number(number)) => "sets it to {numbers.text(number)}"
        some(:text(text)) => "sets it to the text {text}"
        none => "clears it"
      }

      advice = "Give it a new value, or use --inherit first"
      "{field} can't be adjusted, since {name} {setting}. {advice}"
    }
    :cannot_keep(name, field, number) => {
      problem = "a number that's set, or its numerator, has to fit in 64 bits"
      "{name} can't keep {field} = {numbers.text(number)}, since {problem}"
    }
  }
}
