// Checks candidates by going up through their ancestors. Each ancestor is read at most once for a
// filter, however many candidates share it.
import ./catalog { Catalog, Totals }
import ./conditions { Condition }
import ./fields { Link, Trace }
import ./query { Candidate, Filter }

// Returns the candidates that pass the filter.
pub fn check(
  edit catalog: Catalog,
  filter: Filter,
  take candidates: List<Candidate>,
) -> List<Candidate> {
  match filter {
    :meets(condition) => check_condition(edit catalog, condition, candidates)
    :under(name) => check_ancestry(edit catalog, name, candidates)
  }
}

// Estimates how many ancestors `check` reads, for candidates of average depth.
pub fn cost(totals: Totals, candidates: Int) -> Int {
  if candidates == 0 { return 0 }
  average = candidates.mul_div(totals.ancestors, totals.records, :up)
    else panic("each candidate is a record")
  min(average, totals.templates)
}

fn check_condition(
  edit catalog: Catalog,
  condition: Condition,
  take candidates: List<Candidate>,
) -> List<Candidate> {
  var known = Map<Text, Trace>(), kept = List<Candidate>()
  for candidate in take candidates {
    setting = candidate.record.setting(condition.field)
    parent = if setting.cuts_off() { none } else { candidate.record.parent }
    inherited = resolve(edit catalog, parent, condition.field, edit known)
    trace = inherited.passed_to(candidate.name, setting)
    if condition.test.accepts(trace.value()) {
      var passed = candidate
      passed.traces[condition.field] = trace
      kept.push(passed)
    }
  }

  kept
}

// Goes up from `name` to the first record whose trace is known or needs no parent, and back down.
fn resolve(edit catalog: Catalog, name: Text?, field: Str, edit known: Map<Text, Trace>) -> Trace {
  var climbed = List<Link>(), trace = Trace {}, next = name
  while next is some(current) {
    if known.get(current) is some(found) {
      trace = found
      break
    }

    record = catalog.get(current)
    setting = record.setting(field)
    climbed.push(Link { name: current, setting })
    next = if setting.cuts_off() { none } else { record.parent }
  }

  for link in reverse climbed {
    trace = trace.passed_to(link.name, link.setting)
    known[link.name] = trace
  }

  trace
}

fn check_ancestry(
  edit catalog: Catalog,
  top: Str,
  take candidates: List<Candidate>,
) -> List<Candidate> {
  var leads_to_top = Map<Text, Bool>(), kept = List<Candidate>()
  leads_to_top[top] = true
  for candidate in take candidates {
    var climbed = List<Text>(), is_under = false, next = candidate.record.parent
    while next is some(current) {
      if leads_to_top.get(current) is some(found) {
        is_under = found
        break
      }

      climbed.push(current)
      next = catalog.get(current).parent
    }

    for name in climbed { leads_to_top[name] = is_under }
    if is_under { kept.push(candidate) }
  }

  kept
}
