// Checks candidates by going up through their ancestors. Each ancestor is read at most once for a
// filter, however many candidates share it.
import ./bestiary { Bestiary }
import ./catalog { Catalog }
import ./conditions { Condition }
import ./fields { Link, Trace }
import ./query { Candidate, Filter, names }
import ./records { Totals }

// Returns the candidates that pass the filter.
pub fn check(
  edit catalog: Catalog,
  filter: Filter,
  take candidates: List<Candidate>,
) -> List<Candidate> {
  claim every all: Bestiary {
    if succeeds and all.was_read() and all.confirms(old candidates) {
      keeps_just_those_passing(all, filter, old candidates, result)
    }
  }

  match filter {
    :meets(condition) => check_condition(edit catalog, condition, candidates)
    :under(name) => check_ancestry(edit catalog, name, candidates)
  }
}

spec fn keeps_just_those_passing(
  all: Bestiary,
  filter: Filter,
  candidates: [Candidate],
  kept: [Candidate],
) -> Bool {
  all.confirms(kept) and names(kept) == names(candidates).filter(name => all.passes(name, filter))
}

// Estimates how many ancestors `check` reads, for candidates of average depth.
pub fn cost(totals: Totals, candidates: Int) -> Int {
  if candidates == 0 { return 0 }
  average = candidates.mul_div(totals.ancestors, totals.records, :up)
    else panic("each candidate is a record")
  min(average, totals.templates)
}

fn check_condition(
  edit catalog: Catalog,
  condition: Condition,
  take candidates: List<Candidate>,
) -> List<Candidate> {
  claim every all: Bestiary {
    if succeeds and all.was_read() and all.confirms(old candidates) {
      keeps_just_those_passing(all, :meets(condition), old candidates, result)
    }
  }

  var known = Map<Text, Trace>(), kept = List<Candidate>()
  for at, candidate in take candidates {
    invariant every all: Bestiary {
      if all.was_read() and all.confirms(old candidates) {
        are_true_traces(known, all, condition.field)
          and keeps_just_those_passing(all, :meets(condition), (old candidates)[..at], kept)
      }
    }

    setting = candidate.record.setting(condition.field)
    parent = if setting.cuts_off() { none } else { candidate.record.parent }
    inherited = resolve(edit catalog, parent, condition.field, edit known)
    trace = inherited.passed_to(candidate.name, setting)
    if condition.test.accepts(trace.value()) {
      var passed = candidate
      passed.traces[condition.field] = trace
      kept.push(passed)
    }
  }

  kept
}

// Goes up from `name` to the first record whose trace is known or needs no parent, and back down.
fn resolve(edit catalog: Catalog, name: Text?, field: Str, edit known: Map<Text, Trace>) -> Trace {
  claim every all: Bestiary {
    if succeeds and all.was_read() and are_true_traces(old known, all, field) {
      result == all.trace(name, field) and are_true_traces(known, all, field)
    }
  }

  var climbed = List<Link>(), trace = Trace {}, next = name
  while next is some(current) {
    invariant climbed.first()?.name == name or (climbed.is_empty() and next == name)
    invariant every all: Bestiary {
      if all.was_read() { leads_to(climbed, all.trace(next, field), all, field) }
    }

    if known.get(current) is some(found) {
      trace = found
      break
    }

    record = catalog.get(current)
    setting = record.setting(field)
    climbed.push(Link { name: current, setting })
    next = if setting.cuts_off() { none } else { record.parent }
  }

  for at, link in reverse climbed {
    invariant every all: Bestiary {
      if all.was_read() and are_true_traces(old known, all, field) {
        are_true_traces(known, all, field)
          and leads_to(climbed[..at], trace, all, field)
          and (at > 0 or trace == all.trace(name, field))
      }
    }

    trace = trace.passed_to(link.name, link.setting)
    known[link.name] = trace
  }

  trace
}

spec fn are_true_traces(known: Map<Text, Trace>, all: Bestiary, field: Str) -> Bool {
  every name, trace in known { trace == all.trace(name, field) }
}

// Whether each creature that was climbed gets its trace from the next, and the last from `top`.
spec fn leads_to(climbed: [Link], top: Trace, all: Bestiary, field: Str) -> Bool {
  every at, link in climbed {
    above = if climbed.get(at + 1) is some(next) { all.trace(next.name, field) } else { top }
    fields.passes_on(above, link.name, link.setting, all.trace(link.name, field))
  }
}

fn check_ancestry(
  edit catalog: Catalog,
  top: Str,
  take candidates: List<Candidate>,
) -> List<Candidate> {
  claim every all: Bestiary {
    if succeeds and all.was_read() and all.confirms(old candidates) {
      keeps_just_those_passing(all, :under(top), old candidates, result)
    }
  }

  var leads_to_top = Map<Text, Bool>(), kept = List<Candidate>()
  leads_to_top[top] = true
  for at, candidate in take candidates {
    invariant every all: Bestiary {
      if all.was_read() and all.confirms(old candidates) {
        are_marked_right(leads_to_top, all, top)
          and keeps_just_those_passing(all, :under(top), (old candidates)[..at], kept)
      }
    }

    if climb(edit catalog, candidate.record.parent, top, edit leads_to_top) { kept.push(candidate) }
  }

  kept
}

// Whether `name` is `top` or one of its descendants. It notes that for each record on the way up.
fn climb(edit catalog: Catalog, name: Text?, top: Str, edit leads_to_top: Map<Text, Bool>) -> Bool {
  proved require leads_to_top.has(top)
  claim leads_to_top.has(top)
  claim every all: Bestiary {
    if succeeds and all.was_read() and are_marked_right(old leads_to_top, all, top) {
      result == reaches(all, name, top) and are_marked_right(leads_to_top, all, top)
    }
  }

  var climbed = List<Text>(), is_under = false, next = name
  while next is some(current) {
    invariant not is_under
    invariant every all: Bestiary {
      if all.was_read() {
        reaches(all, name, top) == reaches(all, next, top)
          and every each in climbed { reaches(all, each, top) == reaches(all, name, top) }
      }
    }

    if leads_to_top.get(current) is some(found) {
      is_under = found
      break
    }

    climbed.push(current)
    next = catalog.get(current).parent
  }

  for each in climbed { leads_to_top[each] = is_under }

  is_under
}

spec fn reaches(all: Bestiary, name: Text?, top: Str) -> Bool {
  name is some(start) and (start == top or all.is_under(start, top))
}

spec fn are_marked_right(leads_to_top: Map<Text, Bool>, all: Bestiary, top: Str) -> Bool {
  every name, is_under in leads_to_top { is_under == reaches(all, name, top) }
}
