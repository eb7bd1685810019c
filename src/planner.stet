// Runs a search one filter at a time, and chooses which filter is next and which way to run it.
// Costs are counted in records read. The choice never changes the answer.
import ./bestiary { Bestiary }
import ./catalog { Catalog }
import ./changes { Refusal }
import ./downward
import ./index { ExplicitText }
import ./query { Candidate, Filter, names }
import ./records { Totals }
import ./upward

// Estimating a descent reads the index, so every filter is tried with a small limit first. A
// selective filter is then found without counting all the matches of the others.
const first_limit = 64
const limit_growth = 8

pub type Strategy = auto | descend | upward

// A descent's `cost` is the most that it can read.
pub type Way = descend(cost: Int) | upward

// What was done for one filter.
pub data Step { filter: Filter, way: Way, upward_cost: Int, reads: Int, kept: Int }

// `found` is in order of name.
pub data Answer { found: List<Candidate>, steps: List<Step> }

// Finds the records that pass every filter.
pub fn search(edit catalog: Catalog, filters: [Filter], strategy: Strategy) -> Answer {
  // Whatever the plan, the answer is the one from resolving every creature.
  claim every all: Bestiary {
    if succeeds and all.was_indexed() { all.is_answer(filters, result.found) }
  }

  // It's only refused for a name that it was given, and that has no record.
  claim if fails Refusal(reason) {
    reason is :unknown(name)
      and filters.has(:under(name))
      and Catalog.find(name: name) returned none
  }

  for filter in filters {
    if filter is :under(name) { _ = changes.existing(edit catalog, name) }
  }

  var candidates: List<Candidate>? = none  // Until a filter has run, every record is one.
  var remaining = copy filters, steps = List<Step>()
  spec var applied: [Filter] = []
  while not remaining.is_empty() {
    invariant every filter: Filter {
      filters.has(filter) == (applied.has(filter) or remaining.has(filter))
    }

    invariant every all: Bestiary {
      if all.was_indexed() { stands_for(all, applied, candidates) }
    }

    upward_cost = cost_of_checking(catalog.totals, candidates?.size)
    (at, way) = match strategy {
      :auto => choose(edit catalog, remaining, upward_cost)
      :descend => choose(edit catalog, remaining, Int.max_value())
      :upward => (0, :upward)
    }

    filter = remaining.remove(at)
    reads_before = catalog.reads
    kept = match way {
      :descend(_) => intersect(candidates, downward.find(edit catalog, filter))
      :upward => upward.check(edit catalog, filter, candidates else everything(edit catalog))
    }

    spec applied = applied + [filter]
    steps.push(Step {
      filter,
      way,
      upward_cost,
      reads: catalog.reads - reads_before,
      kept: kept.size,
    })

    candidates = kept
  }

  found = candidates else everything(edit catalog)
  prove every all: Bestiary {
    if all.was_indexed() { all.is_answer(filters, found) }
  }

  Answer { found: in_order_of_name(found), steps }
}

// A text meets no comparison with a number. So for each filter that makes one, this returns a text
// that some record gives its field, if any does.
pub fn uncompared_texts(edit catalog: Catalog, filters: [Filter]) -> List<ExplicitText> {
  // Each text is really set, and a field that's compared is left out only if nothing sets it to
  // one. Then no creature has a text there, as `every_text_is_set` shows.
  claim every all: Bestiary {
    if succeeds and all.had_texts_looked_up() {
      (every text in result { all.has_text(text) }) and every filter in filters {
        if filter is :meets(condition) and condition.test is :within(_) {
          all.sets_no_text(condition.field) or any text in result { text.field == condition.field }
        }
      }
    }
  }

  var texts = List<ExplicitText>()
  for filter in filters {
    if filter is :meets(condition) and condition.test is :within(_) {
      if catalog.first_text(condition.field) is some(text) { texts.push(text) }
    }
  }

  texts
}

fn in_order_of_name(take found: List<Candidate>) -> List<Candidate> {
  claim every name: Text { names(result).has(name) == names(old found).has(name) }
  claim every all: Bestiary {
    if all.confirms(old found) { all.confirms(result) }
  }

  found.sort_by(candidate => candidate.name[..])
  found
}

spec fn stands_for(all: Bestiary, applied: [Filter], candidates: List<Candidate>?) -> Bool {
  if candidates is some(found) { all.is_answer(applied, found) } else { applied.is_empty() }
}

// With no candidates yet, checking upward begins by reading every record.
fn cost_of_checking(totals: Totals, candidates: Int?) -> Int {
  count = candidates else return totals.records + upward.cost(totals, totals.records)
  upward.cost(totals, count)
}

// Chooses the filter with the cheapest descent, if that costs less than `upward_cost`. Otherwise
// the first filter is checked upward. Returns the filter's position.
fn choose(edit catalog: Catalog, filters: [Filter], upward_cost: Int) -> (Int, Way) {
  var limit = min(first_limit, upward_cost)
  loop {
    var best: (Int, Int)? = none
    for at, filter in filters {
      if downward.cost(edit catalog, filter, best?.1 else limit) is some(cost) { best = (at, cost) }
    }

    if best is some((at, cost)) { return (at, :descend(cost)) }
    if limit == upward_cost { return (0, :upward) }
    limit = if limit < upward_cost / limit_growth { limit * limit_growth } else { upward_cost }
  }
}

fn everything(edit catalog: Catalog) -> List<Candidate> {
  claim every all: Bestiary {
    if succeeds and all.was_indexed() { all.is_answer([], result) }
  }

  catalog.rows().map(row => Candidate { name: row.name, record: row.record })
}

// Keeps the candidates that a descent found too, with the traces from both.
fn intersect(take candidates: List<Candidate>?, take found: List<Candidate>) -> List<Candidate> {
  claim every name: Text {
    names(result).has(name)
      == (names(old found).has(name)
        and (old candidates is not some(earlier) or names(earlier).has(name)))
  }

  claim every all: Bestiary {
    if all.confirms(old found) and all.confirms(old candidates else []) { all.confirms(result) }
  }

  earlier = candidates else return found
  traces_by_name = Map.of(earlier, candidate => (copy candidate.name, copy candidate.traces))
  var both = found
  both.retain(candidate => traces_by_name.has(candidate.name))
  for edit candidate in both {
    for field, trace in traces_by_name[candidate.name] { candidate.traces[field] = trace }
  }

  both
}
