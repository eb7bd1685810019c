// Finds all the records that pass a filter, by going down from where they get their value.
import ./catalog { Catalog }
import ./conditions { Condition }
import ./descent { Probe }
import ./query { Candidate, Filter }

pub fn find(edit catalog: Catalog, filter: Filter) -> List<Candidate> {
  match filter {
    :meets(condition) => find_meeting(edit catalog, condition)
    :under(name) => find_descendants(edit catalog, name)
  }
}

// Returns the most records that `find` would read, or none if that isn't below `limit`. It stops
// reading the index as soon as it knows that.
pub fn cost(edit catalog: Catalog, filter: Filter, limit: Int) -> Int? {
  var reads = 0
  match filter {
    :meets(condition) => catalog.each_seed(condition, seed => {
      reads += seed.reads
      reads < limit
    })
    :under(name) => reads = catalog.get(name).summary.descendants
  }

  if reads < limit { reads } else { none }
}

// A record gets its value from just one explicit value, so none is found twice.
fn find_meeting(edit catalog: Catalog, condition: Condition) -> List<Candidate> {
  var seeds = List<(Text, Probe)>()
  catalog.each_seed(condition, seed => {
    seeds.push((seed.name, seed.probe))
    true
  })

  field = condition.field
  var to_visit =
    seeds.map(((name, probe)) => (Candidate { name, record: catalog.get(name) }, probe))
  var found = List<Candidate>()
  while to_visit.pop() is some((candidate, probe)) {
    for name in children_of(edit catalog, candidate) {
      record = catalog.get(name)
      below = probe.down_to(name, record.setting(field)) else continue
      if below.may_match(record.summary.reach(field)) {
        to_visit.push((Candidate { name, record }, below))
      }
    }

    if probe.is_match() {
      found.push(Candidate { ..candidate, traces: Map.of_pairs([(field, probe.trace)]) })
    }
  }

  found
}

fn find_descendants(edit catalog: Catalog, top: Str) -> List<Candidate> {
  var to_visit = catalog.children(top), found = List<Candidate>()
  while to_visit.pop() is some(name) {
    candidate = Candidate { name, record: catalog.get(name) }
    to_visit.append(children_of(edit catalog, candidate))
    found.push(candidate)
  }

  found
}

// Most records have no children, and their summaries save a look at the index.
fn children_of(edit catalog: Catalog, parent: Candidate) -> List<Text> {
  if parent.record.summary.descendants == 0 { [] } else { catalog.children(parent.name) }
}
