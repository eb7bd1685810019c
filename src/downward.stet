// Finds all the records that pass a filter, by going down from where they get their value.
part proofs/downward

import ./bestiary { Bestiary }
import ./catalog { Catalog }
import ./conditions { Condition }
import ./descent { Probe }
import ./fields { Trace }
import ./query { Candidate, Filter, names }
import ./records { Record }

pub fn find(edit catalog: Catalog, filter: Filter) -> List<Candidate> {
  claim every all: Bestiary {
    if succeeds and all.was_indexed() { all.is_answer([filter], result) }
  }

  match filter {
    :meets(condition) => find_meeting(edit catalog, condition)
    :under(name) => find_descendants(edit catalog, name)
  }
}

// Returns the most records that `find` would read, or none if that isn't below `limit`. It stops
// reading the index as soon as it knows that.
pub fn cost(edit catalog: Catalog, filter: Filter, limit: Int) -> Int? {
  var reads = 0
  match filter {
    :meets(condition) => catalog.each_seed(condition, seed => {
      reads += seed.reads
      reads < limit
    })
    :under(name) => reads = catalog.get(name).summary.descendants
  }

  if reads < limit { reads } else { none }
}

// A record that a descent has come to, and whose children it has yet to read.
data Visit { name: Text, record: Record, probe: Probe }

// A record gets its value from just one explicit value, so none is found twice.
fn find_meeting(edit catalog: Catalog, condition: Condition) -> List<Candidate> {
  claim every all: Bestiary {
    if succeeds and all.was_indexed() { all.is_answer([:meets(condition)], result) }
  }

  var to_visit = first_visits(edit catalog, condition), found = List<Candidate>()
  spec var visited: [Text] = []
  while to_visit.pop() is some(visit) {
    invariant every all: Bestiary {
      if all.was_indexed() {
        are_true(all, condition, to_visit)
          and all.confirms(found)
          and (every name in names(found) { all.passes(name, :meets(condition)) })
          and (every name in visited {
            if all.passes(name, :meets(condition)) { names(found).has(name) }
          })
          and misses_nothing(all, condition, visited, to_visit)
      }
    }

    add_children(edit catalog, condition, visit, edit to_visit)
    spec visited = visited + [visit.name]
    if visit.probe.is_match() {
      traces: Map<Text, Trace> = Map.of_pairs([(condition.field, visit.probe.trace)])
      spec earlier = names(found)
      found.push(Candidate { name: visit.name, record: visit.record, traces })
      prove names(found) == earlier + visited[visited.size - 1..]
    }
  }

  prove every all: Bestiary {
    if all.was_indexed() {
      every name, _ in all.creatures {
        if all.is_promising(name, condition) { visited.has(name) }
      }
    }
  } by {
    all_were_visited(all, condition, visited)
  }

  found
}

fn first_visits(edit catalog: Catalog, condition: Condition) -> List<Visit> {
  claim every all: Bestiary {
    if succeeds and all.was_indexed() {
      are_true(all, condition, result) and misses_nothing(all, condition, [], result)
    }
  }

  seeds = catalog.seeds(condition)
  var visits = List<Visit>()
  for at, seed in seeds {
    invariant visits.size == at and every done in 0..at { visits[done].name == seeds[done].name }
    invariant every all: Bestiary {
      if all.was_indexed() { are_true(all, condition, visits) }
    }

    visits.push(Visit { name: seed.name, record: catalog.get(seed.name), probe: seed.probe })
  }

  visits
}

// Adds a visit for each child that gets the parent's value, unless its whole family can't match.
fn add_children(
  edit catalog: Catalog,
  condition: Condition,
  parent: Visit,
  edit to_visit: List<Visit>,
) {
  claim (old to_visit).is_prefix_of(to_visit)
  claim every all: Bestiary {
    if succeeds
        and all.was_indexed()
        and is_true(all, condition, parent)
        and are_true(all, condition, old to_visit) {
      are_true(all, condition, to_visit) and every name, _ in all.creatures {
        if all.is_child(name, parent.name) and is_promising_heir(all, name, condition) {
          has_visit(to_visit, name)
        }
      }
    }
  }

  children = children_to_read(edit catalog, condition, parent)
  for at, name in children {
    invariant (old to_visit).is_prefix_of(to_visit)
    invariant every all: Bestiary {
      if all.was_indexed()
          and is_true(all, condition, parent)
          and are_true(all, condition, old to_visit) {
        are_true(all, condition, to_visit) and every done in children[..at] {
          if is_promising_heir(all, done, condition) { has_visit(to_visit, done) }
        }
      }
    }

    record = catalog.get(name)
    probe = parent.probe.down_to(name, record.setting(condition.field)) else continue
    if probe.may_match(record.summary.reach(condition.field)) {
      to_visit.push(Visit { name, record, probe })
    }
  }
}

// If it takes a scaling to match, the children that don't lead to one aren't even read.
fn children_to_read(edit catalog: Catalog, condition: Condition, parent: Visit) -> List<Text> {
  claim every all: Bestiary {
    if succeeds and all.was_indexed() and is_true(all, condition, parent) {
      (every name in result { all.is_child(name, parent.name) })
        and every name, _ in all.creatures {
          if all.is_child(name, parent.name) and is_promising_heir(all, name, condition) {
            result.has(name)
          }
        }
    }
  }

  if parent.probe.may_match_unscaled(parent.record.summary.reach(condition.field)) {
    children_of(edit catalog, parent.name, parent.record)
  } else {
    catalog.scaling_children(parent.name, condition.field)
  }
}

fn find_descendants(edit catalog: Catalog, top: Str) -> List<Candidate> {
  claim every all: Bestiary {
    if succeeds and all.was_indexed() { all.is_answer([:under(top)], result) }
  }

  var to_visit = catalog.children(top), found = List<Candidate>()
  while to_visit.pop() is some(name) {
    invariant every all: Bestiary {
      if all.was_indexed() {
        all.confirms(found)
          and (every each in to_visit { all.is_under(each, top) })
          and (every each in names(found) { all.is_under(each, top) })
          and has_every_child(all, top, names(found), to_visit)
      }
    }

    record = catalog.get(name)
    to_visit.append(children_of(edit catalog, name, record))
    found.push(Candidate { name, record })
  }

  prove every all: Bestiary {
    if all.was_indexed() {
      every name, _ in all.creatures {
        if all.is_under(name, top) { names(found).has(name) }
      }
    }
  } by {
    all_were_found(all, top, names(found))
  }

  found
}

// Most records have no children, and their summaries save a look at the index.
fn children_of(edit catalog: Catalog, name: Str, record: Record) -> List<Text> {
  claim every all: Bestiary {
    if succeeds and all.was_indexed() and all.has(name, record) { all.has_children(name, result) }
  }

  if record.summary.descendants == 0 { [] } else { catalog.children(name) }
}
