// Runs a search, one filter at a time.
import ./catalog { Catalog }
import ./downward
import ./query { Candidate, Filter }
import ./upward

pub type Strategy = descend | upward

// Returns the records that pass every filter, in order of name.
pub fn search(edit catalog: Catalog, filters: [Filter], strategy: Strategy) -> List<Candidate> {
  var candidates: List<Candidate>? = none  // Until a filter has run, every record is one.
  for filter in filters {
    candidates = match strategy {
      :descend => intersect(candidates, downward.find(edit catalog, filter))
      :upward => upward.check(edit catalog, filter, candidates else everything(edit catalog))
    }
  }

  var found = candidates else everything(edit catalog)
  found.sort_by(candidate => candidate.name[..])
  found
}

fn everything(edit catalog: Catalog) -> List<Candidate> {
  catalog.rows().map(row => Candidate { name: row.name, record: row.record })
}

// Keeps the candidates that a descent found too, with the traces from both.
fn intersect(take candidates: List<Candidate>?, take found: List<Candidate>) -> List<Candidate> {
  earlier = candidates else return found
  traces_by_name = Map.of(earlier, candidate => (copy candidate.name, copy candidate.traces))
  var both = found
  both.retain(candidate => traces_by_name.has(candidate.name))
  for edit candidate in both {
    for field, trace in traces_by_name[candidate.name] { candidate.traces[field] = trace }
  }

  both
}
