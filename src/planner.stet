// Runs a search, one filter at a time.
import ./catalog { Catalog }
import ./query { Candidate, Filter }
import ./upward

// Returns the records that pass every filter, in order of name.
pub fn search(edit catalog: Catalog, filters: [Filter]) -> List<Candidate> {
  var candidates = catalog.rows().map(row => Candidate { name: row.name, record: row.record })
  for filter in filters { candidates = upward.check(edit catalog, filter, candidates) }
  candidates
}
