// The parts of a search that every way of running it shares.
import ./conditions { Condition }
import ./fields { Trace }
import ./records { Record }

// A search finds the records that pass all of its filters. `under` passes a record's descendants.
pub type Filter = meets(Condition) | under(name: Text)

// A record that has passed some filters, with a trace for each field that they tested.
pub data Candidate { name: Text, record: Record, traces: Map<Text, Trace> = Map() }

pub spec fn names(candidates: [Candidate]) -> [Text] { candidates.map(candidate => candidate.name) }
