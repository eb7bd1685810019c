// Reading the records and the indexes. Each lookup sees the transaction's own changes.
part of catalog

pub fn Catalog.find(edit self, name: Str) -> Record? {
  @reads += 1
  decode_record(try @store.get(keys.record(name)))
}

// For a name that came from the catalog itself, as a parent's does.
pub fn Catalog.get(edit self, name: Str) -> Record {
  @find(name) else fail Damaged { problem: "{name} is referred to, but has no record" }
}

// Returns every record, in order of name.
pub fn Catalog.rows(edit self) -> List<Row> {
  prefix = keys.records()
  var rows = List<Row>()
  @store.scan(prefix, prefix, (key, value) => {
    rows.push(Row { name: keys.name_after(key, prefix.size), record: decode_record(value) })
    true
  })

  @reads += rows.size
  rows
}

pub fn Catalog.rows_with_parents_first(edit self) -> List<Row> {
  names = @rows().map(row => row.name)
  @with_ancestors(names).map(name => Row { name, record: @get(name) })
}

// Returns the names of a record's children in order, or the first `most` of them.
pub fn Catalog.children(edit self, parent: Str, most: Int? = none) -> List<Text> {
  @names_after(keys.children(parent), most)
}

// Returns the names of the children that scale the field, or pass it on to an heir that does.
pub fn Catalog.scaling_children(edit self, parent: Str, field: Str) -> List<Text> {
  @names_after(keys.scaling_children(parent, field), none)
}

fn Catalog.names_after(edit self, prefix: [u8], most: Int?) -> List<Text> {
  var names = List<Text>()
  @store.scan(prefix, prefix, (key, _) => {
    names.push(keys.name_after(key, prefix.size))
    most != names.size
  })

  names
}

// Visits each explicit value that may lead to a match, while `visit` returns true.
pub fn Catalog.each_seed(edit self, condition: Condition, visit: fn(Seed) -> Bool) {
  wants_more = index.each_seed(edit @store, condition, visit)
  if wants_more and @totals.is_old { old_format.each_fraction_seed(edit @store, condition, visit) }
}

pub fn Catalog.seeds(edit self, condition: Condition) -> List<Seed> {
  var seeds = List<Seed>()
  @each_seed(condition, seed => {
    seeds.push(seed)
    true
  })

  seeds
}

pub fn Catalog.first_text(edit self, field: Str) -> ExplicitText? {
  if @totals.is_old { return old_format.first_text(edit @store, field) }
  index.first_text(edit @store, field)
}

// Returns a record's line of descent, which ends with the record itself.
pub fn Catalog.lineage(edit self, name: Str) -> List<Row> {
  claim every all: Bestiary {
    if succeeds and all.was_read() {
      result.map(row => row.name) == all.line_to(name)
        and every row in result { all.has(row.name, row.record) }
    }
  }

  claim if succeeds {
    result.last()?.name == name
      and every at, row in result { row.record.parent == result[..at].last()?.name }
  }

  var line = List<Row>(), next: Text? = name
  while next is some(current) {
    invariant line.is_empty() or line[0].name == name
    invariant every at, row in line {
      row.record.parent == if line.get(at + 1) is some(above) { some(above.name) } else { next }
    }

    invariant if line.is_empty() { next == name }
    invariant every all: Bestiary {
      if all.was_read() and not line.is_empty() {
        all.creatures.has(name)
          and all.line_to(name) == all.line_to(next) + line.map(row => row.name).reversed()
          and every row in line { all.has(row.name, row.record) }
      }
    }

    row = Row { name: current, record: @get(current) }
    next = row.record.parent
    line.push(row)
  }

  line.reverse()
  line
}

// Returns these names and all of their ancestors, each once, with parents before their children.
fn Catalog.with_ancestors(edit self, names: [Text]) -> List<Text> {
  var ordered = List<Text>(), seen = Set<Text>()
  for name in names {
    start = ordered.size
    var next: Text? = name
    while next is some(current) and not seen.has(current) {
      seen.add(current)
      ordered.push(current)
      next = @get(current).parent
    }

    ordered[start..].reverse()
  }

  ordered
}

fn decode_record(saved: [u8]) -> Record {
  bytes.try_decode<Record>(saved) else fail Damaged { problem: "a record can't be read" }
}
