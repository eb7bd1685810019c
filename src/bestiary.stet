// A whole bestiary, with every creature resolved one at a time. It's what the claims about searches
// and changes compare with, and the program never makes one.
//
// A proof can't see into the store. So each of those claims holds for every Bestiary that agrees
// with what the catalog has answered during the call.
import ./catalog { Catalog, Record }
import ./fields { Trace }
import ./query { Candidate, Filter }
import ./conditions { Condition }

// `ancestors` ends with the parent. `traces` may leave out a field that was never mentioned.
pub data Creature { record: Record, ancestors: List<Text>, traces: Map<Text, Trace> }

pub data Bestiary { creatures: Map<Text, Creature> }

pub spec fn Bestiary.trace(self, name: Text?, field: Str) -> Trace {
  key = name else return Trace {}
  creature = @creatures.get(key) else return Trace {}
  creature.traces.get(field) else Trace {}
}

// Whether every parent exists, and every creature's ancestors are its parent's and that parent.
// That rules out a loop.
pub spec fn Bestiary.is_forest(self) -> Bool {
  every _, creature in @creatures {
    if creature.record.parent is some(parent) {
      @creatures.get(parent) is some(above) and creature.ancestors == above.ancestors + [parent]
    } else {
      creature.ancestors.is_empty()
    }
  }
}

// Whether each creature gets each field from its parent by the rule of inheritance.
pub spec fn Bestiary.is_resolved(self) -> Bool {
  every field: Text {
    every name, creature in @creatures {
      above = @trace(creature.record.parent, field)
      fields.passes_on(above, name, creature.record.setting(field), @trace(name, field))
    }
  }
}

pub spec fn Bestiary.is_under(self, name: Str, top: Str) -> Bool {
  @creatures.get(name) is some(creature) and creature.ancestors.has(top)
}

// Whether a search with this filter should find the creature.
pub spec fn Bestiary.passes(self, name: Str, filter: Filter) -> Bool {
  match filter {
    :meets(condition) => conditions.is_met(condition.test, @trace(name, condition.field))
    :under(top) => @is_under(name, top)
  }
}

// Whether each candidate has its creature's record, and says truly where its values came from.
pub spec fn Bestiary.confirms(self, candidates: [Candidate]) -> Bool {
  every candidate in candidates {
    @has(candidate.name, candidate.record)
      and every field, trace in candidate.traces { trace == @trace(candidate.name, field) }
  }
}

pub spec fn Bestiary.has(self, name: Str, record: Record) -> Bool {
  @creatures.get(name) is some(creature) and identical(creature.record, record)
}

// Whether this is a forest, resolved, and has each record that has been read.
pub spec fn Bestiary.was_read(self) -> Bool {
  @is_forest()
    and @is_resolved()
    and every Catalog.get(_, name) returned record { @has(name, record) }
}

// A creature isn't found by a field that it or an ancestor cleared, whatever is above that one,
// unless the field was replaced on the way down.
pub proof fn cleared_field_is_not_found(all: Bestiary, top: Text, name: Text, wanted: Condition) {
  require all.is_forest(), all.is_resolved(), all.creatures.has(name)
  require all.creatures.get(top) is some(clearer) and clearer.record.setting(wanted.field) is :clear
  require name == top or all.is_under(name, top)
  require every between, creature in all.creatures {
    if all.is_under(between, top) and (between == name or all.is_under(name, between)) {
      creature.record.setting(wanted.field) is not :replace(_)
    }
  }

  claim all.trace(name, wanted.field).origin is :cleared(_)
  claim not all.passes(name, :meets(wanted))
  decreases all.creatures[name].ancestors.size

  if name != top and all.creatures[name].record.parent is some(parent) {
    cleared_field_is_not_found(all, top, parent, wanted)
  }
}
