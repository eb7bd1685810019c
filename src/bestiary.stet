// A whole bestiary, with every creature resolved one at a time. It's what the claims about searches
// and changes compare with, and the program never makes one. proofs/assumptions.stet ties it
// to what's stored.
part proofs/assumptions, proofs/bestiary

import ./catalog { Catalog }
import ./descent { covers, is_hopeless }
import ./fields { Trace }
import ./index { ExplicitText, Seed }
import ./keeping { can_keep, is_kept }
import ./query { Candidate, Filter, names }
import ./conditions { Condition }
import ./records { Record, Row }

// `ancestors` ends with the parent. `traces` may leave out a field that was never mentioned.
pub data Creature { record: Record, ancestors: List<Text>, traces: Map<Text, Trace> }

pub data Bestiary { creatures: Map<Text, Creature> }

pub spec fn Bestiary.trace(self, name: Text?, field: Str) -> Trace {
  key = name else return Trace {}
  creature = @creatures.get(key) else return Trace {}
  creature.traces.get(field) else Trace {}
}

// Whether every parent exists, and every creature's ancestors are its parent's and that parent.
// That rules out a loop.
pub spec fn Bestiary.is_forest(self) -> Bool {
  every _, creature in @creatures {
    if creature.record.parent is some(parent) {
      @creatures.get(parent) is some(above) and creature.ancestors == above.ancestors + [parent]
    } else {
      creature.ancestors.is_empty()
    }
  }
}

// Whether each creature gets each field from its parent by the rule of inheritance.
pub spec fn Bestiary.is_resolved(self) -> Bool {
  every field: Text {
    every name, creature in @creatures {
      above = @trace(creature.record.parent, field)
      fields.passes_on(above, name, creature.record.setting(field), @trace(name, field))
    }
  }
}

// The creature's ancestors, and then itself.
pub spec fn Bestiary.line_to(self, name: Text?) -> [Text] {
  last = name else return []
  creature = @creatures.get(last) else return []
  creature.ancestors + [last]
}

pub spec fn Bestiary.is_under(self, name: Str, top: Str) -> Bool {
  @creatures.get(name) is some(creature) and creature.ancestors.has(top)
}

// Whether a search with this filter should find the creature.
pub spec fn Bestiary.passes(self, name: Str, filter: Filter) -> Bool {
  match filter {
    :meets(condition) => conditions.is_met(condition.test, @trace(name, condition.field))
    :under(top) => @is_under(name, top)
  }
}

// Whether each candidate has its creature's record, and says truly where its values came from.
pub spec fn Bestiary.confirms(self, candidates: [Candidate]) -> Bool {
  every candidate in candidates {
    @has(candidate.name, candidate.record)
      and every field, trace in candidate.traces { trace == @trace(candidate.name, field) }
  }
}

pub spec fn Bestiary.has(self, name: Str, record: Record) -> Bool {
  @creatures.get(name) is some(creature) and identical(creature.record, record)
}

// Whether `found` has the creatures that pass every filter and no others, with true sources.
pub spec fn Bestiary.is_answer(self, filters: [Filter], found: [Candidate]) -> Bool {
  @confirms(found) and every name, _ in @creatures {
    names(found).has(name) == every filter in filters { @passes(name, filter) }
  }
}

pub spec fn Bestiary.is_child(self, name: Str, parent: Str) -> Bool {
  @creatures.get(name) is some(creature) and creature.record.parent == parent
}

// Whether something within the creature's reach makes its value meet the condition.
pub spec fn Bestiary.is_promising(self, name: Str, wanted: Condition) -> Bool {
  @creatures.get(name) is some(creature)
    and not is_hopeless(
      @trace(name, wanted.field),
      creature.record.summary.reach(wanted.field),
      wanted.test,
    )
}

pub spec fn Bestiary.has_text(self, found: ExplicitText) -> Bool {
  @creatures.get(found.name) is some(creature)
    and creature.record.setting(found.field) is :replace(:text(text))
    and text == found.text
}

pub spec fn Bestiary.sets_no_text(self, field: Str) -> Bool {
  every _, creature in @creatures { creature.record.setting(field) is not :replace(:text(_)) }
}

pub spec fn Bestiary.is_childless(self, name: Str) -> Bool {
  every _, creature in @creatures { creature.record.parent != name }
}

// Whether it's safe to put this record under this name, or to remove the name if it's none.
pub spec fn Bestiary.can_take(self, name: Str, record: Record?) -> Bool {
  new = record else return @is_childless(name)
  @keeps_parent(name, new) or @can_base(name, new.parent)
}

spec fn Bestiary.keeps_parent(self, name: Str, new: Record) -> Bool {
  new.parent is some(parent) and @is_child(name, parent)
}

pub spec fn Bestiary.can_base(self, name: Str, parent: Text?) -> Bool {
  base = parent else return true
  @creatures.has(base) and not (@creatures.has(name) and (base == name or @is_under(base, name)))
}

// Whether the creature keeps its values and clearings with this record, and sets no more than that
// takes.
pub spec fn Bestiary.keeps_values(self, name: Str, new: Record) -> Bool {
  @creatures.get(name) is some(was) and every field: Text {
    (had, above) = (@trace(name, field), @trace(new.parent, field))
    is_kept(was.record.setting(field), new.setting(field), had, above)
  }
}

pub spec fn Bestiary.can_keep_values(self, name: Str, parent: Text?) -> Bool {
  @creatures.get(name) is some(was) and every field: Text {
    can_keep(was.record.setting(field), @trace(name, field), @trace(parent, field))
  }
}
