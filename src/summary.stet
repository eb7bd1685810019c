// What each record knows about the records below it. A descent uses this to skip a family that
// can't match, and the planner to tell how much a descent would read.
import ./descent { Reach, covers, leads_to_scaling }
import ./fields { Setting }

// `hidden` counts the descendants that a descent on the field never reads, because they're below
// one that replaces or clears it. `scaled_reads` is the most that it reads below this record if
// only a scaling can lead to a match.
pub data FieldSummary { reach: Reach = Reach {}, hidden: Int = 0, scaled_reads: Int = 0 }

// `fields` leaves out each field that has nothing to say, so a record with no children has none.
pub data Summary { descendants: Int = 0, fields: Map<Text, FieldSummary> = Map() }

pub fn Summary.field(self, field: Str) -> FieldSummary { @fields.get(field) else FieldSummary {} }

pub fn Summary.reach(self, field: Str) -> Reach { @field(field).reach }

// The most records that a descent on the field reads below this one.
pub fn Summary.reads_below(self, field: Str) -> Int { @descendants - @field(field).hidden }

// Takes account of one more child, which has these settings and this summary.
pub fn Summary.add_child(edit self, settings: Map<Text, Setting>, child: Summary) {
  // Every field's reach grows to allow for this child, and still allows for the earlier ones.
  claim every field, setting in settings { covers(@reach(field), setting, child.reach(field)) }
  claim every field, below in child.fields {
    settings.has(field) or covers(@reach(field), :inherit, below.reach)
  }

  claim every field: Text { covers(@reach(field), :inherit, (old self).reach(field)) }

  @descendants += 1 + child.descendants
  for field, setting in settings { @add_field(field, setting, child) }
  for field, _ in child.fields {
    if not settings.has(field) { @add_field(field, :inherit, child) }
  }
}

fn Summary.add_field(edit self, field: Str, setting: Setting, child: Summary) {
  claim covers(@reach(field), setting, child.reach(field))
  claim every other: Text { covers(@reach(other), :inherit, (old self).reach(other)) }

  var own = @field(field)
  below = child.field(field)
  own.hidden += if setting.cuts_off() { child.descendants } else { below.hidden }
  own.reach.allow_for(setting, below.reach)
  if leads_to_scaling(setting, below.reach) {
    own.scaled_reads += 1
      + if setting is :scale(_) { child.reads_below(field) } else { below.scaled_reads }
  }

  if own != @field(field) { @fields[field] = own }
}

test "adjustments add up along each line, as far as a replacement" {
  var boss = Summary {}, goblin = Summary {}
  boss.add_child(Map.of_pairs([("armor", :adjust(2)), ("hp", :adjust(9))]), Summary {})
  boss.add_child(Map.of_pairs([("armor", :adjust(-7)), ("speed", :adjust(1))]), Summary {})
  goblin.add_child(Map.of_pairs([("armor", :adjust(5)), ("hp", :clear)]), boss)

  expect goblin.descendants == 3
  expect goblin.reach("armor") == Reach { least: -2, most: 7 } and goblin.reads_below("armor") == 3
  expect goblin.reach("hp") == Reach {} and goblin.reads_below("hp") == 1
  expect goblin.reach("speed") == Reach { most: 1 }
}
