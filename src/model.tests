// A slow and obvious bestiary, written from the spec, and generated steps to drive it with. It
// calls none of the program's logic. Its numbers count 120ths, as a Setting's do.
import ./bestiary { Bestiary }
import ./changes { Assignment, Change }
import ./fields { Adjustments, Effective, Scaling, Setting, Trace }
import ./numbers { Amount, Factor }
import ./records { Row }

pub data Creature { parent: Text?, settings: Map<Text, Setting> = Map() }
pub data Model { creatures: Map<Text, Creature> = Map() }

// Makes the change and returns true, unless the result would have a loop or a missing parent, or
// the change adjusts a field that the creature itself sets or clears, or it has to keep a number
// that can't be typed.
pub fn Model.apply(edit self, change: Change) -> Bool {
  var next = copy self
  match change {
    :add(name, parent, assignments) => {
      if @creatures.has(name) { return false }
      next.creatures[name] = Creature { parent }
      next.assign(name, assignments)
    }
    :assign(name, assignments) => {
      if not @creatures.has(name) { return false }
      for each in assignments {
        own = @creatures[name].settings.get(each.field)
        if each.setting is :adjust(_) | :scale(_) and own is some(:replace(_) | :clear) {
          return false
        }
      }

      next.assign(name, assignments)
    }
    :reparent(name, parent, _) => {
      if not @creatures.has(name) { return false }
      next.creatures[name].parent = parent
    }
    :remove(name) => if next.creatures.swap_remove(name) is none { return false }
  }

  if not next.creatures.keys().all(name => next.leads_to_a_root(name, next.creatures.size)) {
    return false
  }

  if change is :reparent(name, _, true) and not next.restore_values(name, self) { return false }

  self = next
  true
}

// Types back in each value that a plain move changed or lost, and each clearing that it undid.
// Returns false if a value can't be typed.
fn Model.restore_values(edit self, name: Str, before: Model) -> Bool {
  for field in before.creatures.values().flat_map(creature => creature.settings.keys()) {
    had = before.value(name, field)
    if @value(name, field) == had { continue }

    match had {
      :nothing => if before.trace(name, field).origin is :cleared(_) {
        @creatures[name].settings[field] = :clear
      }
      :text(text) => @creatures[name].settings[field] = :replace(:text(text))
      :number(number) => {
        if spelled(number).cut('/').0.to_int() is none { return false }
        @creatures[name].settings[field] = :replace(:number(Amount(number)))
      }
    }
  }

  true
}

fn Model.assign(edit self, name: Str, assignments: [Assignment]) {
  edit settings = @creatures[name].settings
  for each in assignments { settings[each.field] = each.setting }
  settings.retain((_, setting) => setting != :inherit)
}

fn Model.leads_to_a_root(self, name: Str, steps: Int) -> Bool {
  creature = @creatures.get(name) else return false
  parent = creature.parent else return true
  steps > 0 and @leads_to_a_root(parent, steps - 1)
}

pub fn Model.value(self, name: Text?, field: Str) -> Effective {
  creature = @creatures[name else return :nothing]
  match creature.settings.get(field) else :inherit {
    :inherit => @value(creature.parent, field)
    :clear => :nothing
    :replace(:number(number)) => :number(number)
    :replace(:text(text)) => :text(text)
    :adjust(amount) => if @value(creature.parent, field) is :number(base) {
      :number(base + amount)
    } else {
      :nothing
    }
    :scale(factor) => if @value(creature.parent, field) is :number(base) {
      multiplied(base, factor)
    } else {
      :nothing
    }
  }
}

fn multiplied(number: i128, factor: Factor) -> Effective {
  exact = number * factor  // in 14,400ths
  toward_zero = exact / 14_400
  rounded_down = if toward_zero * 14_400 > exact { toward_zero - 1 } else { toward_zero }
  result = if factor % 120 == 0 { exact / 120 } else { rounded_down * 120 }
  fits = i128(Int.min_value()) * 120 <= result <= i128(Int.max_value()) * 120
  if fits { :number(result) } else { :nothing }
}

// Where a creature's value came from, collected on the way up.
pub fn Model.trace(self, name: Str, field: Str) -> Trace {
  var at: Text = name, adjustments: Adjustments? = none
  loop {
    match @creatures[at].settings.get(field) else :inherit {
      :replace(value) => return Trace { origin: :replaced(at, value), adjustments }
      :clear => return Trace { origin: :cleared(at), adjustments }
      :inherit => {}
      :scale(factor) if @value(@creatures[at].parent, field) is :number(_) => {
        :number(product) = @value(at, field)
          else return Trace { origin: :too_large(at), adjustments }
        above = @trace(@creatures[at].parent else panic("it has a value"), field)
        return Trace {
          origin: :scaled(Frozen.of(Scaling { above, by: at, factor, product })),
          adjustments,
        }
      }
      :adjust(_) | :scale(_) => {
        amount = if @creatures[at].settings[field] is :adjust(added) { added } else { 0 }
        so_far = adjustments else Adjustments { total: 0, count: 0, last_by: at }
        adjustments = Adjustments {
          ..so_far,
          total: so_far.total + amount,
          count: so_far.count + 1,
        }
      }
    }

    at = @creatures[at].parent else return Trace { origin: :unset, adjustments }
  }
}

pub fn Model.ancestors(self, name: Str) -> List<Text> {
  parent = @creatures[name].parent else return []
  @ancestors(parent) + [parent]
}

// The model as the proofs see it. Only the stored records have summaries.
pub fn Model.bestiary(self, stored: [Row]) -> Bestiary {
  var all = Bestiary { creatures: Map() }
  for row in stored {
    traces = Map.of(Field.all, field => (copy field.name, @trace(row.name, field.name)))
    all.creatures[row.name] = bestiary.Creature {
      record: row.record,
      ancestors: @ancestors(row.name),
      traces,
    }
  }

  all
}

pub fn Model.passes(self, name: Str, question: Question) -> Bool {
  match question {
    :at_least(field, low) => @value(name, field.name) is :number(n) and n >= low.amount()
    :at_most(field, high) => @value(name, field.name) is :number(n) and n <= high.amount()
    :between(field, low, high) =>
      @value(name, field.name) is :number(n) and (low - 1) * 120 < n < (high + 1) * 120
    :exactly(field, number) => @value(name, field.name) == :number(number.amount())
    :says(field, word) => @value(name, field.name) == :text(word.name)
    :under(top) => @descendants(top.name).has(name)
  }
}

pub fn Model.children(self, name: Str) -> List<Text> {
  @creatures.keys().filter(each => @creatures[each].parent == name).sorted()
}

pub fn Model.descendants(self, name: Str) -> List<Text> {
  @children(name).flat_map(child => [copy child] + @descendants(child))
}

// What's been added to this creature's value, for itself and for each creature that gets that
// value with no scaling.
pub fn Model.offsets(self, name: Str, field: Str) -> List<i128> {
  var offsets: List<i128> = [0]
  for child in @children(name) {
    match @creatures[child].settings.get(field) {
      none => offsets += @offsets(child, field)
      some(:adjust(amount)) => offsets += @offsets(child, field).map(offset => offset + amount)
      else => {}
    }
  }

  offsets
}

// There are few names, fields and values, so that steps often meet. Some are prefixes of others.
pub type Name = a | ab | b | c | d | e | f
pub type Field = hp | hp_max
pub type Word = undead | undead_lord
pub type Small = Int where -4 <= it <= 4
pub type Number = small(Small) | any(Int) | fraction(Small, Denominator) | any_fraction(Int)
pub type Denominator = Int where 2 <= it <= 120 and 120 % it == 0

pub fn Number.amount(self) -> Amount {
  match self {
    :small(n) => n * 120
    :any(n) => i128(n) * 120
    :fraction(n, denominator) => n * (120 / denominator)
    :any_fraction(n) => n
  }
}

// As a user would write it, by canceling one factor after another.
pub fn spelled(number: i128) -> Text {
  var top = number, bottom = 120
  for factor in [2, 2, 2, 3, 5] {
    if top % factor == 0 { (top, bottom) = (top / factor, bottom / factor) }
  }

  if bottom == 1 { "{top}" } else { "{top}/{bottom}" }
}

pub type Times = whole(Distance) | halves(Distance) | any(Factor)

pub fn Times.factor(self) -> Factor {
  match self {
    :whole(n) => n * 120
    :halves(n) => n * 60
    :any(factor) => factor
  }
}

pub type Choice = inherit | number(Number) | word(Word) | adjust(Number) | scale(Times) | clear

pub type Step =
  | add(Name, Name?, List<(Field, Choice)>)
  | assign(Name, Field, Choice)
  | reparent(Name, Name?)
  | keep_values(Name, Name?)
  | remove(Name)

pub fn Step.change(self) -> Change {
  match self {
    :add(name, parent, choices) =>
      :add(name.name, parent?.name, choices.map(((field, choice)) => assignment(field, choice)))
    :assign(name, field, choice) => :assign(name.name, [assignment(field, choice)])
    :reparent(name, parent) => :reparent(name.name, parent?.name, false)
    :keep_values(name, parent) => :reparent(name.name, parent?.name, true)
    :remove(name) => :remove(name.name)
  }
}

fn assignment(field: Field, choice: Choice) -> Assignment {
  setting: Setting = match choice {
    :inherit => :inherit
    :number(number) => :replace(:number(number.amount()))
    :word(word) => :replace(:text(word.name))
    :adjust(number) => :adjust(number.amount())
    :scale(times) => :scale(times.factor())
    :clear => :clear
  }

  Assignment { field: field.name, setting }
}

pub type Question =
  | at_least(Field, Number)
  | at_most(Field, Number)
  | between(Field, Small, Small)
  | exactly(Field, Number)
  | says(Field, Word)
  | under(Name)

pub fn Question.field(self) -> Field? {
  match self {
    :at_least(field, _) | :at_most(field, _) | :exactly(field, _) => field
    :between(field, _, _) | :says(field, _) => field
    :under(_) => none
  }
}

// The conditions that a user would type. `under` is an option, and so has none.
pub fn Question.words(self) -> List<Text> {
  match self {
    :at_least(field, low) => ["{field.name}>={spelled(low.amount())}"]
    :at_most(field, high) => ["{field.name}<={spelled(high.amount())}"]
    :between(field, low, high) => ["{field.name}>{low - 1}", "{field.name}<{high + 1}"]
    :exactly(field, number) => ["{field.name}={spelled(number.amount())}"]
    :says(field, word) => ["{field.name}={word.name}"]
    :under(_) => []
  }
}

// A generated history. It begins with a whole family, since random steps would seldom build one:
// each creature is based on one of the three that came just before it.
pub data History { family: [(Distance, Choice, Choice); 7], batches: List<List<Step>> }
pub type Distance = Int where 1 <= it <= 3

// Returns the changes of each transaction.
pub fn History.transactions(self) -> List<List<Change>> {
  var founding = List<Change>()
  for at, (distance, hp, hp_max) in @family {
    parent: Name? = if at == 0 { none } else { Name.all[max(at - distance, 0)] }
    founding.push(Step.add(Name.all[at], parent, [(:hp, hp), (:hp_max, hp_max)]).change())
  }

  [founding] + @batches.map(batch => batch.map(step => step.change()))
}
