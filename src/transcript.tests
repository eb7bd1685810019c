// What a user would type to make a change, and what the model says that the program should print.
// Like the model, it calls none of the program's logic.
import ./changes { Assignment, Change }
import ./fields { Setting }
import ./model { Field, Model, Question, spelled }

pub fn command_for(change: Change) -> Text {
  match change {
    :add(name, parent, assignments) => {
      option = if parent is some(base) { " --parent {base}" } else { "" }
      "add {name}{option}{words_for(assignments, is_new: true)}"
    }
    :assign(name, assignments) => "set {name}{words_for(assignments, is_new: false)}"
    :reparent(name, parent, keeps_values) => {
      move = if parent is some(base) { "reparent {name} {base}" } else { "detach {name}" }
      if keeps_values { "{move} --keep-values" } else { move }
    }
    :remove(name) => "remove {name}"
  }
}

// A command can't name a field twice, so this gives only the last setting of each.
fn words_for(assignments: [Assignment], is_new: Bool) -> Text {
  var words = ""
  for field, setting in Map.of(assignments, each => (copy each.field, copy each.setting)) {
    words.add(match setting {
      :inherit => if is_new { "" } else { " --inherit {field}" }
      :clear => " --clear {field}"
      :replace(:number(number)) => " {field}={spelled(number)}"
      :replace(:text(text)) => " {field}={text}"
      :adjust(amount) => " {field}{sign(amount)}={spelled(amount.abs())}"
      :scale(factor) => " '{field}*={spelled(factor)}'"
    })
  }

  words
}

fn sign(amount: i128) -> Str {
  if amount < 0 { "-" } else { "+" }
}

// The creature, its parent, and so on.
fn line_from(bestiary: Model, name: Text?) -> List<Text> {
  first = name else return []
  [copy first] + line_from(bestiary, bestiary.creatures[first].parent)
}

pub fn shown(bestiary: Model, name: Str) -> Text {
  line = line_from(bestiary, name)
  var out = line.join(" < ") + "\n"
  for field in Field.all.map(field => field.name) {
    if line.any(each => bestiary.creatures[each].settings.has(field)) {
      out.add("  {explained(bestiary, name, field, is_brief: false)}\n")
    }
  }

  out
}

pub fn found(bestiary: Model, questions: [Question]) -> Text {
  tested = Field.all.filter(field => questions.any(question => question.field() == field))
  var out = ""
  for name in bestiary.creatures.keys().sorted() {
    if not questions.all(question => bestiary.passes(name, question)) { continue }

    values = tested.map(field => explained(bestiary, name, field.name, is_brief: true))
    out.add(if values.is_empty() { "{name}\n" } else { "{name}: {values.join("; ")}\n" })
  }

  out
}

// For each field that's compared with a number and has a text, the warnings that would be right.
pub fn warnings(bestiary: Model, questions: [Question]) -> List<List<Text>> {
  compared = questions.filter(question => question is not :says(..))
  fields = Set.of(compared.filter_map(question => question.field())).keys()
  fields.map(field => warnings_about(bestiary, field.name)).filter(lines => not lines.is_empty())
}

fn warnings_about(bestiary: Model, field: Str) -> List<Text> {
  bestiary.creatures.filter_map((name, creature) => {
    :replace(:text(text)) = try creature.settings.get(field) else return none
    "bestiary: warning: {name} sets {field} to the text {text}, and texts weren't compared"
  })
}

// A scaling, or some additions in a row.
type Source = scaling(by: Text, factor: Int) | additions(last_by: Text, total: i128, count: Int)

fn Source.wording(self) -> Text {
  match self {
    :scaling(by, factor) if spelled(factor).contains("/") =>
      "*{spelled(factor)} rounded down from {by}"
    :scaling(by, factor) => "*{spelled(factor)} from {by}"
    :additions(by, total, 1) => "{sign(total)}{spelled(total.abs())} from {by}"
    :additions(by, total, count) =>
      "{sign(total)}{spelled(total.abs())} from {count} adjustments down to {by}"
  }
}

fn explained(bestiary: Model, name: Str, field: Str, is_brief: Bool) -> Text {
  var origin = "never set", steps = List<Source>(), ending = ""
  for each in line_from(bestiary, name) {
    setting: Setting = bestiary.creatures[each].settings.get(field) else continue
    origin = match setting {
      :adjust(amount) => {
        if is_brief and steps.first() is some(:additions(last_by, total, count)) {
          steps[0] = :additions(last_by, total + amount, count + 1)
        } else {
          steps.insert(0, :additions(each, amount, 1))
        }

        continue
      }
      :scale(factor) => {
        had_number = bestiary.value(bestiary.creatures[each].parent, field) is :number(_)
        if had_number and bestiary.value(each, field) is :nothing {
          ending = "; grew too large at {each}"
        }

        steps.insert(0, :scaling(each, factor))
        continue
      }
      :clear => "cleared by {each}"
      :replace(:number(number)) if not steps.is_empty() => "{spelled(number)} from {each}"
      :replace(:text(text)) if not steps.is_empty() => "the text {text} from {each}"
      else => "from {each}"
    }

    break
  }

  sources = [origin] + steps.map(step => step.wording())
  value = match bestiary.value(name, field) {
    :nothing => "has no value"
    :number(number) => "= {spelled(number)}"
    :text(text) => "= {text}"
  }

  "{field} {value} ({sources.join(", ")}{ending})"
}
