// The command line, and the changes that its commands stand for.
import cli
import format { Shape }
import ./changes { Change }
import ./conditions
import ./fields { Effective }
import ./planner { Strategy }
import ./query { Filter }
import ./syntax

pub type Command =
  | init                                                  // make an empty bestiary in FOLDER
  | add(name: Text, assignments: List<Text>, AddOptions)  // add a creature
  // change what a creature says about fields
  | set(name: Text, assignments: List<Text>, SetOptions)
  | reparent(name: Text, parent: Text, MoveOptions)  // base a creature on another
  | detach(name: Text, MoveOptions)  // base a creature on nothing
  | remove(name: Text)  // remove a creature that has no children
  | show(name: Text)  // print a creature's values and their sources
  | find(conditions: List<Text>, FindOptions)  // list the creatures that meet every condition
  | apply  // make the changes that standard input lists, all or none
  | export  // print every creature, as input for apply
  | check  // check the files, and that the indexes match the creatures

pub data AddOptions {
  parent: Text?,      // the creature to base it on
  clear: List<Text>,  // give this field no value, whatever the parent has
}

pub data SetOptions {
  clear: List<Text>,    // give this field no value, whatever the parent has
  inherit: List<Text>,  // go back to the parent's value for this field
}

pub data MoveOptions {
  keep_values: Bool,  // keep each value, and each cleared field, as it is
}

pub data FindOptions {
  under: Text?,            // only this creature's descendants
  plan: Strategy = :auto,  // how to test each condition
  explain: Bool,           // print the plan first
}

pub Command is cli.Cli
pub FindOptions is cli.Cli { under as "--under NAME", plan as "--plan" }
pub MoveOptions is cli.Cli
pub AddOptions is cli.Cli { parent as "--parent NAME", clear as "--clear FIELD" }
pub SetOptions is cli.Cli { clear as "--clear FIELD", inherit as "--inherit FIELD" }

// The options that take only one value. They're read off the types above when the program is built.
const single_options: List<Text> = single_options_in(format.layout<Command, cli.Format>.shape())

fn single_options_in(commands: Shape) -> List<Text> {
  :cases(choices, _) = commands else panic("each command is a case")
  var options = List<Text>()
  for value in choices.flat_map(choice => choice.values) {
    :record(declared) = value else continue  // The other values are operands.
    for option in declared {
      if option.shape is :bool | :list(_) { continue }

      // The name is what follows `as`, such as "--under NAME", or else the field's own.
      spelled = option.name.words().first_where(word => word.starts_with("--"))
      options.push(spelled else "--{option.name.replace("_", "-")}")
    }
  }

  options
}

// Returns an option that takes only one value, and that these words give twice. `cli.read` can
// refuse those itself, but `cli.parse` just keeps the last.
pub fn repeated_option(words: [Text]) -> Text? {
  before_dashes = words[..words.find("--") else words.size]  // What follows -- isn't an option.
  single_options.first_where(option => before_dashes.count(word => word.cut('=').0 == option) > 1)
}

// Returns none for a command that isn't a change to a creature.
pub fn Command.change(self) -> Change? {
  match self {
    :add(name, words, options) => :add(
      syntax.parse_name(name),
      options.parent,
      syntax.parse_assignments(words, options.clear, []),
    )
    :set(name, words, options) =>
      :assign(name, syntax.parse_assignments(words, options.clear, options.inherit))
    :reparent(name, parent, options) => :reparent(name, parent, options.keep_values)
    :detach(name, options) => :reparent(name, none, options.keep_values)
    :remove(name) => :remove(name)
    :init | :show(_) | :find(..) | :apply | :export | :check => none
  }
}

pub fn filters(words: [Text], options: FindOptions) -> List<Filter> {
  // The filters ask just what the user typed.
  claim every field: Text, value: Effective {
    if succeeds {
      (every filter in result {
        filter is not :meets(condition) or condition.allows(field, value)
      }) == every word in words { syntax.parse_condition(word).allows(field, value) }
    }
  }

  claim every name: Text {
    if succeeds { result.has(:under(name)) == (options.under == name) }
  }

  parsed = words.map(word => syntax.parse_condition(word))
  var all = conditions.combine(parsed).map(condition => Filter.meets(condition))
  if options.under is some(name) { all.push(:under(name)) }
  all
}
