// The command line, and the changes that its commands stand for.
import cli
import ./changes { Change }
import ./syntax

pub type Command =
  | init                                                  // make an empty bestiary in FOLDER
  | add(name: Text, assignments: List<Text>, AddOptions)  // add a creature
  // change what a creature says about fields
  | set(name: Text, assignments: List<Text>, SetOptions)
  | reparent(name: Text, parent: Text)  // base a creature on another
  | detach(name: Text)                  // base a creature on nothing
  | remove(name: Text)                  // remove a creature that has no children
  | show(name: Text)                    // print a creature's values and their sources

pub data AddOptions {
  parent: Text?,      // the creature to base it on
  clear: List<Text>,  // give this field no value, whatever the parent has
}

pub data SetOptions {
  clear: List<Text>,    // give this field no value, whatever the parent has
  inherit: List<Text>,  // go back to the parent's value for this field
}

pub Command is cli.Cli
pub AddOptions is cli.Cli { parent as "--parent NAME", clear as "--clear FIELD" }
pub SetOptions is cli.Cli { clear as "--clear FIELD", inherit as "--inherit FIELD" }

// Returns none for a command that isn't a change to a creature.
pub fn Command.change(self) -> Change? {
  match self {
    :add(name, words, options) => :add(
      syntax.parse_name(name),
      options.parent,
      syntax.parse_assignments(words, options.clear, []),
    )
    :set(name, words, options) =>
      :assign(name, syntax.parse_assignments(words, options.clear, options.inherit))
    :reparent(name, parent) => :reparent(name, parent)
    :detach(name) => :reparent(name, none)
    :remove(name) => :remove(name)
    :init | :show(_) => none
  }
}
