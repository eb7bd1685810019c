type Future = list | roll(dice: Text, RollOptions)
data RollOptions { seed: Int?, most_rolls: Int = 1, note: List<Text>, quiet: Bool }

Future is cli.Cli
RollOptions is cli.Cli { seed as "--seed N" }

test "a new option can't be repeated, unless it's a flag or a list" {
  expect single_options == ["--parent", "--under", "--plan"]
  expect single_options_in(format.layout<Future, cli.Format>.shape()) == ["--seed", "--most-rolls"]
}
