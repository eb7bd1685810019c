// Exports, whole and cut short.
import server/scenarios { CommandResult, run_command }
import ./helpers { failure, load_copy, output, with_bestiary }

fn cut_short(line: Int) -> CommandResult {
  failure(2, "line {line}: the export that begins here was cut short, and has no '# end of export'")
}

test "what export prints, apply makes again" with scenarios {
  with_bestiary(() => {
    script = output("export")
    expect script == """
      # bestiary export
      add goblin armor=12 kind=humanoid speed=30
      add boss --parent goblin armor+=5
      add dragon armor=19 speed=40
      add king --parent boss armor+=2 speed-=5
      add ghost --parent king --clear armor kind=undead
      # end of export

      """
    load_copy(script)
    expect run_command("copy export").stdout == script
  })
}

test "an export that was cut short isn't loaded" with scenarios {
  with_bestiary(() => {
    script = output("export")
    (start, some(_)) = script.cut_text("2 kind=humanoid") else panic("the goblin has armor=12")
    expect run_command("copy init") == CommandResult {}
    expect run_command("copy apply", input: start) == cut_short(1)
    expect run_command("copy export").stdout == "# bestiary export\n# end of export\n"
  })
}

test "a closing line with no opening line is refused" with scenarios {
  problem = "the export that ends here was cut short, and has no '# bestiary export'"
  with_bestiary(() => {
    before = output("export")
    expect run_command("db apply", input: "add imp\n# end of export\n")
      == failure(2, "line 2: {problem}")
    expect output("export") == before
  })
}

test "a cut is reported before anything else that's wrong with a script" with scenarios {
  wrong: List<u8> = each(copy "fly a".bytes, copy "remove x".bytes, copy "add 'a".bytes, [0xc3])
  with_bestiary(() => {
    expect run_command("db apply", input: concat([wrong, "\n# bestiary export\n"])) == cut_short(2)
    expect run_command("db apply", input: concat(["# bestiary export\n", wrong])) == cut_short(1)
  })
}
