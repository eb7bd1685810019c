// Scripts for apply.
import server/scenarios { run_command }
import ./helpers { apply, failure, output, with_bestiary, with_no_bestiary }

test "a script's earlier lines decide whether a field can be adjusted" with scenarios {
  with_bestiary(() => {
    expect run_command("db apply", input: "set boss armor=16\nset boss armor+=2\n").exit_code == 1

    script = "set boss armor=16\nset boss --inherit armor\nset boss armor+=2\nset boss armor+=3\n"
    apply(script)
    expect output("show boss").contains("armor = 15 (12 from goblin, +3 from boss)")
  })
}

test "a script doesn't drop the rest of a line at a word that begins with #" with scenarios {
  with_bestiary(() => {
    before = output("export")
    problem = "#2: quote the word, or put a space after # to begin a comment"
    expect run_command("db apply", input: "add imp\nadd Guard #2 --parent goblin hp=9\n")
      == failure(2, "line 2: {problem}")
    expect output("export") == before
  })
}

test "a script with a refused line changes nothing" with scenarios {
  with_bestiary(() => {
    before = output("export")
    expect run_command("db apply", input: "reparent dragon king\nreparent goblin dragon\n")
      == failure(1, "line 2: basing goblin on dragon would form a loop")
    expect run_command("db apply", input: [0xff]) == failure(2, "the script isn't UTF-8")
    expect output("export") == before
  })
}

test "bad input in a script is reported before a missing bestiary" with scenarios {
  problem = "the export that ends here was cut short, and has no '# bestiary export'"
  with_no_bestiary(() => {
    expect run_command("nowhere apply", input: "add orc hp=15\n# end of export\n")
      == failure(2, "line 2: {problem}")
    expect run_command("nowhere apply", input: "add orc hp=15\n")
      == failure(1, "nowhere has no bestiary. Make one with init")

    scenarios.write_file("file", "not a folder")
    expect run_command("file apply", input: "fly a") == failure(2, "line 1: unknown command fly")
    expect run_command("file apply", input: "add orc") == failure(3, "file: it isn't a folder")
  })
}
