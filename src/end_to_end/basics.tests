// Changing and showing creatures, and the refusals that a user may meet.
import server/scenarios { run_command }
import ./helpers { apply, failure, output, with_bestiary, with_empty_bestiary }

test "show says where each value came from" with scenarios {
  with_bestiary(() => {
    expect output("show king") == """
      king < boss < goblin
        armor = 19 (12 from goblin, +5 from boss, +2 from king)
        kind = humanoid (from goblin)
        speed = 25 (30 from goblin, -5 from king)

      """
    _ = output("add wisp --parent ghost armor+=1 kind+=1 glow+=1 --clear speed")
    expect output("show wisp") == """
      wisp < ghost < king < boss < goblin
        armor has no value (cleared by ghost, +1 from wisp)
        glow has no value (never set, +1 from wisp)
        kind has no value (the text undead from ghost, +1 from wisp)
        speed has no value (cleared by wisp)

      """
  })
}

test "a cleared field stays so under a new parent, until it's told to inherit" with scenarios {
  with_bestiary(() => {
    _ = output("reparent ghost dragon")
    expect output("show ghost").contains("armor has no value (cleared by ghost)")
    _ = output("set ghost --inherit armor")
    expect output("show ghost").contains("armor = 19 (from dragon)")
    _ = output("detach ghost")
    expect output("show ghost") == "ghost\n  kind = undead (from ghost)\n"
    _ = output("remove ghost")
    expect run_command("db show ghost") == failure(1, "there's no creature called ghost")
  })
}

test "an adjustment doesn't destroy a creature's own value or clearing" with scenarios {
  advice = "Give it a new value, or use --inherit first"
  (words, problem) = each(
    ("dragon cr=18 armor+=1", "armor can't be adjusted, since dragon sets it to 19"),
    ("dragon armor+=0", "armor can't be adjusted, since dragon sets it to 19"),
    ("dragon 'armor*=1'", "armor can't be adjusted, since dragon sets it to 19"),
    ("ghost 'armor*=1/2'", "armor can't be adjusted, since ghost clears it"),
    ("ghost kind+=1", "kind can't be adjusted, since ghost sets it to the text undead"),
    ("ghost armor-=1", "armor can't be adjusted, since ghost clears it"),
  )
  with_bestiary(() => {
    before = output("export")
    expect run_command("db set {words}") == failure(1, "{problem}. {advice}")
    expect run_command("db apply", input: "add imp armor=13\nset {words}\n")
      == failure(1, "line 2: {problem}. {advice}")
    expect output("export") == before
  })
}

test "each kind of failure has its message and exit code" with scenarios {
  with_bestiary(() => {
    expect run_command("db reparent goblin king")
      == failure(1, "basing goblin on king would form a loop")
    expect run_command("db remove boss")
      == failure(1, "boss can't be removed, since king is based on it")
    expect run_command("db add boss") == failure(1, "there's already a creature called boss")
    expect run_command("db init") == failure(1, "db already has a bestiary")
    expect run_command("typo add imp") == failure(1, "typo has no bestiary. Make one with init")
    expect run_command("db set boss armor=1.5")
      == failure(2, "1.5: a number has to be written like -1200 or 3/2, and fit in 64 bits")
    scenarios.write_file("notes/monday", "six orcs")
    expect run_command("notes init") == failure(1, "notes already has other files")
    scenarios.write_file("lost/head", scenarios.read_file_bytes("db/head") else [])
    expect run_command("lost add imp") == failure(3, "lost/data-0: no such file or folder")
    scenarios.write_file("db/head", "junk!")
    expect run_command("db show boss")
      == failure(3, "db is damaged: the head file has a bad checksum")
  })
}

test "refused commands and scripts leave every value as it was" with scenarios {
  with_empty_bestiary(() => {
    script = """
      add goblin armor=12 cr=1/4
      add boss --parent goblin armor=16 cr=1
      set boss --inherit armor
      set boss armor+=2
      set boss armor+=5
      add ghost --parent boss --clear armor cr=4
      add dragon armor=19 cr=17

      """
    apply(script)

    expect output("find 'cr<=2'") == "boss: cr = 1 (from boss)\ngoblin: cr = 1/4 (from goblin)\n"
    for (command, input, exit_code, stdout, mention) in [
      ("set dragon cr=18 armor+=1", "", 1, "", "--inherit"),
      ("apply", "add imp armor=13\nset ghost armor-=1\n", 1, "", "--inherit"),
      ("apply", "# bestiary export\nadd ogre armor=11\nadd troll armor=1", 2, "", "short"),
      ("add x --parent goblin --parent dragon", "", 2, "", "--parent"),
    ] {
      result = run_command("db {command}", input: input)
      expect result.exit_code == exit_code and result.stdout == stdout
      expect result.stderr.contains(mention)
    }

    expect output("export") == """
      # bestiary export
      add goblin armor=12 cr=1/4
      add boss --parent goblin armor+=5 cr=1
      add dragon armor=19 cr=17
      add ghost --parent boss --clear armor cr=4
      # end of export

      """
  })
}
