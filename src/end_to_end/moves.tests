// Moves with --keep-values.
import server/scenarios { run_command }
import ./helpers { apply, failure, output, with_bestiary, with_empty_bestiary }

// A goblin boss who has just joined the orcs, with --keep-values.
fn with_moved_boss(scene: fn()) {
  with_empty_bestiary(() => {
    apply("""
      add goblin armor=12 cr=1/4 hp=7 kind=humanoid speed=30 tongue=goblin
      add boss --parent goblin armor+=5 hp*=3 speed+=5
      add guard --parent boss hp+=2
      add orc armor=13 cr=1/2 hp=15 kind=humanoid rage=2 speed=30

      """)
    expect output("reparent boss orc --keep-values") == ""
    scene()
  })
}

test "a move sets just the values that it would have changed or lost" with scenarios {
  with_moved_boss(() => {
    expect output("show guard") == """
      guard < boss < orc
        armor = 17 (from boss)
        cr = 1/4 (from boss)
        hp = 23 (21 from boss, +2 from guard)
        kind = humanoid (from orc)
        rage = 2 (from orc)
        speed = 35 (30 from orc, +5 from boss)
        tongue = goblin (from boss)

      """
    expect run_command("db reparent orc guard --keep-values")
      == failure(1, "basing orc on guard would form a loop")
  })
}

test "a kept value stays through later changes, and the others follow the parent" with scenarios {
  plan = each("auto", "descend", "upward")
  with_moved_boss(() => {
    script = """
      set orc armor=10 speed=40
      add shaman --parent orc hp*=1/2 spell=bless
      detach shaman --keep-values
      set orc hp=20

      """
    apply(script)
    expect output("find 'hp<=21' 'speed>=40' --plan {plan}") == """
      boss: hp = 21 (from boss); speed = 45 (40 from orc, +5 from boss)
      orc: hp = 20 (from orc); speed = 40 (from orc)
      shaman: hp = 7 (from shaman); speed = 40 (from shaman)

      """
    expect output("export") == """
      # bestiary export
      add orc armor=10 cr=1/2 hp=20 kind=humanoid rage=2 speed=40
      add boss --parent orc armor=17 cr=1/4 hp=21 speed+=5 tongue=goblin
      add goblin armor=12 cr=1/4 hp=7 kind=humanoid speed=30 tongue=goblin
      add guard --parent boss hp+=2
      add shaman armor=10 cr=1/2 hp=7 kind=humanoid rage=2 speed=40 spell=bless
      # end of export

      """

    _ = output("set boss --inherit armor")
    expect output("show boss").contains("armor = 10 (from orc)\n")
  })
}

test "a setting stays just when it gives the same value under the new parent" with scenarios {
  (own, theirs, kept) = each(
    ("armor*=1/2", "armor=13", "armor*=1/2"),
    ("armor*=1/2", "armor=14", "armor=6"),
    ("armor+=1", "armor=12", "armor+=1"),
    ("armor+=1", "armor=13", "armor=13"),
    ("armor+=0", "armor=thick", "armor=12"),
    ("armor*=2", "armor={1 << 62}", "armor=24"),
    ("", "--clear armor", "armor=12"),
    ("armor=12", "armor=12", "armor=12"),
  )
  with_bestiary(() => {
    script = """
      add imp --parent goblin {own}
      add devil --parent goblin {theirs}
      reparent imp devil --keep-values
      """
    apply(script)
    expect output("export").contains("add imp --parent devil {kept}\n")
  })
}

test "a move is refused if it would have to set a number that can't be typed" with scenarios {
  (base, step, sum) = each(
    (Int.max_value(), "+=1", "9223372036854775808"),
    (Int.min_value(), "-=1", "-9223372036854775809"),
    (1 << 62, "+=1/2", "9223372036854775809/2"),
  )
  rule = "a number that's set, or its numerator, has to fit in 64 bits"
  problem = "boss can't keep hp = {sum}, since {rule}"
  with_bestiary(() => {
    script = "set goblin hp={base}\nset boss hp{step}\n"
    apply(script)

    before = output("export")
    expect run_command("db detach boss --keep-values") == failure(1, problem)
    expect run_command("db apply", input: "add imp\nreparent boss dragon --keep-values\n")
      == failure(1, "line 2: {problem}")
    expect run_command("db reparent boss king --keep-values")
      == failure(1, "basing boss on king would form a loop")
    expect output("export") == before

    // There's nothing to set if the new parent gives the same number.
    _ = output("set dragon hp={base}")
    _ = output("reparent boss dragon --keep-values")
    expect output("show king").contains("hp = {sum} ({base} from dragon, ")
  })
}

test "a move that keeps values doesn't bring back a field that was cleared" with scenarios {
  with_bestiary(() => {
    _ = output("add wraith --parent ghost armor+=1")
    _ = output("reparent wraith goblin --keep-values")
    expect output("show wraith").contains("armor has no value (cleared by wraith)\n")
  })
}

test "a move that keeps values clears just the cleared fields that it would have filled"
    with scenarios {
  with_empty_bestiary(() => {
    script = """
      #the undead
      add goblin armor=12 hp=7 kind=humanoid speed=30
      add ghost --parent goblin --clear armor --clear kind --clear speed
      add wraith --parent ghost armor+=1 rage+=1 speed+=5
      add shade --parent wraith armor+=2 hp+=1
      add spirit --parent ghost armor+=3
      add orc armor=13 hp=7 kind=orc rage=2 #
      add 'Guard #2' --parent orc hp=9 # at the gate
      reparent wraith orc --keep-values
      detach spirit --keep-values

      """
    apply(script)
    expect output("show shade") == """
      shade < wraith < orc
        armor has no value (cleared by wraith, +2 from shade)
        hp = 8 (7 from orc, +1 from shade)
        kind has no value (cleared by wraith)
        rage = 3 (2 from orc, +1 from wraith)
        speed has no value (never set, +5 from wraith)

      """
    expect output("export") == """
      # bestiary export
      add orc armor=13 hp=7 kind=orc rage=2
      add 'Guard #2' --parent orc hp=9
      add goblin armor=12 hp=7 kind=humanoid speed=30
      add ghost --parent goblin --clear armor --clear kind --clear speed
      add wraith --parent orc --clear armor --clear kind rage+=1 speed+=5
      add shade --parent wraith armor+=2 hp+=1
      add spirit armor+=3 hp=7
      # end of export

      """
  })
}

test "a cleared field's setting stays just when a plain move leaves it empty" with scenarios {
  (own, theirs, kept) = each(
    ("", "armor=thick", " --clear armor"),
    ("armor*=2", "armor=0", " --clear armor"),
    ("", "", ""),
    ("", "--clear armor", ""),
    ("armor+=1", "armor=thick", " armor+=1"),
    ("armor*=2", "armor={1 << 62}", " armor*=2"),
  )
  with_empty_bestiary(() => {
    script = """
      add ghost --clear armor
      add wraith --parent ghost armor+=1
      add imp --parent wraith {own}
      add devil {theirs}
      reparent imp devil --keep-values
      """
    apply(script)
    expect output("export").contains("add imp --parent devil{kept}\n")
  })
}

test "a field that's empty is as after a plain move, unless it was cleared" with scenarios {
  with_bestiary(() => {
    script = """
      add titan hp={1 << 62} --clear armor
      add wisp --parent titan hp*=2 glow+=1 --clear speed
      set dragon hp=4 glow=1
      reparent wisp dragon --keep-values
      """
    apply(script)
    expect output("show wisp") == """
      wisp < dragon
        armor has no value (cleared by wisp)
        glow = 2 (1 from dragon, +1 from wisp)
        hp = 8 (4 from dragon, *2 from wisp)
        speed has no value (cleared by wisp)

      """
  })
}
