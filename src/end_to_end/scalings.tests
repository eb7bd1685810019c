// Fields that multiply their parent's value.
import server/scenarios { run_command }
import ./helpers { apply, output, with_bestiary, with_empty_bestiary }

const scaled_goblins = """
  # bestiary export
  add goblin cr=1/4 hp=7 range=80/320 speed=25
  add brute --parent goblin cr*=2 hp*=3/2
  add veteran --parent brute cr+=1/2 hp+=3
  add captain --parent veteran cr+=1/4 hp+=2
  add elite --parent captain hp*=2 speed*=1/2
  add ghost --parent goblin --clear hp
  add kobold cr=1/8 hp=5
  add wraith --parent ghost cr-=1/8 hp*=2
  # end of export

  """

test "show and find give each addition, scaling and rounding, in order" with scenarios {
  plan = each("auto", "descend", "upward")
  with_empty_bestiary(() => {
    apply(scaled_goblins)

    brute = "7 from goblin, *3/2 rounded down from brute"
    expect output("show elite") == """
      elite < captain < veteran < brute < goblin
        cr = 5/4 (1/4 from goblin, *2 from brute, +1/2 from veteran, +1/4 from captain)
        hp = 30 ({brute}, +3 from veteran, +2 from captain, *2 from elite)
        range = 80/320 (from goblin)
        speed = 12 (25 from goblin, *1/2 rounded down from elite)

      """
    expect output("find 'cr<=1/2' --plan {plan}") == """
      brute: cr = 1/2 (1/4 from goblin, *2 from brute)
      ghost: cr = 1/4 (from goblin)
      goblin: cr = 1/4 (from goblin)
      kobold: cr = 1/8 (from kobold)
      wraith: cr = 1/8 (1/4 from goblin, -1/8 from wraith)

      """
    expect output("find 'hp>10' 'hp<=30' --plan {plan}") == """
      captain: hp = 15 ({brute}, +5 from 2 adjustments down to captain)
      elite: hp = 30 ({brute}, +5 from 2 adjustments down to captain, *2 from elite)
      veteran: hp = 13 ({brute}, +3 from veteran)

      """
  })
}

test "a scaling takes the place of an adjustment of either kind" with scenarios {
  with_bestiary(() => {
    for (assignment, shown) in [
      ("armor*=2", "24 (12 from goblin, *2 from boss)"),
      ("armor*=1/8", "1 (12 from goblin, *1/8 rounded down from boss)"),
      ("armor-=1", "11 (12 from goblin, -1 from boss)"),
    ] {
      _ = output("set boss '{assignment}'")
      expect output("show boss").contains("armor = {shown}\n")
    }
  })
}

test "a scaling gives no value without a number to multiply" with scenarios {
  with_bestiary(() => {
    _ = output("add wisp --parent ghost 'armor*=2' 'kind*=1' 'glow*=1/2'")
    expect output("show wisp").starts_with("""
      wisp < ghost < king < boss < goblin
        armor has no value (cleared by ghost, *2 from wisp)
        glow has no value (never set, *1/2 rounded down from wisp)
        kind has no value (the text undead from ghost, *1 from wisp)
      """)
    expect output("find kind=undead --plan {each("descend", "upward")}")
      == "ghost: kind = undead (from ghost)\n"
  })
}

test "a value that grows too large is gone until it's replaced" with scenarios {
  half = 1 << 62
  with_bestiary(() => {
    script = """
      add titan hp={half}
      add god --parent titan hp*=2
      add demigod --parent god hp*=1/2
      add hero --parent demigod hp=9
      add champion --parent hero hp*=2
      """
    apply(script)

    steps = "{half} from titan, *2 from god, *1/2 rounded down from demigod"
    expect output("show demigod").contains("hp has no value ({steps}; grew too large at god)\n")
    expect output("find 'hp>9' --plan {each("auto", "descend", "upward")}")
      == "champion: hp = 18 (9 from hero, *2 from champion)\ntitan: hp = {half} (from titan)\n"
  })
}

test "scaling a creature's own value, or dividing, is refused and changes nothing" with scenarios {
  with_empty_bestiary(() => {
    apply(scaled_goblins)
    for (words, exit_code, mention) in [
      ("goblin 'hp*=2'", 1, "--inherit"),
      ("brute hp/=2", 2, "*="),
    ] {
      result = run_command("db set {words}")
      expect result.exit_code == exit_code and result.stdout == ""
      expect result.stderr.contains(mention)
    }

    expect output("export") == scaled_goblins
  })
}
