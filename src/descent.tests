const above_15: Test = :within(Bounds { low: 16 })

test "a value below the bounds can be adjusted into them, and out again" {
  goblin = Probe.start(above_15, "goblin", :number(12)) else panic("it's a number")
  expect not goblin.is_match()
  expect goblin.may_match(Reach { most: 4 }) and not goblin.may_match(Reach { least: -9, most: 3 })

  boss = goblin.down_to("boss", :adjust(4)) else panic("an adjustment passes the value on")
  expect boss.shifted == :within(Bounds { low: 12 }) and boss.is_match()
  expect boss.down_to("runt", :adjust(-1)) is some(runt) and not runt.is_match()
}

test "a descent stops where the value is replaced or cleared" {
  dragon = Probe.start(above_15, "dragon", :number(19)) else panic("it's a number")
  expect dragon.down_to("ghost", :clear) is none
  expect dragon.down_to("wyrm", :replace(:number(19))) is none
}

test "a text is inherited, but not through an adjustment" {
  lich = Probe.start(:equals("undead"), "lich", :text("undead")) else panic("it's a text")
  expect lich.down_to("demilich", :inherit) is some(heir) and heir.is_match()
  expect lich.down_to("demilich", :adjust(0)) is none
}
