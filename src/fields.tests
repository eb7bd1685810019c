fn resolve(settings: [Setting]) -> Trace {
  trace_down(Trace {}, List.filled_by(settings.size, at => Link {
    name: "r{at}",
    setting: settings[at],
  }))
}

test "adjustments add to the nearest replacement" {
  trace = resolve([
    :replace(:number(1)),
    :adjust(9),
    :replace(:number(12)),
    :adjust(5),
    :adjust(-1),
    :inherit,
  ])
  expect trace.value() == :number(16)
  expect trace.origin == :replaced("r2", :number(12))
  expect trace.adjustments == Adjustments { total: 4, count: 2, last_by: "r4" }
}

test "a cleared field doesn't fall back, but can be replaced further down" {
  expect resolve([:replace(:number(12)), :clear, :inherit]) == Trace { origin: :cleared("r1") }
  expect resolve([:replace(:number(12)), :clear, :adjust(1)]).value() == :nothing
  expect resolve([:clear, :replace(:text("undead"))]).value() == :text("undead")
}

test "an adjustment needs a number to add to" {
  expect resolve([:adjust(3)]).value() == :nothing
  expect resolve([:replace(:text("undead")), :adjust(0)]).value() == :nothing
}

test "a sum may pass 64 bits" {
  most = numbers.whole(Int.max_value())
  expect resolve([:replace(:number(most)), :adjust(most)]).value() == :number(i128(most) * 2)
}
