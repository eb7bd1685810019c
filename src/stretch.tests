import ./model
import ./numbers { whole }

type Step = add(model.Number) | scale(Factor)

fn of_line(steps: [Step]) -> Stretch {
  var stretch = adding(0, 0)
  for step in reverse steps {
    stretch = match step {
      :add(number) => stretch.before_adding(number.amount())
      :scale(factor) => stretch.before_scaling(factor)
    }
  }

  stretch
}

test "a stretch has room for what each of its lines does to any value" (
  lines: [List<Step>; 2],
  start: model.Number,
) {
  steps = lines[each(0, 1)]
  var value: Number = start.amount()
  for step in steps {
    value = match step {
      :add(number) => value + number.amount()
      :scale(factor) => numbers.scale(value, factor) else return
    }
  }

  for stretch in [of_line(steps), of_line(lines[0]).union(of_line(lines[1]))] {
    expect stretch.may_meet(start.amount(), Bounds { low: value, high: value })
  }
}

test "a stretch is only wider than its line by what rounding may lose" {
  expect of_line([:scale(2 * one), :add(:small(3))]).span(whole(-7)) == (whole(-11), whole(-11))
  expect of_line([:add(:small(1)), :scale(180), :scale(2 * one)]).span(whole(7))
    == (whole(22), whole(24))
}

expect of_line(List.filled(50, Step.scale(1000 * one))) == :anywhere
