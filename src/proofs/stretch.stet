// Why a parent's stretch leaves room for whatever its child's heirs may meet.
part of stretch

pub proof fn adding_keeps_room(
  parent: Stretch,
  amount: Int,
  child: Stretch,
  value: Int,
  bounds: Bounds,
) {
  require covers_adding(parent, amount, child), can_meet(child, value + amount, bounds)
  claim can_meet(parent, value, bounds)

  if (parent, child) is (:within(above), :within(below)) {
    prove top(below, value + amount) <= top(above, value) by {
      sum_is_within(above, below, value, amount)
    }

    prove bottom(above, value) <= bottom(below, value + amount) by {
      sum_is_within(above, below, value, amount)
    }
  }
}

proof fn sum_is_within(above: Envelope, below: Envelope, value: Int, amount: Int) {
  require covers_adding(:within(above), amount, :within(below))
  claim top(below, value + amount) <= top(above, value)
  claim bottom(above, value) <= bottom(below, value + amount)
}

pub proof fn scaling_keeps_room(
  parent: Stretch,
  factor: Factor,
  child: Stretch,
  value: Int,
  bounds: Bounds,
) {
  require covers_scaling(parent, factor, child),
    can_meet(child, numbers.product(value, factor), bounds)
  claim can_meet(parent, value, bounds)

  if (parent, child) is (:within(above), :within(below)) {
    product_is_within(above, below, value, factor, numbers.product(value, factor))
  }
}

proof fn product_is_within(
  above: Envelope,
  below: Envelope,
  value: Int,
  factor: Factor,
  product: Int,
) {
  require covers_scaling(:within(above), factor, :within(below))
  require product == numbers.product(value, factor)
  claim top(below, product) <= top(above, value)
  claim bottom(above, value) <= bottom(below, product)

  lost = if factor % 120 == 0 { 0 } else { 120 }
  prove product * 120 <= value * factor <= (product + lost) * 120
  prove (product < 0) == (value < 0)
  if value < 0 {
    mul_monotonic(product * 120, value * factor, below.low)
    mul_monotonic(above.low * 120, below.low * factor, -value)
    mul_monotonic(value * factor, (product + lost) * 120, below.high)
    mul_monotonic(below.high * factor, above.high * 120, -value)
  } else {
    mul_monotonic(product * 120, value * factor, below.high)
    mul_monotonic(below.high * factor, above.high * 120, value)
    mul_monotonic(value * factor, (product + lost) * 120, below.low)
    mul_monotonic(above.low * 120, below.low * factor, value)
  }
}
