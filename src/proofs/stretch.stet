// Why a parent's stretch leaves room for whatever its child's heirs may meet.
part of stretch

pub proof fn adding_keeps_room(
  parent: Stretch,
  amount: Int,
  child: Stretch,
  value: Int,
  bounds: Bounds,
) {
  require covers_adding(parent, amount, child), can_meet(child, value + amount, bounds)
  claim can_meet(parent, value, bounds)
}

pub proof fn scaling_keeps_room(
  parent: Stretch,
  factor: Factor,
  child: Stretch,
  value: Int,
  bounds: Bounds,
) {
  require covers_scaling(parent, factor, child),
    can_meet(child, numbers.product(value, factor), bounds)
  claim can_meet(parent, value, bounds)

  if (parent, child) is (:within(above), :within(below)) {
    product_is_within(above, below, value, factor, numbers.product(value, factor))
  }
}

proof fn product_is_within(
  above: Envelope,
  below: Envelope,
  value: Int,
  factor: Factor,
  product: Int,
) {
  require covers_scaling(:within(above), factor, :within(below))
  require product == numbers.product(value, factor)
  claim top(below, product) <= top(above, value)
  claim bottom(above, value) <= bottom(below, product)

  lost = if factor % 120 == 0 { 0 } else { 120 }
  prove product * 120 <= value * factor <= (product + lost) * 120
  prove (product < 0) == (value < 0)
  if value < 0 {
    mul_monotonic(product * 120, value * factor, below.low)
  } else {
    mul_monotonic(product * 120, value * factor, below.high)
  }
}
