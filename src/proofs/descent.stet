// Why a descent may skip the whole family of a record that's hopeless.
part of descent

// An heir is only promising if its parent is.
pub proof fn hope_is_inherited(
  parent: Trace,
  above: Reach,
  name: Str,
  setting: Setting,
  child: Trace,
  below: Reach,
  test: Test,
) {
  require fields.passes_on(parent, name, setting, child), covers(above, setting, below)
  claim setting is :replace(_)
    or is_hopeless(child, below, test)
    or not is_hopeless(parent, above, test)

  if (test, parent.number(), above.scaled) is (:within(bounds), some(number), some(wider)) {
    if setting is :scale(factor) {
      scaled = numbers.product(number, factor)
      unscaled = stretch.adding(below.least, below.most)
      if stretch.can_meet(unscaled, scaled, bounds) {
        stretch.scaling_keeps_room(wider.value, factor, unscaled, number, bounds)
      }

      // The match may instead be below another scaling.
      if below.scaled is some(own) and stretch.can_meet(own.value, scaled, bounds) {
        stretch.scaling_keeps_room(wider.value, factor, own.value, number, bounds)
      }
    } else if not setting.cuts_off()
        and below.scaled is some(own)
        and stretch.can_meet(own.value, number + setting.amount(), bounds) {
      stretch.adding_keeps_room(wider.value, setting.amount(), own.value, number, bounds)
    }
  }
}
