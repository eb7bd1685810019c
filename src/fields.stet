// The rule of inheritance: how one field's value passes from a parent to its child.
import ./numbers { Amount, Factor, Number, is_too_large, product }

pub type Value = number(Amount) | text(Text)

// What a record itself says about a field.
pub type Setting = inherit | replace(Value) | adjust(Amount) | scale(Factor) | clear

// Whether the record's value is independent of its parent's.
pub fn Setting.cuts_off(self) -> Bool { self is :replace(_) | :clear }

// Adding and scaling are the two kinds of adjustment, and have the same rules.
pub fn Setting.is_adjustment(self) -> Bool { self is :adjust(_) | :scale(_) }

// What the record adds to its parent's value.
pub fn Setting.amount(self) -> Amount {
  if self is :adjust(amount) { amount } else { 0 }
}

// A value after inheritance.
pub type Effective = nothing | number(Number) | text(Text)

// The nearest record, going upward, that replaces or clears the field, or multiplies its number.
pub type Origin =
  | unset
  | cleared(by: Text)
  | replaced(by: Text, value: Value)
  | scaled(Frozen<Scaling>)  // It's shared, so that a long line of them isn't copied at each step.
  | too_large(by: Text)

// The record `by` multiplied the number of its parent, whose trace is `above`.
pub data Scaling { above: Trace, by: Text, factor: Factor, product: Amount }

// The adjustments that were made below the origin. `last_by` is the lowest record that made one. A
// scaling that had no number to multiply is counted here, as adding 0.
pub data Adjustments { total: Number, count: Int, last_by: Text }

// Where a record's value for one field comes from. `Trace {}` is what a record with no parent
// inherits.
pub data Trace { origin: Origin = :unset, adjustments: Adjustments? = none }

pub fn Trace.offset(self) -> Number { @adjustments?.total else 0 }

pub fn Trace.value(self) -> Effective {
  match @origin {
    :replaced(_, :number(base)) => :number(@offset() + base)
    :scaled(scaling) => :number(@offset() + scaling.product)
    :replaced(_, :text(text)) if @adjustments is none => :text(text)
    :replaced(_, :text(_)) | :cleared(_) | :unset | :too_large(_) => :nothing
  }
}

// The number that the trace works out to, if it has one.
pub spec fn Trace.number(self) -> Int? {
  match @origin {
    :replaced(_, :number(base)) => base + @offset()
    :scaled(scaling) => scaling.product + @offset()
    else => none
  }
}

// The text that the trace works out to, if it has one.
pub spec fn Trace.text(self) -> Text? {
  if @origin is :replaced(_, :text(text)) and @adjustments is none { text } else { none }
}

pub spec fn Trace.has_value(self) -> Bool { @number() is not none or @text() is not none }

pub spec fn Trace.has_same_value(self, other: Trace) -> Bool {
  @number() == other.number() and @text() == other.text()
}

// Given a parent's trace, returns that of its child `name`, which has this setting.
pub fn Trace.passed_to(self, name: Str, setting: Setting) -> Trace {
  claim if @value() returns before and result.value() returns after {
    follows(before, setting, after)
  }

  claim passes_on(self, name, setting, result)

  match setting {
    :inherit => self
    :replace(value) => Trace { origin: :replaced(name, value) }
    :clear => Trace { origin: :cleared(name) }
    :adjust(amount) => @adjusted(name, amount)
    :scale(factor) => {
      :number(number) = @value() else return @adjusted(name, 0)
      scaled = numbers.scale(number, factor) else return Trace { origin: :too_large(name) }
      Trace {
        origin: :scaled(Frozen.of(Scaling { above: self, by: name, factor, product: scaled })),
      }
    }
  }
}

fn Trace.adjusted(self, name: Str, amount: Amount) -> Trace {
  count = (@adjustments?.count else 0) + 1
  Trace {
    origin: @origin,
    adjustments: Adjustments { total: @offset() + amount, count, last_by: name },
  }
}

// Whether the child's trace names the record that really supplied each part.
pub spec fn passes_on(parent: Trace, name: Str, setting: Setting, child: Trace) -> Bool {
  match setting {
    :inherit => child == parent
    :replace(value) => child == Trace { origin: :replaced(name, value) }
    :clear => child == Trace { origin: :cleared(name) }
    :adjust(amount) => adds_on(parent, name, amount, child)
    :scale(factor) => {
      number = parent.number() else return adds_on(parent, name, 0, child)
      if is_too_large(product(number, factor)) {
        return child == Trace { origin: :too_large(name) }
      }

      child.adjustments is none
        and child.origin is :scaled(scaling)
        and scaling.above == parent
        and scaling.by == name
        and scaling.factor == factor
        and scaling.product == product(number, factor)
    }
  }
}

spec fn adds_on(parent: Trace, name: Str, amount: Int, child: Trace) -> Bool {
  child.origin == parent.origin
    and child.adjustments is some(made)
    and made.last_by == name
    and made.total == parent.offset() + amount
    and made.count == (parent.adjustments?.count else 0) + 1
}

// The rule in the spec's words: whether a child with this setting has the right value.
pub spec fn follows(parent: Effective, setting: Setting, child: Effective) -> Bool {
  match setting {
    :inherit => child == parent
    :replace(:number(given)) => child is :number(n) and n == given
    :replace(:text(given)) => child is :text(text) and text == given
    :clear => child is :nothing
    :adjust(amount) => if parent is :number(base) {
      child is :number(n) and n == base + amount
    } else {
      child is :nothing
    }
    :scale(factor) => if parent is :number(base) and not is_too_large(product(base, factor)) {
      child is :number(n) and n == product(base, factor)
    } else {
      child is :nothing
    }
  }
}

// What one record of a line of descent says about a field.
pub data Link { name: Text, setting: Setting }

// Resolves a field for the last record of `line`, in which each record is the parent of the next.
// `above` is the trace of the first one's parent.
pub fn trace_down(above: Trace, line: [Link]) -> Trace {
  // A cleared field has no value, whatever is above it, until a record below replaces it.
  claim if stays_cleared(line) { result.value() is :nothing }

  // The last record to replace or clear the field is the origin, and each step below it is taken in
  // order.
  claim every top in 0..line.size {
    if is_last_cut(line, top) { works_out(line[top], line[top + 1..], result) }
  }

  var trace = above
  for at, link in line {
    invariant if stays_cleared(line[..at]) { trace.origin is :cleared(_) }
    invariant every top in 0..at {
      if is_last_cut(line[..at], top) { works_out(line[top], line[top + 1..at], trace) }
    }

    trace = trace.passed_to(link.name, link.setting)
  }

  trace
}

// Whether the record at `top` is the last of the line to replace or clear the field.
pub spec fn is_last_cut(line: [Link], top: Int) -> Bool {
  0 <= top < line.size
    and line[top].setting is :replace(_) | :clear
    and every at in top + 1..line.size { line[at].setting is :inherit | :adjust(_) | :scale(_) }
}

pub spec type Worked = number(Int) | too_large(by: Text)

// What comes of a number, one step at a time, down a line that doesn't replace or clear it.
pub spec fn by_hand(base: Int, line: [Link]) -> Worked {
  last = line.last() else return :number(base)
  above = by_hand(base, line[..line.size - 1])
  :number(number) = above else return above
  match last.setting {
    :adjust(amount) => :number(number + amount)
    :scale(factor) if is_too_large(product(number, factor)) => :too_large(last.name)
    :scale(factor) => :number(product(number, factor))
    else => above
  }
}

spec fn works_out(top: Link, below: [Link], trace: Trace) -> Bool {
  if top.setting is :replace(:number(base)) {
    return match by_hand(base, below) {
      :number(number) => trace.number() == number
      :too_large(by) => trace.origin == :too_large(by)
    }
  }

  origin: Origin = if top.setting is :replace(value) {
    :replaced(top.name, value)
  } else {
    :cleared(top.name)
  }

  trace.origin == origin
    and (trace.adjustments is none) == below.all(link => link.setting is :inherit)
}

spec fn stays_cleared(line: [Link]) -> Bool {
  any at in 0..line.size {
    line[at].setting is :clear
      and every below in at + 1..line.size { line[below].setting is not :replace(_) }
  }
}
