// What the claims about sizes mean. These multiply out, and share no arithmetic with the code.
part of scaling

// This is above 0 if `n`
// thousandths in the pot `shown` are more than `amount` was in the pot `from`, and below 0 if less.
pub spec fn excess(n: Int, shown: Batch, amount: Amount, from: Batch, unit: Unit) -> Int {
  opaque
  if unit is :minute | :hour | :celsius | :fahrenheit { return n - amount.thousandths }
  n * shown.serves * from.people - amount.thousandths * from.serves * shown.people
}

// Whether `rounded` may stand for `amount` in the pot `shown`. It's within 2% or a thousandth, and
// it's the very same for a time or heat, or in a pot of the same size.
pub spec fn is_rounding(
  rounded: Amount,
  shown: Batch,
  amount: Amount,
  from: Batch,
  unit: Unit,
) -> Bool {
  opaque
  if unit is :minute | :hour | :celsius | :fahrenheit { return rounded == amount }
  (top, bottom) = (amount.thousandths * from.serves * shown.people, shown.serves * from.people)
  error = (rounded.thousandths * bottom - top).abs()
  (50 * error <= top or error < bottom)
    and (rounded.thousandths > 0 or top == 0)
    and (rounded == amount or shown.people * from.serves != from.people * shown.serves)
}

// ## The proof

// The proportion of `n` thousandths in this batch.
pub spec fn worth(n: Int, unit: Unit, batch: Batch) -> Int {
  opaque
  n * weight(unit, batch)
}

// Proportions compare just as amounts do when they're multiplied out.
pub proof fn compares(n: Int, shown: Batch, amount: Amount, from: Batch, unit: Unit) {
  about excess(n, shown, amount, from, unit)
  claim (excess(n, shown, amount, from, unit) > 0)
    == (worth(n, unit, shown) > worth(amount.thousandths, unit, from))
  claim (excess(n, shown, amount, from, unit) < 0)
    == (worth(n, unit, shown) < worth(amount.thousandths, unit, from))

  if unit.is_time_or_heat() { return }
  multiplies_out(n, shown, from, unit)
  multiplies_out(amount.thousandths, from, shown, unit)
}

proof fn multiplies_out(n: Int, batch: Batch, other: Batch, unit: Unit) {
  require not unit.is_time_or_heat()
  claim worth(n, unit, batch) * (batch.people * other.people)
    == parts * (n * batch.serves * other.people)

  prove parts / batch.people * batch.people == parts by { cases batch.people }
  prove weight(unit, batch) * batch.people == parts * batch.serves
  prove n * other.people * (weight(unit, batch) * batch.people)
    == n * other.people * (parts * batch.serves)
}

proof fn scales_order(a: Int, b: Int, factor: Int) {
  require factor > 0
  claim (a < b) == (a * factor < b * factor) and (a > b) == (a * factor > b * factor)
}

// Whether `rounded` is within 2% or a thousandth of a proportion, and is 0 only if that is.
pub spec fn is_near(rounded: Amount, proportion: Int, unit: Unit, shown: Batch) -> Bool {
  error = (worth(rounded.thousandths, unit, shown) - proportion).abs()
  (50 * error <= proportion or error < worth(1, unit, shown))
    and (rounded.thousandths > 0 or proportion == 0)
}

pub proof fn rounds(rounded: Amount, shown: Batch, amount: Amount, from: Batch, unit: Unit) {
  spec exact = worth(amount.thousandths, unit, from)

  require is_near(rounded, exact, unit, shown)
  require worth(amount.thousandths, unit, shown) != exact
    or worth(rounded.thousandths, unit, shown) == exact

  claim is_rounding(rounded, shown, amount, from, unit)

  if unit.is_time_or_heat() { return }
  spec factor = shown.people * from.people
  spec error = (worth(rounded.thousandths, unit, shown) - exact).abs()
  spec top = amount.thousandths * from.serves * shown.people
  spec bottom = shown.serves * from.people

  // Times `factor`, each term of `is_near` is `parts` times its term in `is_rounding`.
  multiplies_out(rounded.thousandths, shown, from, unit)
  multiplies_out(1, shown, from, unit)
  multiplies_out(amount.thousandths, from, shown, unit)
  prove error * factor == parts * (rounded.thousandths * bottom - top).abs()
  scales_order(error, worth(1, unit, shown), factor)
  compares(amount.thousandths, shown, amount, from, unit)
}
