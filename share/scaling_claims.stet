// What the claims about sizes mean. These multiply out, and share no arithmetic with the code.
part of scaling

// This is above 0 if `n` thousandths in the pot `shown` are more than `amount` was in the pot
// `from`, and below 0 if less.
pub spec fn excess(n: Int, shown: Batch, amount: Amount, from: Batch, unit: Unit) -> Int {
  opaque
  n * bottom_of(shown, from, unit) - amount.thousandths * top_of(shown, from, unit)
}

// An amount that's taken from the pot `from` to the pot `shown` is multiplied by this fraction.
spec fn top_of(shown: Batch, from: Batch, unit: Unit) -> Int {
  if unit is :minute | :hour | :celsius | :fahrenheit { return 1 }
  (shown.people * grown_by(shown.growth?.top)) * (from.serves * grown_by(from.growth?.bottom))
}

spec fn bottom_of(shown: Batch, from: Batch, unit: Unit) -> Int { top_of(from, shown, unit) }

// Whether `rounded`, in the pot `shown`, is within 2% or a thousandth of `amount` in the pot
// `from`, and is 0 only if that is.
pub spec fn is_near(
  rounded: Amount,
  shown: Batch,
  amount: Amount,
  from: Batch,
  unit: Unit,
) -> Bool {
  opaque
  (top, bottom) = (amount.thousandths * top_of(shown, from, unit), bottom_of(shown, from, unit))
  error = (rounded.thousandths * bottom - top).abs()
  (50 * error <= top or error < bottom) and (rounded.thousandths > 0 or top == 0)
}

// Whether `rounded` may stand for `amount` in the pot `shown`. It's near, and it's the very same
// for a time or heat, or in a pot of the same size.
pub spec fn is_rounding(
  rounded: Amount,
  shown: Batch,
  amount: Amount,
  from: Batch,
  unit: Unit,
) -> Bool {
  opaque
  is_near(rounded, shown, amount, from, unit)
    and (rounded == amount or top_of(shown, from, unit) != bottom_of(shown, from, unit))
}

// ## The proof

pub spec fn Exact.is_close_to(self, rounded: Amount) -> Bool {
  error = (rounded.thousandths * per_thousandth - @parts).abs()
  (50 * error <= @parts or error < per_thousandth) and (rounded.thousandths > 0 or @parts == 0)
}
