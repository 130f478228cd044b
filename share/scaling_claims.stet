// What the claims about sizes mean. These multiply out, and share no arithmetic with the code.
part of scaling

// This is above 0 if `n` thousandths in the pot `shown` are more than `amount` was in the pot
// `from`, and below 0 if less.
pub spec fn excess(n: Int, shown: Batch, amount: Amount, from: Batch, unit: Unit) -> Int {
  opaque
  n * bottom_of(shown, from, unit) - amount.thousandths * top_of(shown, from, unit)
}

// An amount that's taken from the pot `from` to the pot `shown` is multiplied by this fraction.
spec fn top_of(shown: Batch, from: Batch, unit: Unit) -> Int {
  claim result >= 1

  upper(shown, unit) * lower(from, unit)
}

spec fn bottom_of(shown: Batch, from: Batch, unit: Unit) -> Int { top_of(from, shown, unit) }

// A batch is `upper / lower` of the pot that its recipe was first written for. To a time or heat,
// every pot is alike.
spec fn upper(batch: Batch, unit: Unit) -> Int {
  claim result >= 1

  if unit is :minute | :hour | :celsius | :fahrenheit { return 1 }
  batch.people * grown_by(batch.growth?.top)
}

spec fn lower(batch: Batch, unit: Unit) -> Int {
  claim result >= 1

  if unit is :minute | :hour | :celsius | :fahrenheit { return 1 }
  batch.serves * grown_by(batch.growth?.bottom)
}

pub spec fn are_same_pot(this: Batch, other: Batch) -> Bool {
  top_of(this, other, :gram) == bottom_of(this, other, :gram)
}

// Whether `rounded`, in the pot `shown`, is within 2% or a thousandth of `amount` in the pot
// `from`, and is 0 only if that is.
pub spec fn is_near(
  rounded: Amount,
  shown: Batch,
  amount: Amount,
  from: Batch,
  unit: Unit,
) -> Bool {
  opaque
  (top, bottom) = (amount.thousandths * top_of(shown, from, unit), bottom_of(shown, from, unit))
  error = (rounded.thousandths * bottom - top).abs()
  (50 * error <= top or error < bottom) and (rounded.thousandths > 0 or top == 0)
}

// Whether `rounded` may stand for `amount` in the pot `shown`. It's near, and it's the very same
// for a time or heat, or in a pot of the same size.
pub spec fn is_rounding(
  rounded: Amount,
  shown: Batch,
  amount: Amount,
  from: Batch,
  unit: Unit,
) -> Bool {
  opaque
  is_near(rounded, shown, amount, from, unit)
    and (rounded == amount or top_of(shown, from, unit) != bottom_of(shown, from, unit))
}

// Whether a portion is no more than 2%, or a thousandth, from what `other` comes to in its pot.
pub spec fn is_much_like(this: Portion, other: Portion, unit: Unit) -> Bool {
  opaque
  top = other.amount.thousandths * top_of(this.batch, other.batch, unit)
  bottom = bottom_of(this.batch, other.batch, unit)
  error = (this.amount.thousandths * bottom - top).abs()
  50 * error <= top or error <= bottom
}

// ## The proof

pub spec fn Exact.is_close_to(self, rounded: Amount) -> Bool {
  error = (rounded.thousandths * per_thousandth - @parts).abs()
  (50 * error <= @parts or error < per_thousandth) and (rounded.thousandths > 0 or @parts == 0)
}

// Whether `parts` stands for `top / bottom` notches.
spec fn lies_at(parts: Int, top: Int, bottom: Int) -> Bool {
  opaque
  notch = parts / 2
  if parts == off_the_scale * per_thousandth { return notch * bottom <= top }
  if parts % 2 == 0 { notch * bottom == top } else { notch * bottom < top < (notch + 1) * bottom }
}

spec fn stands_for(parts: Int, amount: Amount, from: Batch, shown: Batch, unit: Unit) -> Bool {
  opaque
  0 <= parts <= off_the_scale * per_thousandth
    and lies_at(
      parts,
      notches * amount.thousandths * top_of(shown, from, unit),
      bottom_of(shown, from, unit),
    )
}

pub spec fn Exact.is_of(self, portion: Portion, unit: Unit, shown: Batch) -> Bool {
  @unit == unit and stands_for(@parts, portion.amount, portion.batch, shown, unit)
}

proof fn scales_order(a: Int, b: Int, factor: Int) {
  require factor > 0
  claim (a < b) == (a * factor < b * factor) and (a > b) == (a * factor > b * factor)
}

proof fn divides(top: Int, bottom: Int) {
  require top >= 0 and bottom > 0
  claim top / bottom >= off_the_scale * notches
    or lies_at(top / bottom * 2 + min(top % bottom, 1), top, bottom)
  claim top / bottom < off_the_scale * notches
    or lies_at(off_the_scale * per_thousandth, top, bottom)
}

proof fn expands(parts: Int, top: Int, bottom: Int, factor: Int) {
  require lies_at(parts, top, bottom) and factor > 0
  claim lies_at(parts, top * factor, bottom * factor)

  scales_order(parts / 2 * bottom, top, factor)
  scales_order(top, (parts / 2 + 1) * bottom, factor)
}

// Between two batches with no rewrite between them, the growth cancels out.
spec fn common_factor(batch: Batch) -> Int {
  claim result >= 1

  grown_by(batch.growth?.top) * grown_by(batch.growth?.bottom)
}

proof fn cancels(shown: Batch, from: Batch, unit: Unit) {
  require shown.growth == from.growth and not unit.is_time_or_heat()
  claim top_of(shown, from, unit) == shown.people * from.serves * common_factor(shown)
  claim bottom_of(shown, from, unit) == from.people * shown.serves * common_factor(shown)
}

// `parts` is on the same side of each notch as the fraction that it stands for.
proof fn sides(notch: Int, parts: Int, top: Int, bottom: Int) {
  require lies_at(parts, top, bottom) and bottom > 0
  require 0 <= parts <= off_the_scale * per_thousandth and notch < off_the_scale * notches
  claim (2 * notch > parts) == (notch * bottom > top)
  claim (2 * notch < parts) == (notch * bottom < top)

  scales_order(notch, parts / 2, bottom)
  scales_order(notch, parts / 2 + 1, bottom)
}

proof fn whole_sides(n: Int, parts: Int, amount: Amount, from: Batch, shown: Batch, unit: Unit) {
  require stands_for(parts, amount, from, shown, unit) and n <= most
  claim (n * per_thousandth > parts) == (excess(n, shown, amount, from, unit) > 0)
  claim (n * per_thousandth < parts) == (excess(n, shown, amount, from, unit) < 0)

  spec top = notches * amount.thousandths * top_of(shown, from, unit)
  sides(n * notches, parts, top, bottom_of(shown, from, unit))
}

proof fn stays_near(rounded: Amount, exact: Exact, top: Int, bottom: Int) {
  require lies_at(exact.parts, notches * top, bottom) and bottom > 0 and exact.is_close_to(rounded)

  spec error = (rounded.thousandths * bottom - top).abs()
  claim (50 * error <= top or error < bottom) and (rounded.thousandths > 0 or top == 0)

  spec n = rounded.thousandths
  sides(0, exact.parts, notches * top, bottom)
  sides(n * 50 * 2 * 49, exact.parts, notches * top, bottom)
  sides(n * 50 * 2 * 51, exact.parts, notches * top, bottom)
  sides((n - 1) * notches, exact.parts, notches * top, bottom)
  sides((n + 1) * notches, exact.parts, notches * top, bottom)
}

proof fn keeps_distance(this: Portion, other: Portion, exact: Exact, unit: Unit) {
  require exact.is_of(other, unit, this.batch)

  spec n = this.amount.thousandths
  spec error = (n * per_thousandth - exact.parts).abs()
  claim is_much_like(this, other, unit) == (50 * error <= exact.parts or error <= per_thousandth)

  spec top = notches * other.amount.thousandths * top_of(this.batch, other.batch, unit)
  spec bottom = bottom_of(this.batch, other.batch, unit)
  sides(n * 50 * 2 * 49, exact.parts, top, bottom)
  sides(n * 50 * 2 * 51, exact.parts, top, bottom)
  sides((n - 1) * notches, exact.parts, top, bottom)
  sides((n + 1) * notches, exact.parts, top, bottom)
}

pub proof fn rounds(rounded: Amount, exact: Exact, portion: Portion, unit: Unit, shown: Batch) {
  require exact.is_of(portion, unit, shown) and exact.is_close_to(rounded)
  claim is_near(rounded, shown, portion.amount, portion.batch, unit)

  spec top = portion.amount.thousandths * top_of(shown, portion.batch, unit)
  stays_near(rounded, exact, top, bottom_of(shown, portion.batch, unit))
}

// An exact amount counts as a rounding, and so does any near one in a pot of another size.
pub proof fn is_kept(rounded: Amount, portion: Portion, unit: Unit, shown: Batch) {
  spec over = excess(rounded.thousandths, shown, portion.amount, portion.batch, unit)
  spec own = excess(portion.amount.thousandths, shown, portion.amount, portion.batch, unit)
  claim over != 0 or is_rounding(rounded, shown, portion.amount, portion.batch, unit)
  claim over != 0 or is_near(rounded, shown, portion.amount, portion.batch, unit)
  claim if own != 0 and is_near(rounded, shown, portion.amount, portion.batch, unit) {
    is_rounding(rounded, shown, portion.amount, portion.batch, unit)
  }

  claim (excess(0, shown, portion.amount, portion.batch, unit) == 0)
    == (portion.amount.thousandths == 0)

  scales_order(rounded.thousandths, portion.amount.thousandths, top_of(shown, portion.batch, unit))
}

// Proportions are in one order, whatever pots they're in.
proof fn chains(n: Int, shown: Batch, this: Portion, other: Portion, unit: Unit) {
  spec gap = excess(this.amount.thousandths, this.batch, other.amount, other.batch, unit)
  spec first = excess(n, shown, this.amount, this.batch, unit)
  spec second = excess(n, shown, other.amount, other.batch, unit)
  claim follows(first, gap, second)

  prove second * upper(this.batch, unit)
    == first * upper(other.batch, unit) + gap * upper(shown, unit)
  scales_order(first, 0, upper(other.batch, unit))
  scales_order(gap, 0, upper(shown, unit))
  scales_order(second, 0, upper(this.batch, unit))
}

// Whether `whole` has the sign that it must if it's made of two steps with these signs.
pub spec fn follows(first: Int, second: Int, whole: Int) -> Bool {
  (first < 0 or second < 0 or (whole >= 0 and (whole > 0) == (first > 0 or second > 0)))
    and (first > 0 or second > 0 or (whole <= 0 and (whole < 0) == (first < 0 or second < 0)))
}

pub proof fn is_ordered(this: Portion, other: Portion, unit: Unit) {
  spec gap = excess(this.amount.thousandths, this.batch, other.amount, other.batch, unit)
  claim excess(other.amount.thousandths, other.batch, this.amount, this.batch, unit) == -gap
  claim every shown: Batch {
    every n: Int {
      follows(
        excess(n, shown, this.amount, this.batch, unit),
        gap,
        excess(n, shown, other.amount, other.batch, unit),
      )
        and follows(
          excess(n, shown, other.amount, other.batch, unit),
          -gap,
          excess(n, shown, this.amount, this.batch, unit),
        )
    }
  } by {
    chains(n, shown, this, other, unit)
    chains(n, shown, other, this, unit)
  }
}

// Equal proportions come to the same in every batch.
pub proof fn land_together(
  this: Portion,
  here: Exact,
  other: Portion,
  there: Exact,
  unit: Unit,
  shown: Batch,
) {
  require here.is_of(this, unit, shown) and there.is_of(other, unit, shown)
  require excess(this.amount.thousandths, this.batch, other.amount, other.batch, unit) == 0
  claim here == there

  spec (top, bottom) = (
    notches * this.amount.thousandths * top_of(shown, this.batch, unit),
    bottom_of(shown, this.batch, unit),
  )
  spec (other_top, other_bottom) = (
    notches * other.amount.thousandths * top_of(shown, other.batch, unit),
    bottom_of(shown, other.batch, unit),
  )
  prove top * upper(other.batch, unit) == other_top * upper(this.batch, unit)
  prove bottom * upper(other.batch, unit) == other_bottom * upper(this.batch, unit)
  expands(here.parts, top, bottom, upper(other.batch, unit))
  expands(there.parts, other_top, other_bottom, upper(this.batch, unit))
  is_unique(
    here.parts,
    there.parts,
    top * upper(other.batch, unit),
    bottom * upper(other.batch, unit),
  )
}

proof fn is_unique(this: Int, other: Int, top: Int, bottom: Int) {
  require lies_at(this, top, bottom) and lies_at(other, top, bottom) and bottom > 0
  require 0 <= this <= off_the_scale * per_thousandth
    and 0 <= other <= off_the_scale * per_thousandth
  claim this == other

  scales_order(this / 2, other / 2, bottom)
  scales_order(this / 2 + 1, other / 2, bottom)
  scales_order(this / 2, other / 2 + 1, bottom)
}
