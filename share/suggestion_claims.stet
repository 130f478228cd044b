// What the claims on `suggest` mean.
part of suggestion

// What `suggest` is given.
spec data Facts { first: [Tasting], second: [Tasting], unit: Unit, written: Portion, shown: Batch }

// Whether `n` thousandths in this batch obey both partners' verdicts.
spec fn Facts.suits(self, n: Int, batch: Batch) -> Bool {
  respects(n, @first, @unit, batch) and respects(n, @second, @unit, batch)
}

// Whether the reason that's given for a suggestion is true.
spec fn Facts.bear_out(self, next: Suggestion) -> Bool {
  match next.reason {
    :agreed => @was_liked_by_both(next.amount) and @was_liked(next.amount)
    :middle => true  // `is_in_middle_half` covers this.
    :liked => @was_liked(next.amount)
    :as_written => @may_stand_for(next.amount, @written) and not @is_written_as_good_as_rejected()
    :step_up | :step_down => @is_written_as_good_as_rejected() or not @can_suggest(@written)
  }
}

// A proportion that they both liked isn't passed over.
spec fn Facts.no_agreement_is_missed(self, next: Suggestion) -> Bool {
  next.reason is :agreed
    or every one in @first { not (@both_liked(one) and @can_suggest(one.portion())) }
}

// Rounding never takes a suggestion out of the middle half of an overlap that has two ends, unless
// that's past 9999.
spec fn Facts.is_in_middle_half(self, next: Suggestion) -> Bool {
  ends = range.overlap(@first, @second, @unit, @shown)
  if ends.above is some(low) and ends.below is some(high) and next.reason is not :agreed {
    min(3 * low.thousandths + high.thousandths, 4 * most)
      <= 4 * next.amount.thousandths
      <= low.thousandths + 3 * high.thousandths
  } else {
    true
  }
}

spec fn Facts.was_liked(self, amount: Amount) -> Bool {
  any one in @first + @second {
    one.verdict is :right and @may_stand_for(amount, one.portion())
  }
}

spec fn Facts.was_liked_by_both(self, amount: Amount) -> Bool {
  any one in @first {
    @both_liked(one) and is_rounding(amount, @shown, one.amount, one.batch, @unit)
  }
}

// `one` is a tasting of the first partner's.
spec fn Facts.both_liked(self, one: Tasting) -> Bool {
  one.verdict is :right and any other in @second {
    other.verdict is :right and are_equal(one.portion(), other.portion(), @unit)
  }
}

// Rounding never lets in a portion whose exact proportion is ruled out.
spec fn Facts.may_stand_for(self, amount: Amount, portion: Portion) -> Bool {
  @suits(portion.amount.thousandths, portion.batch)
    and is_near(amount, @shown, portion.amount, portion.batch, @unit)
}

// Whether its exact proportion fits the verdicts, isn't past 9999, and needn't be rounded to 0.
spec fn Facts.can_suggest(self, portion: Portion) -> Bool {
  @suits(portion.amount.thousandths, portion.batch)
    and excess(most, @shown, portion.amount, portion.batch, @unit) >= 0
    and (portion.amount.thousandths == 0 or any n in 1..=most { @suits(n, @shown) })
}

spec fn Facts.is_written_as_good_as_rejected(self) -> Bool {
  @unit is not (:minute | :hour | :celsius | :fahrenheit) and any it in @first + @second {
    it.verdict is not :right and is_much_like(@written, it.portion(), @unit)
  }
}

spec fn are_equal(one: Portion, other: Portion, unit: Unit) -> Bool {
  excess(one.amount.thousandths, one.batch, other.amount, other.batch, unit) == 0
}

// ## The proof

spec fn Chooser.facts(self) -> Facts {
  Facts { first: @first, second: @second, unit: @unit, written: @written, shown: @shown }
}

spec fn Chooser.may_offer_by_definition(self, portion: Portion) -> Bool {
  @exact_overlap.has_by_definition(portion.amount.thousandths, @unit, portion.batch)
    and excess(most, @shown, portion.amount, portion.batch, @unit) >= 0
    and (portion.amount.thousandths == 0 or @overlap.highest() > 0)
}

proof fn Chooser.offers_equals_alike(self) {
  claim every one in @first {
    every other in @second {
      if are_equal(one.portion(), other.portion(), @unit)
          and @may_offer_by_definition(one.portion()) {
        @may_offer_by_definition(other.portion())
      }
    }
  } by {
    @offers_its_equal(one.portion(), other.portion())
  }
}

proof fn Chooser.offers_its_equal(self, one: Portion, other: Portion) {
  require are_equal(one, other, @unit) and @may_offer_by_definition(one)
  claim @may_offer_by_definition(other)

  scaling.is_ordered(one, other, @unit)
  scaling.is_ordered(one, @exact_overlap.above else one, @unit)
  scaling.is_ordered(other, @exact_overlap.above else one, @unit)
  scaling.is_ordered(one, @exact_overlap.below else one, @unit)
  scaling.is_ordered(other, @exact_overlap.below else one, @unit)
  scaling.is_kept(one.amount, one, @unit, @shown)
  scaling.is_kept(other.amount, other, @unit, @shown)
}

proof fn Chooser.equals_share_a_place(
  self,
  firsts: [Portion],
  seconds: [Portion],
  placed: [Exact],
  places: Set<Exact>,
) {
  require placed.size == seconds.size
  require every i, other in seconds {
    placed[i].is_of(other, @unit, @shown) and places.has(placed[i])
  }

  claim every one in firsts {
    every i, other in seconds {
      every here: Exact {
        if are_equal(one, other, @unit) and here.is_of(one, @unit, @shown) { places.has(here) }
      }
    }
  } by {
    scaling.land_together(one, here, other, placed[i], @unit, @shown)
  }
}

// A portion that comes to a whole number of thousandths can be suggested as just that.
proof fn Chooser.needs_no_rounding(self, portion: Portion, exact: Exact, whole: Amount) {
  require @may_offer_by_definition(portion) and not @overlap.is_empty()
  require exact == @here(portion) and whole.thousandths == exact.floor()
  claim (exact.floor() == exact.ceil())
    == are_equal(Portion { amount: whole, batch: @shown }, portion, @unit)
  claim if exact.floor() == exact.ceil() {
    @overlap.has(whole)
      and is_near(whole, @shown, portion.amount, portion.batch, @unit)
      and is_rounding(whole, @shown, portion.amount, portion.batch, @unit)
  }

  scaling.is_ordered(Portion { amount: whole, batch: @shown }, portion, @unit)
  scaling.is_ordered(portion, @exact_overlap.above else portion, @unit)
  scaling.is_ordered(portion, @exact_overlap.below else portion, @unit)
  scaling.is_kept(whole, portion, @unit, @shown)
}
