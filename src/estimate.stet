// An operator's estimated equivalence rate, and how far one more verdict is expected to move it.
// All of it is in exact fractions, so that rounding never decides which mutant is next.

// The verdicts that one operator's mutants have had. Skips say nothing, so they aren't counted.
pub data Tally { equivalent: Size = 0, killable: Size = 0 }

pub data Fraction { numerator: i128, denominator: i128 } where denominator > 0

// Laplace's rule of succession, which starts at 1/2 and approaches the share that's equivalent.
pub fn Tally.rate(self) -> Fraction {
  claim never panics
  claim result.numerator == @equivalent + 1 and result.denominator == @equivalent + @killable + 2

  // The rate is between 0 and 1, and never claims to be certain.
  claim 0 < result.numerator < result.denominator

  Fraction { numerator: @equivalent + 1, denominator: @equivalent + @killable + 2 }
}

// With e equivalent and k killable out of n, this is 2(e + 1)(k + 1) / ((n + 2)²(n + 3)).
pub fn Tally.expected_change(self) -> Fraction {
  claim result.numerator == change_numerator(self)
    and result.denominator == change_denominator(self)

  // Every verdict teaches something.
  claim result.numerator > 0

  weight = i128(@equivalent + @killable + 2)
  Fraction {
    numerator: 2 * i128(@equivalent + 1) * i128(@killable + 1),
    denominator: weight * weight * (weight + 1),
  }
}

// The definition: how far each verdict would move the rate, times the chance of that verdict.
spec fn change_numerator(tally: Tally) -> Int {
  // The rate is top / bottom now. It becomes (top + 1) / (bottom + 1) after "equivalent", and
  // top / (bottom + 1) after "killable". Both distances are over bottom * (bottom + 1), and both
  // chances are over bottom.
  top = tally.equivalent + 1
  bottom = tally.equivalent + tally.killable + 2
  rise = ((top + 1) * bottom - top * (bottom + 1)).abs()
  fall = (top * bottom - top * (bottom + 1)).abs()
  top * rise + (bottom - top) * fall
}

spec fn change_denominator(tally: Tally) -> Int {
  claim result > 0

  bottom = tally.equivalent + tally.killable + 2
  bottom * bottom * (bottom + 1)
}

pub spec fn has_larger_change(a: Tally, b: Tally) -> Bool {
  opaque
  change_numerator(a) * change_denominator(b) > change_numerator(b) * change_denominator(a)
}

pub fn Tally.moves_more_than(self, other: Tally) -> Bool {
  claim result == has_larger_change(self, other)

  (mine, theirs) = (@expected_change(), other.expected_change())
  mine.numerator * theirs.denominator > theirs.numerator * mine.denominator
}

// What beats the best so far also beats everything that the best was no worse than.
pub proof fn beats_the_rest(winner: Tally, best: Tally, other: Tally) {
  claim if has_larger_change(winner, best) and not has_larger_change(other, best) {
    has_larger_change(winner, other)
  }
}

pub proof fn never_both_larger(a: Tally, b: Tally) {
  claim not (has_larger_change(a, b) and has_larger_change(b, a))
}

// The rate as it's printed. It's rounded to a tenth of a percent, with halves going up.
pub fn Tally.percent(self) -> Text {
  claim never panics
  claim is_percentage(result, self)

  Fraction { numerator, denominator } = @rate()
  tenths = Int((2000 * numerator + denominator) / (2 * denominator))
  "{tenths / 10}.{tenths % 10}%"
}

// The text is a percentage from 0.0% to 100.0%, and is the nearest one to the tally's rate.
pub spec fn is_percentage(text: Str, tally: Tally) -> Bool {
  opaque
  any tenths in 0..=1000 {
    text == "{tenths / 10}.{tenths % 10}%" and is_nearest(tenths, tally)
  }
}

// tenths / 1000 is at most half a tenth of a percent above the rate, and less than that below it.
spec fn is_nearest(tenths: Int, tally: Tally) -> Bool {
  (top, bottom) = (tally.equivalent + 1, tally.equivalent + tally.killable + 2)
  -bottom < 2 * (tenths * bottom - 1000 * top) <= bottom
}
