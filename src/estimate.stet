// An operator's estimated equivalence rate, and how far one more verdict is expected to move it.
// All of it is in exact fractions, so that rounding never decides which mutant is next.

// The verdicts that one operator's mutants have had. Skips say nothing, so they aren't counted.
pub data Tally { equivalent: Size = 0, killable: Size = 0 }

pub data Fraction { numerator: i128, denominator: i128 } where denominator > 0

// Laplace's rule of succession, which starts at 1/2 and approaches the share that's equivalent.
pub fn Tally.rate(self) -> Fraction {
  claim never panics
  claim result.numerator == @equivalent + 1 and result.denominator == @equivalent + @killable + 2

  // The rate is between 0 and 1, and never claims to be certain.
  claim 0 < result.numerator < result.denominator

  Fraction { numerator: @equivalent + 1, denominator: @equivalent + @killable + 2 }
}

// With e equivalent and k killable out of n, this is 2(e + 1)(k + 1) / ((n + 2)²(n + 3)).
pub fn Tally.expected_change(self) -> Fraction {
  claim is_expected_change(self, result)

  // Every verdict teaches something.
  claim result.numerator > 0

  weight = i128(@equivalent + @killable + 2)
  Fraction {
    numerator: 2 * i128(@equivalent + 1) * i128(@killable + 1),
    denominator: weight * weight * (weight + 1),
  }
}

// The definition: how far each verdict would move the rate, times the chance of that verdict.
spec fn is_expected_change(tally: Tally, change: Fraction) -> Bool {
  // The rate is top / bottom now. It becomes (top + 1) / (bottom + 1) after "equivalent", and
  // top / (bottom + 1) after "killable". Both distances are over bottom * (bottom + 1).
  top = tally.equivalent + 1
  bottom = tally.equivalent + tally.killable + 2
  rise = ((top + 1) * bottom - top * (bottom + 1)).abs()
  fall = (top * bottom - top * (bottom + 1)).abs()

  change.numerator == top * rise + (bottom - top) * fall
    and change.denominator == bottom * bottom * (bottom + 1)
}

pub fn Fraction.exceeds(self, other: Fraction) -> Bool {
  claim result == (@numerator * other.denominator > other.numerator * @denominator)

  @numerator * other.denominator > other.numerator * @denominator
}

// Rounds to a tenth of a percent, with halves going up.
pub fn Fraction.percent(self) -> Text {
  require @numerator >= 0

  tenths = (2000 * @numerator + @denominator) / (2 * @denominator)
  "{tenths / 10}.{tenths % 10}%"
}
