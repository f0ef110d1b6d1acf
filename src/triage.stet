// Works out each operator's tally, and which mutant to review next. Nothing is kept from one call
// to the next, so a resumed session can't differ from one that never stopped.
import ./estimate { Tally, has_larger_change }
import ./ledger { Verdict }
import ./report { Mutant, Report, comes_before }

// Verdicts on mutants that aren't among the survivors don't count.
pub fn tallies(survivors: [Mutant], verdicts: Map<Mutant, Verdict>) -> Map<Text, Tally> {
  claim every operator: Text {
    is_tally(result.get(operator) else Tally {}, operator, survivors, verdicts)
  }

  // An operator is there even if it has no verdicts, but only if it has a survivor.
  claim every operator: Text {
    result.has(operator) == survivors.any(mutant => mutant.operator == operator)
  }

  var by_operator = Map<Text, Tally>()
  for at, mutant in survivors {
    invariant every operator: Text {
      is_tally(by_operator.get(operator) else Tally {}, operator, survivors[..at], verdicts)
    }

    invariant every operator: Text {
      by_operator.has(operator) == survivors[..at].any(each => each.operator == operator)
    }

    edit tally = by_operator.get_or_insert(mutant.operator, Tally {})
    match verdicts.get(mutant) {
      some(:equivalent) => tally.equivalent += 1
      some(:killable) => tally.killable += 1
      some(:skip) | none => {}
    }
  }

  by_operator
}

spec fn is_tally(
  tally: Tally,
  operator: Str,
  survivors: [Mutant],
  verdicts: Map<Mutant, Verdict>,
) -> Bool {
  tally.equivalent
      == survivors.count(m => m.operator == operator and verdicts.get(m) == :equivalent)
    and tally.killable
      == survivors.count(m => m.operator == operator and verdicts.get(m) == :killable)
}

// Returns the mutant to review next, or none if they all have verdicts.
pub fn next_mutant(report: Report, verdicts: Map<Mutant, Verdict>) -> Mutant? {
  claim (result is none) == every mutant in report.survivors { verdicts.has(mutant) }
  claim if result is some(chosen) { is_next(chosen, report, verdicts) }

  report.survivors[try next(report.survivors, verdicts)]
}

// It's an unreviewed survivor, and each of the others has a smaller expected change, or the same
// one and a later place in the order that NOTES.md gives.
pub spec fn is_next(chosen: Mutant, report: Report, verdicts: Map<Mutant, Verdict>) -> Bool {
  if verdicts.has(chosen) or not report.survivors.has(chosen) { return false }

  by_operator = tallies(report.survivors, verdicts)
  mine = by_operator.get(chosen.operator) else return false
  every other in report.survivors {
    other == chosen
      or verdicts.has(other)
      or (by_operator.get(other.operator) is some(theirs)
        and not has_larger_change(theirs, mine)
        and (has_larger_change(mine, theirs) or comes_before(chosen, other)))
  }
}

// Returns the position of the next mutant to review, or none if they all have verdicts.
fn next(survivors: [Mutant], verdicts: Map<Mutant, Verdict>) -> Size? {
  claim is_best(result, survivors, verdicts, tallies(survivors, verdicts))

  by_operator = tallies(survivors, verdicts)
  var best: Size? = none
  for at, mutant in survivors {
    // It's the best of those seen so far.
    invariant is_best(best, survivors[..at], verdicts, by_operator)

    if verdicts.has(mutant) { continue }
    tally = tally_for(mutant, by_operator)
    if best is some(chosen) {
      to_beat = tally_for(survivors[chosen], by_operator)
      if not tally.moves_more_than(to_beat) { continue }

      // Whatever the old choice was at least as good as, the new one beats.
      prove every other: Tally {
        has_larger_change(other, to_beat)
          or (has_larger_change(tally, other) and not has_larger_change(other, tally))
      } by {
        estimate.beats_the_rest(tally, to_beat, other)
      }
    }

    proof estimate.never_both_larger(tally, tally)
    best = at
  }

  best
}

fn tally_for(mutant: Mutant, by_operator: Map<Text, Tally>) -> Tally {
  by_operator.get(mutant.operator) else Tally {}
}

// The choice is unreviewed, no unreviewed mutant has a larger expected change, and those that come
// before it have smaller ones.
spec fn is_best(
  choice: Size?,
  survivors: [Mutant],
  verdicts: Map<Mutant, Verdict>,
  by_operator: Map<Text, Tally>,
) -> Bool {
  chosen = choice else return every mutant in survivors { verdicts.has(mutant) }
  if chosen >= survivors.size or verdicts.has(survivors[chosen]) { return false }

  mine = by_operator.get(survivors[chosen].operator) else Tally {}
  every at, mutant in survivors {
    theirs = by_operator.get(mutant.operator) else Tally {}
    verdicts.has(mutant)
      or (not has_larger_change(theirs, mine) and (at >= chosen or has_larger_change(mine, theirs)))
  }
}
