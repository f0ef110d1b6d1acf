import ./samples { code, mutant }

test "an operator that has only had a skip is at 50%" {
  survivors = [mutant(1, "Math"), mutant(2, "Logic")]
  var ledger = Ledger()
  ledger.judge(survivors[0], code(), :skip)
  expect outcome(survivors[0], :skip, survivors, ledger)
    == "Saved as skip. Math is now at 50.0%. Reviewed 1 of 2 survivors."
  expect outcome(survivors[0], :killable, survivors, ledger)
    == "Not saved: another session has already said skip. Math is now at 50.0%. Reviewed 1 of 2 survivors."
}

type Operator = logic | math | string

// A verdict on a mutant that isn't a survivor is left from an earlier report.
data Drawn { operator: Operator, verdict: Verdict?, is_survivor: Bool }

test "the printed table matches a simple model" (drawn: List<Drawn>) {
  var survivors = List<Mutant>(), ledger = Ledger()
  for at, each in drawn {
    if each.is_survivor { survivors.push(mutant(at + 1, each.operator.name)) }
    if each.verdict is some(verdict) {
      ledger.judge(mutant(at + 1, each.operator.name), code(), verdict)
    }
  }

  if survivors.is_empty() { return }
  var expected: List<Text> = ["Operator Equivalent Killable Skipped Left Estimate"]
  for operator in Operator.all {
    given =
      drawn.filter(each => each.is_survivor and each.operator == operator).map(each => each.verdict)
    if given.is_empty() { continue }

    (equivalent, killable) = (given.count(v => v == :equivalent), given.count(v => v == :killable))
    (skipped, left) = (given.count(v => v == :skip), given.count(v => v is none))
    tenths = (F64(1000 * (equivalent + 1)) / F64(equivalent + killable + 2)).round()
    expected.push(
      "{operator.name} {equivalent} {killable} {skipped} {left} {(tenths / 10.0).to_fixed(1)}%"
    )
  }

  reviewed = drawn.count(each => each.is_survivor and each.verdict is not none)
  expected.push("Reviewed {reviewed} of {survivors.size.with_noun("survivor", "survivors")}.")
  expect estimates(survivors, ledger).lines().map(line => line.words().list().join(" ")) == expected
}
