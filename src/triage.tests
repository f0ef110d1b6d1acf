import ./samples { mutant }

type Operator = math | logic | string

// The expected change as its words say, in floats, with no algebra.
fn model_change(operator: Operator, rows: [(Operator, Verdict?)]) -> F64 {
  equivalent = F64(rows.count(row => row.0 == operator and row.1 == :equivalent))
  judged = equivalent + F64(rows.count(row => row.0 == operator and row.1 == :killable))
  rate = (equivalent + 1.0) / (judged + 2.0)
  if_equivalent = (equivalent + 2.0) / (judged + 3.0)
  if_killable = (equivalent + 1.0) / (judged + 3.0)
  rate * (if_equivalent - rate).abs() + (1.0 - rate) * (if_killable - rate).abs()
}

fn model_next(rows: [(Operator, Verdict?)]) -> Int? {
  largest =
    try rows.filter(row => row.1 is none).map(row => model_change(row.0, rows)).max_by(x => x)
  rows.find_where(row => row.1 is none and model_change(row.0, rows) > largest - 1e-14)
}

test "the choice matches a simple model" (rows: List<(Operator, Verdict?)>) {
  var survivors = List<Mutant>(), verdicts = Map<Mutant, Verdict>()
  for at, (operator, given) in rows {
    survivors.push(mutant(at + 1, operator.name))
    if given is some(verdict) { verdicts[survivors[at]] = verdict }
  }

  expect next(survivors, verdicts) == model_next(rows)
}

test "a verdict passes the turn to another operator, but a skip doesn't" {
  survivors = [mutant(1, "Math"), mutant(2, "Math"), mutant(3, "Logic")]
  expect next(survivors, Map()) == 0
  expect next(survivors, Map.of_pairs([(survivors[0], Verdict.killable)])) == 2
  expect next(survivors, Map.of_pairs([(survivors[0], Verdict.skip)])) == 1
}

test "a verdict on a mutant that's no longer a survivor doesn't count" {
  verdicts = Map.of_pairs([(mutant(9, "Math"), Verdict.killable)])
  expect tallies([mutant(1, "Math")], verdicts).get("Math") == Tally {}
}

expect next([], Map()) is none
