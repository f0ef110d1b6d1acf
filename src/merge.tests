import ./samples { code, entry, mutant, report_of }
import ./source { Source }

// Its survivors are the Math mutants on the first two lines.
fn sample_report() -> Report {
  Report.parse(report_of([entry(2, "Math"), entry(1, "Math"), entry(3, "Math", status: "Killed")]))
}

// A ledger that has this for the first survivor.
fn holding(verdict: Verdict?, note: Str = "", is_carried: Bool = false) -> Ledger {
  survivor = mutant(1, "Math")
  var ledger = Ledger()
  if verdict is some(given) {
    if is_carried {
      ledger.receive(Transfer { origin: survivor, survivor, verdict, note: none }, code())
    } else {
      ledger.judge(survivor, code(), given)
    }
  }

  if not note.is_empty() { ledger.revise_note(survivor, code(), "", note) }
  ledger
}

test "a verdict, its mark and a note arrive as they are" (
  verdict: Verdict?,
  note: Text,
  is_carried: Bool,
) {
  theirs = holding(verdict, note, is_carried)
  var mine = Ledger()
  _ = apply(edit mine, theirs, sample_report())
  expect mine == theirs
  expect apply(edit mine, theirs, sample_report()).is_empty()
}

test "a verdict that I have stays as it is, and still gets their note" {
  (verdict, is_carried) = (each(Verdict.all), each(false, true))
  theirs = holding(each(Verdict.all), "Why?", each(false, true))
  var mine = holding(verdict, "", is_carried)
  survivor = mutant(1, "Math")
  expect apply(edit mine, theirs, sample_report())
    == [Transfer { origin: survivor, survivor, verdict: none, note: "Why?" }]
  expect mine == holding(verdict, "Why?", is_carried)
}

test "what isn't on a survivor stays behind, and so does its text" {
  earlier = Source("a + b\n")
  (judged, its_code) = each(
    (mutant(3, "Math"), code()),
    (mutant(1, "Logic"), code()),
    (mutant(1, "Math", "*"), code()),
    (Mutant { ..mutant(1, "Math"), file: "b.js" }, code()),
    (Mutant { ..mutant(1, "Math"), source: earlier.digest }, earlier),
  )

  var mine = Ledger(), theirs = Ledger()
  theirs.judge(judged, its_code, :killable)
  theirs.revise_note(judged, its_code, "", "Why?")
  expect apply(edit mine, theirs, sample_report()).is_empty() and mine == Ledger()
}

test "a note that was emptied by hand is no note" {
  emptied = Ledger.decode(holding(none, "Why?").encode().replace("Why?", ""))
  var mine = Ledger()
  expect apply(edit mine, emptied, sample_report()).is_empty()
  mine = emptied
  expect apply(edit mine, holding(none, "Why?"), sample_report()).size == 1
  expect mine == holding(none, "Why?")
}
