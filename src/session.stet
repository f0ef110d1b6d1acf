// The review itself: show a mutant, ask for a verdict, save it and choose the next.
import io
import user
import ./ask
import ./ledger { Ledger, Verdict }
import ./messages
import ./page
import ./receipts { Receipts }
import ./report { Mutant, Report }
import ./store
import ./summary
import ./triage

// `ledger` is only ever set to what the file at `path` held.
type Session {
  report: read Report,
  path: Path,
  context: Size,
  ledger: Ledger,
  receipts: Receipts = Receipts {},
}

// Returns what the file holds when the reviewer quits, or no survivor is left.
pub fn review(report: Report, path: Path, context: Size) -> Ledger {
  // Each choice is made from what the file held at the latest save.
  claim before triage.next_mutant(from, verdicts) {
    identical(from, report)
      and last store.change_ledger(_, _, _, _) returned saved
      and identical(verdicts, saved.ledger.verdicts)
  }

  // Only the chosen mutant is shown, and a verdict or a note is only saved for that one.
  claim before page.render(shown, code, _) {
    last triage.next_mutant returned chosen
      and chosen == shown
      and identical(code, report.sources[shown.file])
  }

  claim before store.save_note(_, _, _, noted, _, _) {
    last page.render(shown, _, _) returned _ and shown == noted
  }

  claim before store.save_verdict(_, _, _, judged, verdict) {
    last page.render(shown, _, _) returned _
      and shown == judged
      and last ask.next_action returned answer
      and answer.name == verdict.name
  }

  // Nothing is saved after an unknown answer.
  claim before store.change_ledger(_, _, _, _) { ask.next_action never failed }

  // What it says of a verdict comes from a save that has succeeded.
  claim before summary.outcome(mutant, verdict, _, ledger) {
    last store.save_verdict(_, _, _, mutant, verdict) returned saved and identical(ledger, saved)
  }

  // However it ends, it reads the file again, and looks there for each verdict that it called
  // saved.
  claim after store.change_ledger returned _ { store.load_ledger called }
  claim after store.change_ledger returned _ { Receipts.missing_from called }
  claim before Receipts.missing_from(receipts, ledger) {
    has_each_saved_verdict(receipts)
      and ((last store.load_ledger returned found and identical(ledger, found))
        or (store.load_ledger failed and ledger.verdicts.is_empty()))
  }

  if report.survivors.is_empty() {
    return store.load_ledger(path, report, if_missing: :take_as_empty)
  }

  var session = Session { report, path, context, ledger: store.resume_ledger(path, report) }
  messages.warn_of_changes(report, session.ledger)
  Console.print("{summary.progress(report.survivors, session.ledger)}\n")
  session.go_through_survivors() catch e {
    // Lost work is still named, but the first error is the one to report.
    _ = session.finish() catch _ {}
    fail e
  }

  session.finish()
}

// Each verdict that the reviewer was told is saved has a receipt. The line's first word is a sound
// test of that, since `summary.outcome` claims that it's "Saved" just when the file has that
// verdict. Rewording the line would break that claim, so this can't quietly come to say nothing.
spec fn has_each_saved_verdict(receipts: Receipts) -> Bool {
  every summary.outcome(mutant, verdict, _, _) returned line {
    not line.starts_with("Saved") or receipts.verdicts.has((mutant, verdict))
  }
}

fn Session.go_through_survivors(edit self) {
  claim has_each_saved_verdict(@receipts)

  while triage.next_mutant(@report, @ledger.verdicts) is some(mutant) {
    invariant has_each_saved_verdict(@receipts)

    verdict = @examine(mutant) else return Console.print("")
    @record(mutant, verdict)
  }
}

// Reads the file once more, and names the saved work that it lacks. None of that is restored, since
// it may have been deleted on purpose.
fn Session.finish(self) -> Ledger {
  found = store.load_ledger(@path, @report, if_missing: :take_as_empty) catch e {
    // Nothing can be resumed from a file that can't be read.
    messages.warn_of_losses(@receipts.missing_from(Ledger()))
    fail e
  }

  messages.warn_of_losses(@receipts.missing_from(found))
  found
}

// Returns none if the reviewer quits.
fn Session.examine(edit self, mutant: Mutant) -> Verdict? {
  claim if succeeds and result is some(verdict) {
    last page.render(shown, _, _) returned _
      and shown == mutant
      and last ask.next_action returned answer
      and answer.name == verdict.name
  }

  @show(mutant)
  loop {
    match ask.next_action(page.printable(mutant.title())) {
      :equivalent => return :equivalent
      :killable => return :killable
      :skip => return :skip
      :note => @edit_note(mutant)
      :view => @show(mutant)
      :quit => return none
    }
  }
}

fn Session.show(self, mutant: Mutant) {
  var text = page.render(mutant, @report.sources[mutant.file], @context) + "\n"
  if @ledger.notes.get(mutant) is some(note) { text.add("Note:\n{page.note(note)}\n") }

  user.any_pager(add => add(text)) catch e {
    // Nobody should be asked about a change that they couldn't see.
    messages.pager_failed(e)
    io.write_stdout(text)
  }
}

fn Session.edit_note(edit self, mutant: Mutant) {
  claim before Console.print(line) { line != "Saved the note." or store.save_note returned _ }
  claim before store.save_note(_, _, known, noted, opened, edited) {
    identical(known, old @ledger)
      and noted == mutant
      and last from_editor(opened) returned text
      and text == edited
  }

  opened = copy @ledger.note(mutant)
  edited = from_editor(opened) else return
  if edited == opened { return Console.print("The note is unchanged.") }

  // `any_editor` turns bytes that aren't UTF-8 into U+FFFD, and gives no other sign of them.
  if edited.count("\u{fffd}") > opened.count("\u{fffd}") { messages.warn_of_lost_characters() }

  @ledger = store.save_note(@path, @report, @ledger, mutant, opened, edited) catch e {
    // The editor's file is gone, so this is the only copy.
    Console.print("This note may not have been saved:\n{page.note(edited)}")
    fail e
  }

  @receipts.notes[mutant] = @ledger.note(mutant)
  Console.print("Saved the note.")
}

// Returns none, and says why, if the editor gave no text. The review can go on without it.
fn from_editor(note: Str) -> Text? {
  outcome = user.any_editor(
    if note.is_empty() { "" } else { "{note}\n" },
    io.temp_folder(),
    ".md",
  ) catch e {
    messages.draft_failed(e)
    return none
  }

  match outcome {
    :saved(text) => return text.trim_end()
    :no_editor => messages.no_editor()
    :failed(_) => messages.editor_failed()
    :draft_left(draft, _) => messages.editor_left(draft)
  }

  none
}

fn Session.record(edit self, mutant: Mutant, verdict: Verdict) {
  proved require @report.survivors.has(mutant)
  claim before store.save_verdict(_, _, known, _, _) { identical(known, old @ledger) }

  @ledger = store.save_verdict(@path, @report, @ledger, mutant, verdict)
  if @ledger.verdicts[mutant] == verdict { @receipts.verdicts.add((mutant, verdict)) }
  Console.print("{summary.outcome(mutant, verdict, @report.survivors, @ledger)}\n")
}
