// Takes in the verdicts and notes that a carry or an import copies.
part of ledger

// What a survivor gets from a carry or an import. `note` is the whole note that it ends up with.
pub data Transfer { origin: Origin, survivor: Mutant, verdict: Verdict?, note: Text? }

// A carry copies from a lapsed mutant. An import copies from the survivor's own entries in the
// other file, where its verdict may be marked as carried.
pub type Origin = carried_from(Mutant) | imported(has_mark: Bool)

// It never replaces a verdict. `code` is the source that the survivor was read from.
pub fn Ledger.receive(edit self, transfer: Transfer, code: Source) {
  require transfer.survivor.source == code.digest
  claim every mutant: Mutant {
    if mutant == transfer.survivor {
      has_received(transfer, old self, self)
    } else {
      is_untouched(mutant, old self, self)
    }
  }

  claim identical(@untied, old @untied)

  Transfer { origin, survivor, .. } = transfer
  keep_source(edit @sources, code)
  if transfer.verdict is some(verdict) and not @verdicts.has(survivor) {
    @verdicts[survivor] = verdict
    if origin is :carried_from(_) | :imported(true) { @carried.add(survivor) }
  }

  // Only an import may replace a note, since the one that it brings has the old one in it.
  if transfer.note is some(note) and (origin is :imported(_) or not @notes.has(survivor)) {
    @notes[survivor] = note
  }
}
