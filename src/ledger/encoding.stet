// How a ledger is written in the verdicts file, and read from it.
part of ledger

pub Ledger is Json {
  is_saved = true
  omits_defaults = true
}

pub fn Ledger.encode(self) -> Text { json.pretty(json.encode(self)) + "\n" }

// Reads either format. With a `version` and an `upgrade`, json wouldn't promise `reads_back`.
pub fn Ledger.decode(contents: [u8]) -> Ledger {
  // All of a file in the first format is kept.
  claim if json.decode_saved<Ledger>(contents) fails
      and json.decode_saved<LedgerV1>(contents) returns first {
    succeeds and identical(result.untied, first)
  }

  json.decode_saved<Ledger>(contents) catch e {
    untied = json.decode_saved<LedgerV1>(contents) catch as_first {
      fail if json.parse(contents).root().get("sources") is none { as_first } else { e }
    }

    Ledger { ..Ledger(), untied }
  }
}

// What's saved is always accepted again, and gives the same ledger.
pub fn reads_back(ledger: Ledger) -> Bool {
  claim succeeds and result

  Ledger.decode(ledger.encode()) == ledger
}
