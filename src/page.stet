// Lays out a mutant's change and its context for the pager.
import printf
import ./report { Mutant }
import ./source { Source }

// Shows the changed lines as a diff, with up to `context` lines on each side. `code` is the
// source that the mutant was read from.
pub fn render(mutant: Mutant, code: Source, context: Size) -> Text {
  (first, last) = (mutant.location.start.line, mutant.location.end.line)
  shown_end = max(last, min(last + context, code.written_lines().size))
  width = "{shown_end}".size

  var page = "{printable(mutant.title())}\n\n"
  for number in max(first - context, 1)..=last {
    page.add(row("{number}", width, if number < first { " " } else { "-" }, code.lines[number - 1]))
  }

  original = code.excerpt(mutant.location) else panic("a survivor is inside its source")
  parts = mutant.replacement.split('\n').list()
  for at, part in parts {
    before: Str = if at == 0 { original.before } else { "" }
    after: Str = if at == parts.size - 1 { original.after } else { "" }
    page.add(row("", width, "+", "{before}{part}{after}"))
    if not part.is_empty() { page.add(row("", width, " ", underline(before, part))) }
  }

  for number in last + 1..=shown_end {
    page.add(row("{number}", width, " ", code.lines[number - 1]))
  }

  page
}

fn row(number: Str, width: Int, mark: Str, line: Str) -> Text {
  text = "{number.pad_start(width)} {mark} {printable(line)}"
  "{if line.is_empty() { text.trim_end() } else { text }}\n"
}

// Spliced into its line, a replacement can read as other code, so this marks where it lies.
fn underline(before: Str, part: Str) -> Text {
  " ".repeat(printable(before).char_count()) + "^".repeat(printable(part).char_count())
}

// Indents a note, to go below its mutant.
pub fn note(text: Str) -> Text { text.lines().map(line => "  | {printable(line)}\n").join("") }

// A report's text mustn't be able to send commands to the terminal, or hide part of a change.
pub fn printable(line: Str) -> Text { printf.replace_control_chars(line.replace("\t", "    ")) }
