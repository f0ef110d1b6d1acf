// What a reviewer does and sees in a scene. The verdicts file is always named "verdicts".
import exec { Script }
import server/scenarios {
  HostProcess, becomes_true, read_file, run_command, start_command, write_file,
}
import ../ledger { Ledger }

with scenarios

pub const question = "Verdict? [e]quivalent, [k]illable, [s]kip, [n]ote, [v]iew again, [q]uit\n"

// The warning that a file's verdicts have lapsed.
pub fn changed(file: Str) -> Text {
  "survivors: {file} has changed, so its earlier verdicts don't apply\n"
}

pub fn expect_refusal(arguments: Str, message: Str, input: Str = "") {
  outcome = run_command(arguments, input: input)
  expect outcome.exit_code == 1 and outcome.stdout == ""
  expect outcome.stderr.starts_with("survivors: {message}")
}

pub fn saved() -> Ledger { Ledger.decode(read_file("verdicts") else return Ledger()) }

pub fn notes_in(file: Str) -> List<Text> { Ledger.decode(read_file(file) else "").notes.values() }

pub fn remove_verdicts() {
  scenarios.main_host()
    .edit_disk(disk => disk.files.retain((name, _) => not name.ends_with("verdicts")))
  expect read_file("verdicts") is none
}

// Types the text, and lets the session deal with it.
pub fn answer(session: HostProcess, typed: Str) {
  session.type_text(typed)
  _ = session.wait_for_exit(1s)
}

// Waits until the session has asked just this many times, in all.
pub fn wait_for_questions(session: HostProcess, count: Int) {
  expect becomes_true(1s, () => session.stdout().count(question) == count)
}

// Starts a session on a terminal, with a pager that reads each page and is closed after a `pause`.
pub fn start_with_pager(arguments: Str, pause: Duration = 0s, exit_code: Int = 0) -> HostProcess {
  Exec.register("sh", Script { steps: [:read_to_end, :sleep(pause)], code: exit_code })
  start_command("PAGER=pager {arguments}", has_terminal: true)
}

// Starts a session on a terminal, and waits for its first menu.
pub fn start_at_menu(pager_exit_code: Int = 0) -> HostProcess {
  session = start_with_pager("report verdicts -C 0", exit_code: pager_exit_code)
  press(session, "", "Verdict on a.js:1:3 Math")
  session
}

// Types the keys, and waits for the text to be printed on the terminal after that.
pub fn press(session: HostProcess, keys: Str, expected: Str) {
  start = session.terminal_output().size
  session.type_text(keys)
  expect becomes_true(1s, () => session.terminal_output()[start..].contains(expected))
}

// Starts a session whose editor stays open for a minute.
pub fn start_with_editor() -> HostProcess {
  Exec.register("sh", Script { steps: [:sleep(1m)] })
  start_command("EDITOR=editor report verdicts")
}

// Opens a note and writes `text` in it. The editor is still open afterward.
pub fn write_in_editor(session: HostProcess, text: [u8]) {
  earlier = drafts()
  answer(session, "n\n")
  write_file(drafts().first_where(name => not earlier.has(name)) else panic("no draft"), text)
}

fn drafts() -> List<Text> {
  scenarios.main_host().edit_disk(disk => disk.files.keys().filter(name => name.ends_with(".md")))
}

// Starts a session that's in the editor, where the reviewer has written `text` and will soon exit.
pub fn start_note(text: [u8]) -> HostProcess {
  session = start_with_editor()
  write_in_editor(session, text)
  session
}

pub fn wait_for_saved_note(session: HostProcess) {
  expect becomes_true(2m, () => session.stdout().contains("Saved the note."))
}
