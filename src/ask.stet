// Asks the reviewer what to do with the mutant that was just shown.
import io
import screen_io
import system
import tasks
import terminal
import extra/prompt
import ./keys

pub table Action | letter: Str | label: Str {
  equivalent     | "e"         | "equivalent"
  killable       | "k"         | "killable"
  skip           | "s"         | "skip"
  note           | "n"         | "note"
  view           | "v"         | "view again"
  quit           | "q"         | "quit"
}

pub data UnknownAnswer { text: Text }

// Asks by a menu on a terminal, and otherwise by plain lines. `title` names the mutant, since a
// pager may have cleared it from the screen.
pub fn next_action(title: Str) -> Action {
  claim before from_lines(is_piped) { is_piped or Terminal.is_terminal(:input) returned true }
  claim if succeeds { from_lines never failed }

  if not Terminal.is_terminal(:input) { return from_lines(is_piped: true) }
  if not drop_early_answers() { return :quit }

  // The change went to standard output, so the question has to be asked there.
  if not Terminal.is_terminal(:output) { return from_lines(is_piped: false) }

  from_menu(title) catch e {
    match e {
      terminal.NoTerminal(_) => from_lines(is_piped: false)
      screen_io.Interrupted(_) => :quit
      system.FsError(reason) => fail reason
    }
  }
}

// What's waiting in the terminal was meant for the pager or the last mutant, and not for this one.
// Returns false if the input has ended.
fn drop_early_answers() -> Bool {
  var early = List<u8>()
  loop {
    match tasks.limit_waits(10ms, () => Stdin.read(4096)) {
      :ok(bytes) => early.extend(bytes)
      :timed_out | :canceled => break
      :closed | :malformed => return false
      :failed(reason) => fail reason
    }
  }

  if early.trim().is_empty() { return true }

  Console.print("Ignored what was typed before the question.")
  if early.last() is some('\r' | '\n') { return true }

  // The rest of a word has to go too, or the end of "note" would mean "equivalent".
  Console.print("Press Enter to go on.")
  io.read_stdin_line(system.no_limit) is not none
}

// A verdict is final, so this asks again if the menu lands on one that the reviewer didn't pick.
fn from_menu(title: Str) -> Action {
  claim if succeeds and result is :equivalent | :killable | :skip {
    last show_menu returned shown
      and shown.0 == result
      and if shown.1.typed.is_empty() {
        shown.1.ends_with_arrow
      } else {
        result.label.starts_with(shown.1.typed)
      }
  }

  loop {
    (action, entry) = show_menu(title)
    if action is :note | :view | :quit or entry.picks(action.label) { return action }
    Console.print("Nothing was saved. Type the start of a choice, or use the arrows.")
  }
}

fn show_menu(title: Str) -> (Action, keys.Entry) {
  var menu = prompt.Menu.new("Verdict on {title}", Action.all.map(action => copy action.label))

  // A stray Enter mustn't give a verdict.
  menu.set_cursor(Int(Action.view))
  with keys.Pressed = keys.KeyLog {} {
    choice = terminal.prompt(screen => with screen_io.ScreenIo = screen {
      with screen_io.ScreenIo = keys.Recorder {} { menu.select() }
    })

    (if choice is some(row) { Action.all[row] } else { :quit }, keys.Pressed.entry())
  }
}

// Asks until it gets an answer. The end of the input means quit. A pipe can't be asked again
// after a wrong answer, since its next line was meant for the next mutant.
fn from_lines(is_piped: Bool) -> Action {
  // From a pipe, only blank lines are passed over.
  claim before io.read_stdin_line(_) {
    not is_piped or every io.read_stdin_line returned passed {
      passed is some(line) and line.utf8_lossy().is_blank()
    }
  }

  // A verdict is what the latest line says.
  claim if succeeds and result is not :quit {
    last io.read_stdin_line returned latest
      and latest is some(line)
      and parse(line.utf8_lossy()) == result
  }

  choices = Action.all.map(action => "[{action.letter}]{action.label[1..]}").join(", ")
  loop {
    Console.print("Verdict? {choices}")
    line = io.read_stdin_line(system.no_limit) else return :quit
    answer = line.utf8_lossy()
    if parse(answer) is some(action) { return action }
    if is_piped and not answer.is_blank() { fail UnknownAnswer { text: answer.trim() } }
  }
}

fn parse(line: Str) -> Action? {
  answer = line.trim().lower_ascii()
  Action.all.first_where(
    action => answer == action.letter or answer == action.name or answer == action.label
  )
}

test "an action is named by its letter, its word or its label" {
  action = each(Action.all)
  expect parse(each(action.letter, action.name, action.label)) == action
}

expect parse("") is none
expect parse("exit") is none
