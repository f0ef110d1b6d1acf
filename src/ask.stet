// Asks the reviewer what to do with the mutant that was just shown.
import io
import system

pub table Action | letter: Str | label: Str {
  equivalent     | "e"         | "equivalent"
  killable       | "k"         | "killable"
  skip           | "s"         | "skip"
  view           | "v"         | "view again"
  quit           | "q"         | "quit"
}

// Asks until it gets an answer. The end of the input means quit.
pub fn next_action() -> Action {
  choices = Action.all.map(action => "[{action.letter}]{action.label[1..]}").join(", ")
  loop {
    Console.print("Verdict? {choices}")
    line = io.read_stdin_line(system.no_limit) else return :quit
    if parse(line.utf8_lossy()) is some(action) { return action }
  }
}

fn parse(line: Str) -> Action? {
  answer = line.trim().lower_ascii()
  Action.all.first_where(
    action => answer == action.letter or answer == action.name or answer == action.label
  )
}

test "an action is named by its letter, its word or its label" {
  action = each(Action.all)
  expect parse(each(action.letter, action.name, action.label)) == action
}

expect parse("") is none
expect parse("exit") is none
