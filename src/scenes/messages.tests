// How each kind of message on standard error escapes and cuts the text that's in it.
import exec { Script }
import server/scenarios { run_command, write_file }
import ../main { with_tool }
import ../samples { report_on }
import ./fixtures { is_admin, is_cached, returning_true }
import ./steps { changed, start_at_menu }

with scenarios

test "a long file name in a warning isn't cut or quoted" {
  with_tool(() => {
    name = "my \"file\" ".repeat(200)
    write_file("report", report_on([returning_true(name, is_cached, [2])]))
    _ = run_command("report verdicts", input: "k\n")
    write_file("report", report_on([returning_true(name, is_admin, [2])]))
    expect run_command("report verdicts --status").stderr == changed(name)
  })
}

test "a long unknown answer isn't cut or quoted" {
  with_tool(() => {
    line = "not \"sure\"".repeat(200)
    expect run_command("report verdicts", input: line).stderr
      == "survivors: unknown answer: {line}\n"
  })
}

test "a path in the editor's failure is quoted and escaped" {
  with_tool(() => {
    Exec.register("sh", Script {})
    outcome = run_command("EDITOR=editor TMPDIR=/no\u{1b}where report verdicts", input: "n\n")
    expect outcome.stderr
      == `survivors: couldn't edit the note: "/no\x1bwhere": no such file or folder` + "\n"
  })
}

test "the pager's failure is a line of its own" {
  with_tool(() => {
    expect start_at_menu(pager_exit_code: 3)
      .terminal_output()
      .lines()
      .has("survivors: the pager exited with 3")
  })
}
