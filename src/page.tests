import ./samples { mutant }
import ./source { Location, Position }

test "a change is shown among its neighbors" {
  code = Source("\n".repeat(6) + "hidden\n\na + b\n\tafter\nhidden\n")
  expect render(mutant(9, "Math"), code, 1) == """
    a.js:9:3 Math

     8
     9 - a + b
       + a - b
    10       after

    """
}

test "the context stops at the ends of the file" {
  code = Source(each("a + b", "a + b\n"))
  expect render(mutant(1, "Math"), code, each(0, 1, 1 << 56))
    == "a.js:1:3 Math\n\n1 - a + b\n  + a - b\n"
}

test "a change can remove and add several lines" {
  location = Location {
    start: Position { line: 1, column: 5 },
    end: Position { line: 3, column: 2 },
  }

  code = Source("x = [\n  1\n];")
  expect render(Mutant { ..mutant(1, "Block", "[\n]"), location }, code, 3) == """
      a.js:1:5 Block

      1 - x = [
      2 -   1
      3 - ];
        + x = [
        + ];

      """
}

test "no text from a report reaches the terminal as a control character" (text: Text) {
  hostile = "\u{1b}[2J\u{202e}{text}"
  page = render(mutant(1, hostile, hostile), Source("a + {hostile}"), 5)
  expect page.chars.all(char => char == '\n' or not char.is_unsafe_to_print())
}
