import ./samples { mutant }
import ./source { Location, Position }

test "a change is shown among its neighbors" {
  code = Source("\n".repeat(6) + "hidden\n\na + b\n\tafter\nhidden\n")
  expect render(mutant(9, "Math"), code, 1) == """
    a.js:9:3 Math

     8
     9 - a + b
       + a - b
    10       after

    """
}

test "the context stops at the ends of the file" {
  code = Source(each("a + b", "a + b\n"))
  expect render(mutant(1, "Math"), code, each(0, 1, 1 << 56))
    == "a.js:1:3 Math\n\n1 - a + b\n  + a - b\n"
}

test "a change can remove and add several lines" {
  location = Location {
    start: Position { line: 1, column: 5 },
    end: Position { line: 3, column: 2 },
  }

  code = Source("x = [\n  1\n];")
  expect render(Mutant { ..mutant(1, "Block", "[\n]"), location }, code, 3) == """
      a.js:1:5 Block

      1 - x = [
      2 -   1
      3 - ];
        + x = [
        + ];

      """
}

test "no text from a report reaches the terminal as a control character" (text: Text) {
  hostile = "\u{1b}[2J\u{202e}{text}"
  page = render(mutant(1, hostile, hostile), Source("a + {hostile}"), 5)
  expect page.chars.all(char => char == '\n' or not char.is_unsafe_to_print())
}

// A mutant that runs from one line and column to another.
fn replacing(start: (Int, Int), end: (Int, Int), replacement: Str) -> Mutant {
  location = Location {
    start: Position { line: start.0, column: start.1 },
    end: Position { line: end.0, column: end.1 },
  }

  Mutant { ..mutant(1, "Logic", replacement), location }
}

test "marks show where the replacement ends" {
  code = Source("const ok = a && b && c;\n")
  expect render(replacing((1, 12), (1, 18), "a || b"), code, 8) == """
    a.js:1:12 Logic

    1 - const ok = a && b && c;
      + const ok = a || b && c;
                   ^^^^^^

    """

  expect render(replacing((1, 12), (1, 23), "a && b || c"), code, 8) == """
    a.js:1:12 Logic

    1 - const ok = a && b && c;
      + const ok = a && b || c;
                   ^^^^^^^^^^^

    """
}

test "marks allow for tabs and accents, and skip a row that has none of the replacement" {
  code = Source("//\n".repeat(8) + "\tgo(\"é\", x && y);\nif (p &&\n\tq) stop();\nreturn !done;\n")
  expect render(replacing((9, 10), (9, 16), "x || y"), code, 1) == """
    a.js:9:10 Logic

     8   //
     9 -     go("é", x && y);
       +     go("é", x || y);
                     ^^^^^^
    10   if (p &&

    """

  expect render(replacing((10, 5), (11, 3), "p ||\n\n\tq"), code, 1) == """
    a.js:10:5 Logic

     9       go("é", x && y);
    10 - if (p &&
    11 -     q) stop();
       + if (p ||
             ^^^^
       +
       +     q) stop();
         ^^^^^
    12   return !done;

    """

  expect render(replacing((12, 8), (12, 9), ""), code, 1) == """
    a.js:12:8 Logic

    11       q) stop();
    12 - return !done;
       + return done;

    """
}
