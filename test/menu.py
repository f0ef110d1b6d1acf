#!/usr/bin/env python3
"""Answers the built program's menu on a real pseudo-terminal."""
import fcntl
import json
import os
import pty
import select
import struct
import termios

UP, BACKSPACE = b"\x1b[A", b"\x7f"
report = os.path.join(os.path.dirname(__file__), "../example/report.json")

child, terminal = pty.fork()
if child == 0:
    program = os.environ["PROGRAM"]
    os.execve(program, [program, report, "verdicts.json"], {**os.environ, "PAGER": "", "TERM": "xterm"})
fcntl.ioctl(terminal, termios.TIOCSWINSZ, struct.pack("4H", 24, 80, 0, 0))


def press(keys, *expected):
    """Types the keys, and waits for each text to be printed in turn."""
    os.write(terminal, keys)
    printed = b""
    for text in expected:
        while text not in printed:
            assert select.select([terminal], [], [], 30)[0], (keys, text, printed)
            printed += os.read(terminal, 4096)
        printed = printed.partition(text)[2]


def saved():
    with open("verdicts.json") as file:
        return [verdict for _, verdict in json.load(file)["verdicts"]]


MENU = b"view again"
press(b"", MENU)
for keys in b"qn", b"QN", b" ", b"k" + BACKSPACE:
    press(keys + b"\r", b"Nothing was saved.", MENU)
    assert saved() == [], keys

# The second answer comes before its question.
press(b"k\re\r", b"Saved as killable.", b"Ignored what was typed", MENU)
press(UP + UP + b"\r", b"Saved as skip.", MENU)
press(b"E\r", b"Saved as equivalent.", MENU)
press(b"q\r", b"Reviewed 3 of 6 survivors.")
assert os.waitpid(child, 0)[1] == 0
assert saved() == ["killable", "skip", "equivalent"]
