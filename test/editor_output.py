#!/usr/bin/env python3
# Standard output is the report and nothing else, whatever the editor prints and however it ends,
# with or without a terminal. What the editor prints is shown to the interviewer.
import fcntl
import itertools
import os
import select
import subprocess
import termios

from helpers import program, sample_codes, today

environment = {name: os.environ[name] for name in ["PATH", "TZ"] if name in os.environ}
environment["TMPDIR"] = os.getcwd()


# Returns the report, and all that the interviewer saw.
def call(last_answers, settings, has_terminal):
    screen, terminal = os.openpty()
    answers = [str(today), "49.90", "Lamp Shop", "1", "n", "y"] + last_answers
    done = subprocess.run(
        [program, sample_codes], env=environment | settings, start_new_session=True,
        preexec_fn=lambda: has_terminal and fcntl.ioctl(terminal, termios.TIOCSCTTY, 0),
        input="\n".join(answers), capture_output=True, text=True, check=True, timeout=60,
    )

    is_drawn = has_terminal and select.select([screen], [], [], 5)[0]
    return done.stdout, done.stderr + (os.read(screen, 4096).decode() if is_drawn else "")


# Each editor, and the statement that it leaves.
editors = [
    ("echo Noise", "Old"),
    ("echo Noise; echo New >", "New"),
    ("echo Noise; : >", "Old"),
    ("echo Noise; false", "Old"),
    ("sh -c 'echo Noise; echo New > $0; exit 1'", "Old"),
]

for (editor, statement), variable, has_terminal in itertools.product(
    editors, ["VISUAL", "EDITOR"], [False, True]
):
    report, seen = call(["Old", "3", "1"], {variable: editor}, has_terminal)
    case = f"{variable}={editor!r}, has_terminal={has_terminal}"
    assert report == call([statement, "1"], {}, False)[0], f"with {case}, it printed {report!r}"
    assert "Noise" in seen, f"with {case}, the editor wasn't seen"

# A variable that's set to nothing names no editor.
assert "Noise" in call(["Old", "3", "1"], {"VISUAL": "", "EDITOR": "echo Noise"}, False)[1]
assert "No editor is set" in call(["Old", "3", "n", "1"], {"VISUAL": "", "EDITOR": ""}, False)[1]
