#!/usr/bin/env python3
# Whatever bytes the editor saves, the statement is exactly what they say in UTF-8. If they aren't
# UTF-8 text, it's as it was, and the interviewer is told so and shown what can be read.
import itertools
import os
import pathlib
import subprocess

from helpers import Cases, day, program, sample_codes, today


def polish(statement, saved, editor="cp saved"):
    pathlib.Path("saved").write_bytes(saved)
    answers = [str(today), "49.90", "Lamp Shop", "1", "n", "y", statement, "3", "1"]
    done = subprocess.run(
        [program, sample_codes], env=os.environ | {"VISUAL": editor, "TMPDIR": "."},
        input="\n".join(answers), capture_output=True, encoding="utf-8", check=True, timeout=60,
    )

    return done.stdout.split("\nStatement:\n")[1], done.stderr.split("What next?\n")[1]


def indented(text):
    return "".join(f"  {line}\n" for line in text.replace("\0", "\ufffd").splitlines())


# A statement may have a U+FFFD already, as in a case that was garbled before, so neither finding
# nor counting those tells whether an edit is sound.
statements = ["It never came.", "A stray \0.", "At the Caf\ufffd.", "I paid \ufffd49 at the Caf\ufffd."]
edits = ["Plain.", "At the Café.", "I paid £49\nat the Café.", "It’s the Caf\ufffd, €5.", "届かない"]
encodings = ["utf-8", "latin-1", "cp1252", "shift_jis", "utf-16", "utf-16-le", "utf-32-be"]
saves = {f"{edit}\n".encode(name, "replace") for edit in edits for name in encodings}
saves |= {"Café".encode()[:-1], b"\xff", b"Overlong \xc0\xaf", b"Surrogate \xed\xa0\x80"}

for statement, saved in itertools.product(statements, sorted(saves)):
    kept, seen = polish(statement, saved)
    readable = saved.decode("utf-8", "replace")
    if readable.encode() == saved and b"\0" not in saved:
        assert kept == indented(readable) and "unchanged" not in seen, (statement, saved, seen)
    else:
        assert kept == indented(statement), (statement, saved, kept)
        assert "didn't save UTF-8 text" in seen and "statement is unchanged" in seen, (saved, seen)
        assert all(word in seen for word in readable.split() if word.isascii() and word.isalpha())

# An editor that changes nothing brings no warning, whatever the statement has.
for statement in statements:
    kept, seen = polish(statement, b"", editor="true")
    assert kept == indented(statement) and "UTF-8" not in seen, (statement, seen)


def call_back(typed, saved):
    pathlib.Path("saved").write_bytes(saved)
    return cases.run("--resume", "1", typed=typed, settings={"VISUAL": "cp saved", "TMPDIR": "."})


# A sound edit is kept with its case, and outlasts the next call's unsound one.
cases = Cases()
polished = "I paid £49.\nIt never came.\n"
assert cases.run(typed=f"{day(-5)}\n49.90\nLamp Shop\n1\n").returncode == 1
assert call_back("y\nn\ny\nOld.\n3\n", polished.encode()).returncode == 1

last = call_back("y\n3\n1\n", "Café".encode("latin-1"))
before_yes, after_yes = last.stderr.split("Is all of this still true?")
assert indented(polished) in before_yes and "didn't save UTF-8 text" in after_yes
assert last.returncode == 0 and last.stdout.startswith("Code: C1")
assert last.stdout.endswith("\nStatement:\n" + indented(polished))
