#!/usr/bin/env python3
# At a real terminal, Ctrl-C in the editor ends only the editor, and the call goes on.
import fcntl
import os
import select
import signal
import subprocess
import termios

from helpers import Cases, day, today

signal.signal(signal.SIGINT, signal.SIG_DFL)  # Whatever runs this script may be ignoring it.
screen, terminal = os.openpty()
termios.tcsetwinsize(terminal, (24, 80))

# The editor says when it has started, so that Ctrl-C can't come too soon.
editor = "python3 -c 'import time; print(\"Editing\", flush=True); time.sleep(20)'; true"
desk = subprocess.Popen(
    Cases().command, env=os.environ | {"TERM": "xterm", "VISUAL": editor, "TMPDIR": "."},
    start_new_session=True, preexec_fn=lambda: fcntl.ioctl(terminal, termios.TIOCSCTTY, 0),
    stdin=terminal, stdout=subprocess.PIPE, stderr=terminal, text=True,
)


# Waits for the screen to show the words, and then types the keys. Returns what was shown.
def reply(words, keys):
    shown = b""
    while words.encode() not in shown:
        assert select.select([screen], [], [], 15)[0], f"{words!r} didn't come after {shown!r}"
        shown += os.read(screen, 4096)

    os.write(screen, keys.encode())
    return shown.decode(errors="replace")


try:
    reply("Transaction date", f"{today}\r")
    reply("Amount", "12.00\r")
    reply("Merchant", "Oak Cafe\r")
    reply("Something else", "twice\r")
    reply("It was also paid another way", "\r")
    reply("same purchase", "y\r")
    reply("statement", "Billed two times.\r")
    reply("Refer for another reason", "Polish\r")
    reply("Editing", "\x03")
    assert "What next?" in reply("Finish with code P1", "\r")
    report = desk.communicate(timeout=60)[0]
finally:
    desk.kill()

assert desk.returncode == 0
assert report.startswith(f"Code: P1 (Duplicate charge)\nFiling deadline: {day(90)}\n"), report
assert "\nCase: 1\n" in report and report.endswith("\nStatement:\n  Billed two times.\n"), report
