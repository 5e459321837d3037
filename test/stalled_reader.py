#!/usr/bin/env python3
# A signal ends a call whose report goes to a pipe that's full, and that nobody reads. The report
# has to be shown before the program ends. That's a matter of timing, so many calls run at once.
import concurrent.futures
import contextlib
import os
import signal
import subprocess
import time

from helpers import program, sample_codes, today


def full_pipe():
    _, pipe = os.pipe()
    os.set_blocking(pipe, False)
    with contextlib.suppress(BlockingIOError):
        while True:
            os.write(pipe, b"x" * 4096)

    os.set_blocking(pipe, True)
    return pipe


def call(_):
    desk = subprocess.Popen(
        [program, sample_codes], text=True,
        stdin=subprocess.PIPE, stdout=full_pipe(), stderr=subprocess.PIPE,
    )

    print(today, "49.90", "Lamp Shop", "6", "Odd.", sep="\n", file=desk.stdin)
    desk.stdin.flush()
    assert "What next?\n" in desk.stderr
    desk.terminate()
    seen = desk.stderr.read()
    assert desk.wait(60) == -signal.SIGTERM
    assert "\nReferral: the interview was cut short\n" in seen, seen
    assert seen.endswith("\nStatement:\n  Odd.\n"), seen


with concurrent.futures.ThreadPoolExecutor(30) as pool:
    list(pool.map(call, range(30)))


# However often Ctrl-C is pressed, the report is still shown. If standard error is stuck as well,
# the program ends even so.
def interrupted_call(is_all_stuck):
    screen, screen_input = os.pipe()
    desk = subprocess.Popen(
        [program, sample_codes], text=True,
        stdin=subprocess.PIPE, stdout=full_pipe(), stderr=screen_input,
    )

    os.close(screen_input)
    statement = "x" * 200_000  # This is more than a pipe holds.
    print(today, "49.90", "Lamp Shop", "6", statement, sep="\n", file=desk.stdin)
    desk.stdin.flush()
    with open(screen) as seen:
        assert "What next?\n" in seen
        for _ in range(3):
            desk.send_signal(signal.SIGINT)
            time.sleep(0.5)

        assert is_all_stuck or seen.read().endswith(f"\nStatement:\n  {statement}\n")
        assert desk.wait(60) == -signal.SIGINT


signal.signal(signal.SIGINT, signal.SIG_DFL)  # Whatever runs this script may be ignoring it.
with concurrent.futures.ThreadPoolExecutor(2) as pool:
    list(pool.map(interrupted_call, [False, True]))
