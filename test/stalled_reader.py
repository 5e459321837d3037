#!/usr/bin/env python3
# A signal ends a call whose report goes to a pipe that's full, and that nobody reads. The report
# has to be shown before the program ends. That's a matter of timing, so many calls run at once.
import concurrent.futures
import contextlib
import datetime
import os
import signal
import subprocess

codes = os.path.join(os.path.dirname(__file__), "..", "codes.json")


def full_pipe():
    _, pipe = os.pipe()
    os.set_blocking(pipe, False)
    with contextlib.suppress(BlockingIOError):
        while True:
            os.write(pipe, b"x" * 4096)

    os.set_blocking(pipe, True)
    return pipe


def call(_):
    desk = subprocess.Popen(
        [os.environ["PROGRAM"], codes], text=True,
        stdin=subprocess.PIPE, stdout=full_pipe(), stderr=subprocess.PIPE,
    )

    print(datetime.date.today(), "49.90", "Lamp Shop", "6", "Odd.", sep="\n", file=desk.stdin)
    desk.stdin.flush()
    assert "What next?\n" in desk.stderr
    desk.terminate()
    seen = desk.stderr.read()
    assert desk.wait(60) == -signal.SIGTERM
    assert "\nReferral: the interview was cut short\n" in seen, seen
    assert seen.endswith("\nStatement:\n  Odd.\n"), seen


with concurrent.futures.ThreadPoolExecutor(30) as pool:
    list(pool.map(call, range(30)))
