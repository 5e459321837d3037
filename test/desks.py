#!/usr/bin/env python3
# Real desks share one folder: twenty calls at once, and a call that's killed while it has a case.
import concurrent.futures
import os
import signal
import subprocess

from helpers import Cases, case_number, day

cases = Cases("desk/cases")


def lamp_call(_):
    call = cases.run(typed=f"{day(-5)}\n49.90\nLamp Shop\n1\ny\n{day(-1)}\nIt never came.\n1\n")
    assert call.returncode == 0, call.stderr
    return case_number(call.stdout)


with concurrent.futures.ThreadPoolExecutor(20) as pool:
    assert sorted(pool.map(lamp_call, range(20))) == list(range(1, 21))

waiting = "".join(
    f"{number} waits until {day(15)}, file by {day(115)}: 49.90 Lamp Shop\n"
    for number in range(1, 21)
)
assert cases.run("--list").stdout == waiting
before = cases.run("--resume", "1")
assert before.returncode == 1

# The first is killed at its first question. The second is killed after a correction and the yes,
# while its editor lives on, which mustn't keep the case locked.
for typed, last_line in [
    ("", "Is all of this still true? [y/n]\n"),
    ("n\n3\n5.00\ny\n3\n", "editing\n"),
]:
    desk = subprocess.Popen(
        cases.command + ["--resume", "1"], text=True, start_new_session=True,
        env={**os.environ, "VISUAL": "echo editing; sleep 20; true", "TMPDIR": os.getcwd()},
        stdin=subprocess.PIPE, stdout=subprocess.DEVNULL, stderr=subprocess.PIPE,
    )

    try:
        desk.stdin.write(typed)
        desk.stdin.flush()
        assert last_line in desk.stderr

        second = cases.run("--resume", "1")
        assert (second.returncode, second.stdout) == (2, "")
        assert second.stderr == "intake: case 1 is in another call right now\n"
        assert cases.run("--resume", "2", typed="y\n1\n").returncode == 0
        assert cases.run("--list").stdout == waiting

        desk.kill()
        desk.wait(60)
        after = cases.run("--resume", "1")
        assert (after.stdout, after.stderr) == (before.stdout, before.stderr)
    finally:
        try:
            os.killpg(desk.pid, signal.SIGKILL)
        except ProcessLookupError:
            pass
