#!/usr/bin/env python3
# Purges 2,000 lapsed cases from a real folder. One is in a call, and one has a copy left by a save
# that was killed. A first purge is killed partway, and then two run at once.
import concurrent.futures
import pathlib
import shutil
import subprocess

from helpers import Cases, day, today

cases = Cases()
purge = ["--purge", str(today)]
count = 2000


def removed(output):
    return [int(line.removeprefix("Removed case ")) for line in output.splitlines()]


def files_with(words):
    return [path.name for path in pathlib.Path("cases").iterdir() if words in path.read_text()]


assert cases.run(typed=f"{today}\n30.00\nBook Barn\n2\n").returncode == 1
assert cases.run(typed=f"{day(-200)}\n49.90\nLamp Shop\n1\n").returncode == 1
for number in range(3, count + 1):
    shutil.copy("cases/2.case", f"cases/{number}.case")

shutil.copy("cases/2.case", "cases/.7.case.0123456789abcdef.saving~")
waiting = cases.run("--list").stdout
assert waiting.endswith("Book Barn\n")

with subprocess.Popen(
    cases.command + ["--resume", str(count)], text=True,
    stdin=subprocess.PIPE, stdout=subprocess.DEVNULL, stderr=subprocess.PIPE,
) as desk:
    assert "Is all of this still true? [y/n]\n" in desk.stderr

    with subprocess.Popen(cases.command + purge, text=True, stdout=subprocess.PIPE) as killed:
        first_line = killed.stdout.readline()
        killed.kill()
        reported = removed(first_line + killed.stdout.read())

    assert reported == list(range(2, 2 + len(reported))) and reported
    left = sorted(int(name.removesuffix(".case")) for name in files_with("Lamp Shop"))
    assert left[0] > reported[-1]

    with concurrent.futures.ThreadPoolExecutor(2) as pool:
        both = list(pool.map(lambda _: cases.run(*purge), range(2)))

    assert removed(both[0].stdout + both[1].stdout) == left[:-1]
    for result in both:
        assert result.returncode == 4
        assert result.stderr == f"intake: case {count} is in another call right now\n"

    desk.communicate(timeout=60)

last = cases.run(*purge)
assert (last.returncode, removed(last.stdout)) == (0, [count])
assert files_with("Lamp Shop") == [] and cases.run("--list").stdout == waiting
assert f"\nCase: {count + 1}\n" in cases.run(typed=f"{today}\n5.00\nRug Shop\n1\n").stdout
