#!/usr/bin/env python3
# Twelve real desks keep 400 calls and take each one's call back, while old cases are purged.
import concurrent.futures
import shutil

from helpers import Cases, case_number, day, today

cases = Cases()
old_count = 200


def call_and_call_back(_):
    call = cases.run(typed=f"{day(-5)}\n49.90\nLamp Shop\n1\n")
    assert call.returncode == 1, call.stderr
    number = case_number(call.stdout)

    back = cases.run("--resume", str(number), typed="y\nn\ny\nIt never came.\n1\n")
    assert back.returncode == 0, back.stderr.splitlines()[-1]
    assert back.stdout.startswith("Code: C1") and f"\nCase: {number}\n" in back.stdout
    return number


# These cases were closed at a desk whose day is earlier than this one's.
cafe_call = f"{day(-5)}\n12.00\nOak Cafe\n2\n1\ny\nBilled two times.\n1\n"
assert cases.run(typed=cafe_call, settings={"TZ": "WEST24"}).returncode == 0
for number in range(2, old_count + 1):
    shutil.copy("cases/1.case", f"cases/{number}.case")

with concurrent.futures.ThreadPoolExecutor(12) as pool:
    numbers = pool.map(call_and_call_back, range(400))
    purge = cases.run("--purge", str(today))
    assert len(set(numbers)) == 400

assert (purge.returncode, purge.stderr) == (0, "")
assert purge.stdout.splitlines() == [f"Removed case {n}" for n in range(1, old_count + 1)]
listed = cases.run("--list")
assert (listed.returncode, listed.stdout) == (0, "")
