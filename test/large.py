#!/usr/bin/env python3
# Runs a call far larger than any real one: 1,000 codes for one complaint, of which only the last
# qualifies, after 1,000 questions, and with a statement of 100 KB.
import json
import shutil
import subprocess

from helpers import Cases, day, program, today

count = 1000
with open("codes.json", "w") as file:
    json.dump({
        "complaints": {"any": "Anything"},
        "questions": {
            f"q{n}": {"ask": f"Is it {n}?", "fact": f"Is {n}", "answer": "yes_no"}
            for n in range(count)
        },
        "codes": [
            {
                "code": f"K{n}",
                "title": "Large",
                "complaints": ["any"],
                "window_days": 36500,
                "conditions": [{"question": f"q{n}", "must": "be_yes"}],
            }
            for n in range(count)
        ],
    }, file)

statement = "x" * 100_000
answers = [str(today), "5", "Shop", "1"] + ["n"] * (count - 1) + ["y", statement, "1"]
report = subprocess.run(
    [program, "codes.json"],
    input="\n".join(answers), capture_output=True, text=True, check=True, timeout=60,
).stdout.splitlines()

deadline = day(36500)
assert report[:2] == [f"Code: K{count - 1} (Large)", f"Filing deadline: {deadline}"], report[:2]
assert sum(line.startswith("  Is ") for line in report) == count
assert report[-1] == "  " + statement

# The same call is cut short at its last menu, listed among 200 like it, and resumed.
cases = Cases(codes="codes.json")
assert cases.run(typed="\n".join(answers[:-1])).returncode == 1
for number in range(2, 201):
    shutil.copy("cases/1.case", f"cases/{number}.case")

assert cases.run("--list").stdout.splitlines() == [
    f"{number} ready, file by {deadline}: 5.00 Shop" for number in range(1, 201)
]
resumed = cases.run("--resume", "200", typed="y\n1\n").stdout.splitlines()
assert resumed == report[:3] + ["Case: 200"] + report[3:]
