#!/usr/bin/env python3
# Each sync takes 4 s. Whatever signals come meanwhile, the call's file gets one whole report.
import concurrent.futures
import os
import pathlib
import shutil
import signal
import subprocess
import time

from helpers import day, program, sample_codes, today

slowly = "strace -DD -f -o /dev/null -e trace=fsync -e inject=fsync:delay_enter=4s".split()
if not shutil.which("strace") or subprocess.run(slowly + ["true"]).returncode != 0:
    pathlib.Path(os.environ["SKIP_FILE"]).write_text("strace can't run here")
    raise SystemExit

# Whatever runs this script may be ignoring these, and the desks would then ignore them too.
for kind in [signal.SIGINT, signal.SIGHUP]:
    signal.signal(kind, signal.SIG_DFL)

until_menu = f"{today}\n12.00\nOak Cafe\n2\n1\ny\nBilled two times.\n"

# What's typed at "What next?", and the signals that follow, half a second apart.
endings = [
    ("1\n", []),
    ("1\n", [signal.SIGINT]),
    ("1\n", [signal.SIGINT] * 2),
    ("1\n", [signal.SIGINT] * 20),
    ("", [signal.SIGHUP]),
]


def call(index):
    last_answer, signals = endings[index]
    command = [program, sample_codes]
    output = pathlib.Path(f"report{index}")
    desk = subprocess.Popen(
        slowly + command + ["--cases", f"cases{index}"], text=True,
        stdin=subprocess.PIPE, stdout=output.open("w"), stderr=subprocess.PIPE,
    )

    print(until_menu, end="", file=desk.stdin, flush=True)
    assert "What next?\n" in desk.stderr
    print(last_answer, end="", file=desk.stdin, flush=True)
    for sent in signals:
        time.sleep(0.5)
        desk.send_signal(sent)

    exit_code = desk.wait(60)
    plain = subprocess.run(command, input=until_menu + last_answer, capture_output=True, text=True)
    kept, not_kept = (
        plain.stdout.replace("\n\nFacts:", f"\nCase: {case}\n\nFacts:") for case in [1, "not kept"]
    )

    report = output.read_text()
    assert report in ([kept, not_kept] if signals else [kept]), (signals, report)
    assert exit_code == (-signals[0] if signals else 0), (signals, exit_code)
    assert report.endswith("Statement:\n  Billed two times.\n")
    assert report.startswith(
        f"Code: P1 (Duplicate charge)\nFiling deadline: {day(90)}\n"
        if last_answer else "Referral: the interview was cut short\n"
    )

    if report == kept:
        assert "Oak Cafe" in pathlib.Path(f"cases{index}/1.case").read_text()


with concurrent.futures.ThreadPoolExecutor(len(endings)) as pool:
    list(pool.map(call, range(len(endings))))

# A desk that was started with a signal ignored, as by `&` or nohup, goes on ignoring it.
desk = subprocess.Popen(
    ["sh", "-c", 'trap "" INT HUP; exec "$PROGRAM" "$0"', sample_codes], text=True,
    stdin=subprocess.PIPE, stdout=subprocess.PIPE, stderr=subprocess.PIPE,
)

print(until_menu, end="", file=desk.stdin, flush=True)
assert "What next?\n" in desk.stderr
for kind in [signal.SIGINT, signal.SIGHUP]:
    desk.send_signal(kind)

time.sleep(0.5)
assert desk.communicate("1\n", timeout=60)[0].startswith("Code: P1") and desk.returncode == 0
