# What the Python scripts share. This file has no #! line, so it isn't run as a test.
import datetime
import os
import subprocess

program = os.environ["PROGRAM"]
sample_codes = os.path.join(os.path.dirname(__file__), "..", "codes.json")
today = datetime.date.today()


def day(offset):
    return today + datetime.timedelta(offset)


def case_number(report):
    return int(report.split("\nCase: ")[1].split()[0])


# Runs the program on one folder of cases.
class Cases:
    def __init__(self, folder="cases", codes=sample_codes):
        self.command = [program, codes, "--cases", folder]

    def run(self, *options, typed="", settings=None):
        return subprocess.run(
            self.command + list(options), input=typed, env=os.environ | (settings or {}),
            capture_output=True, text=True, timeout=60,
        )
