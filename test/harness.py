# What the scripts share: running the built program, $PROGRAM, and reading its report.
import datetime
import os
import random
import re
import subprocess


def date(day):
    return datetime.date(2000, 1, 1) + datetime.timedelta(day)


def dirhams(centimes):
    return "%s%d.%02d" % ("-" if centimes < 0 else "", *divmod(abs(centimes), 100))


def run(records, batches, options=(), exit_code=0):
    """A record is (day, centimes), and a batch is (centimes, first day, last day, items)."""
    with open("records.csv", "w") as out:
        print("id,date,amount", file=out)
        for at, (day, amount) in enumerate(records):
            print(f"R{at},{date(day)},{dirhams(amount)}", file=out)
    with open("batches.csv", "w") as out:
        print("id,total,from,to,items", file=out)
        for at, (total, first, last, items) in enumerate(batches):
            print(f"B{at},{dirhams(total)},{date(first)},{date(last)},{items}", file=out)
    command = [os.environ["PROGRAM"], "records.csv", "batches.csv", *options]
    ended = subprocess.run(command, capture_output=True, text=True, timeout=60)
    assert ended.returncode == exit_code, (ended.returncode, ended.stderr)
    return ended.stdout


def report_on(amounts, total, items, options=()):
    """The report on one batch that has all these amounts as its candidates."""
    return run([(0, amount) for amount in amounts], [(total, 0, 0, items)], options)


def explanations(report):
    return int(re.search(r"([\d,]+) explanations?", report)[1].replace(",", ""))


def remarks(report):
    """The verdict and the remark on each record of a report on one batch."""
    rows = re.findall(r"(must|may|cannot) belong +R(\d+) +\S+ +\S+ *(.*)", report)
    return {int(at): (verdict, remark) for verdict, at, remark in rows}


def run_tests(script):
    """Runs each test_ function among a script's globals, from the same seed."""
    for name, test in list(script.items()):
        if name.startswith("test_"):
            random.seed(1)
            test()
