#!/usr/bin/env python3
# Checks the built program on books with thousands of batches, rounds or answers.
import collections
import csv
import math
import random
import re

from harness import explanations, run, run_tests


def links(output):
    """Each row's batch and record, by their numbers, and its basis."""
    rows = csv.DictReader(output.split())
    return [(int(row["batch"][1:]), int(row["record"][1:]), row["basis"]) for row in rows]


def write_answers(name, rows):
    """A row is (batch, record, whether it belongs), by their numbers."""
    with open(name, "w") as out:
        print("batch,record,belongs", file=out)
        for batch, record, belongs in rows:
            print(f"B{batch},R{record},{'yes' if belongs else 'no'}", file=out)
    return ["--answers", name]


def test_100_000_records_only_go_to_their_true_batches():
    records, truth, batches = [], [], []
    for day in range(5000):
        amounts = [random.randint(-20_000, 600_000) for _ in range(20)]
        split = random.randint(1, 19)
        for part in amounts[:split], amounts[split:]:
            records += [(day, amount) for amount in part]
            truth += [len(batches)] * len(part)
            batches.append((sum(part), day, day, random.choice(["", len(part)])))
    sizes = collections.Counter(truth)
    sections = run(records, batches).split("\n\n")[:-1]
    assert len(sections) == len(batches)
    resolved, placed = 0, []
    for batch, section in enumerate(sections):
        received = [int(at) for at in re.findall(r" R(\d+) .* received", section)]
        assert all(truth[at] == batch for at in received), section
        placed += [(batch, at, "deduced") for at in received]
        if section.startswith(f"Batch B{batch}: resolved"):
            assert len(received) == sizes[batch], section
            resolved += 1
        else:
            assert section.startswith(f"Batch B{batch}: ambiguous"), section
    assert resolved > len(batches) // 2
    assert links(run(records, batches, ["--links"])) == placed


def test_a_chain_of_2000_rounds():
    records = [(day, 500) for day in range(2000)]
    batches = [(500, day - 1, day, 1) for day in range(2000)]
    assert "2,000 batches after 2,000 rounds\n  2,000 resolved" in run(records, batches)


def test_sheets_answered_from_the_truth_resolve_every_batch():
    records, truth, batches = [], [], []
    for day in range(2000):
        for _ in range(2):
            part = [10_000 * random.randint(1, 5) for _ in range(random.randint(1, 4))]
            records += [(day, amount) for amount in part]
            truth += [len(batches)] * len(part)
            batches.append((sum(part), day, day, random.choice(["", len(part)])))
    options = []
    while rows := list(csv.DictReader(run(records, batches, options + ["--questions"]).split())):
        pairs = [(int(row["batch"][1:]), int(row["record"][1:])) for row in rows]
        answers = [(batch, record, truth[record] == batch) for batch, record in pairs]
        options += write_answers(f"sheet{len(options)}.csv", answers)
    report = run(records, batches, options)
    assert "4,000 resolved" in report and len(options) > 4
    for batch, section in enumerate(report.split("\n\n")[:-1]):
        assert all(truth[int(at)] == batch for at in re.findall(r"must belong +R(\d+)", section))


def test_100_000_answers_bring_a_batch_within_reach():
    amounts = [random.randint(1, 10**12) for _ in range(99_900)] + [500] * 100
    records = [(0, amount) for amount in amounts]
    batches = [(sum(amounts[:40_000]) + 500 * 50, 0, 0, 40_050)]
    options = write_answers("answers.csv", [(0, at, at < 40_000) for at in range(99_900)])
    options += ["--memory", "64M"]
    report = run(records, batches, options)
    assert explanations(report) == math.comb(100, 50)
    assert report.endswith("40,000 of 100,000 records placed, 40,000 confirmed\n")
    half = math.comb(99, 49)
    sheet = run(records, batches, options + ["--questions"])
    assert sheet.split()[1:] == [f"B0,R99900,2000-01-01,5.00,{half},{half},"]
    confirmed = [(0, at, "confirmed") for at in range(40_000)]
    assert links(run(records, batches, options + ["--links"])) == confirmed


run_tests(globals())
