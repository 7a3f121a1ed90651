#!/usr/bin/env python3
# Runs the built program, $PROGRAM, on large books, and checks it against answers found another way.
import bisect
import collections
import csv
import datetime
import fractions
import math
import os
import random
import re
import subprocess


def date(day):
    return datetime.date(2000, 1, 1) + datetime.timedelta(day)


def dirhams(centimes):
    return "%s%d.%02d" % ("-" if centimes < 0 else "", *divmod(abs(centimes), 100))


def run(records, batches, options=(), exit_code=0):
    """A record is (day, centimes), and a batch is (centimes, first day, last day, items)."""
    with open("records.csv", "w") as out:
        print("id,date,amount", file=out)
        for at, (day, amount) in enumerate(records):
            print(f"R{at},{date(day)},{dirhams(amount)}", file=out)
    with open("batches.csv", "w") as out:
        print("id,total,from,to,items", file=out)
        for at, (total, first, last, items) in enumerate(batches):
            print(f"B{at},{dirhams(total)},{date(first)},{date(last)},{items}", file=out)
    command = [os.environ["PROGRAM"], "records.csv", "batches.csv", *options]
    ended = subprocess.run(command, capture_output=True, text=True, timeout=60)
    assert ended.returncode == exit_code, (ended.returncode, ended.stderr)
    return ended.stdout


def links(output):
    """Each row's batch and record, by their numbers, and its basis."""
    rows = csv.DictReader(output.split())
    return [(int(row["batch"][1:]), int(row["record"][1:]), row["basis"]) for row in rows]


def explanations(report):
    return int(re.search(r"([\d,]+) explanations?", report)[1].replace(",", ""))


def sums_of(amounts):
    """Counts the subsets by their size and sum."""
    ways = collections.Counter({(0, 0): 1})
    for amount in amounts:
        ways.update({(size + 1, total + amount): n for (size, total), n in ways.items()})
    return ways


def remarks(report):
    """The verdict and the remark on each record of a report on one batch."""
    rows = re.findall(r"(must|may|cannot) belong +R(\d+) +\S+ +\S+ *(.*)", report)
    return {int(at): (verdict, remark) for verdict, at, remark in rows}


def expected_remark(times, count):
    if times == 0:
        return "cannot", ""
    if times == count:
        return "must", "received"
    if count < 10**6:
        return "may", f"in {times:,} of {count:,}"
    tenths = fractions.Fraction(1000 * times, count)
    if not 1 <= tenths <= 999:
        return "may", "in under 0.1%" if tenths < 1 else "in over 99.9%"
    return "may", "in about %d.%d%%" % divmod(int(tenths + fractions.Fraction(1, 2)), 10)


def count_by_halves(amounts, total, items):
    left, right = sums_of(amounts[::2]), sums_of(amounts[1::2])
    if items != "":
        return sum(n * right[items - size, total - part] for (size, part), n in left.items())
    any_size = collections.Counter()
    for (_, part), n in right.items():
        any_size[part] += n
    return sum(n * any_size[total - part] for (_, part), n in left.items())


def check_every_record(amounts, total, items):
    """A record is in all the explanations but those that are left when it's taken away."""
    count, times = count_by_halves(amounts, total, items), {}
    for amount in set(amounts):
        others = list(amounts)
        others.remove(amount)
        times[amount] = count - count_by_halves(others, total, items)
    report = run([(0, amount) for amount in amounts], [(total, 0, 0, items)])
    assert explanations(report) == count, report
    expected = {at: expected_remark(times[amount], count) for at, amount in enumerate(amounts)}
    assert remarks(report) == expected, report
    return count, {verdict for verdict, _ in expected.values()}


def test_100_000_records_only_go_to_their_true_batches():
    records, truth, batches = [], [], []
    for day in range(5000):
        amounts = [random.randint(-20_000, 600_000) for _ in range(20)]
        split = random.randint(1, 19)
        for part in amounts[:split], amounts[split:]:
            records += [(day, amount) for amount in part]
            truth += [len(batches)] * len(part)
            batches.append((sum(part), day, day, random.choice(["", len(part)])))
    sizes = collections.Counter(truth)
    sections = run(records, batches).split("\n\n")[:-1]
    assert len(sections) == len(batches)
    resolved, placed = 0, []
    for batch, section in enumerate(sections):
        received = [int(at) for at in re.findall(r" R(\d+) .* received", section)]
        assert all(truth[at] == batch for at in received), section
        placed += [(batch, at, "deduced") for at in received]
        if section.startswith(f"Batch B{batch}: resolved"):
            assert len(received) == sizes[batch], section
            resolved += 1
        else:
            assert section.startswith(f"Batch B{batch}: ambiguous"), section
    assert resolved > len(batches) // 2
    assert links(run(records, batches, ["--links"])) == placed


def test_a_chain_of_2000_rounds():
    records = [(day, 500) for day in range(2000)]
    batches = [(500, day - 1, day, 1) for day in range(2000)]
    assert "2,000 batches after 2,000 rounds\n  2,000 resolved" in run(records, batches)


def test_a_count_of_many_digits():
    amounts = [random.randint(-5, 20) for _ in range(120)]
    total, ways = sum(amounts[:50]), sums_of(amounts)
    records = [(0, amount) for amount in amounts]
    assert explanations(run(records, [(total, 0, 0, 50)])) == ways[50, total]
    any_size = sum(ways[size, total] for size in range(121))
    assert explanations(run(records, [(total, 0, 0, "")])) == any_size


def test_each_record_s_share_of_a_count_of_many_digits():
    amounts = [2 * random.randint(-2, 6) for _ in range(110)] + [150, -120, 7, 5000]
    for items in "", 51:
        count, verdicts = check_every_record(amounts, sum(amounts[:50]) + 7, items)
        assert count > 2**64 and verdicts == {"must", "may", "cannot"}


def test_each_record_s_exact_uses():
    for unit in 0, 10**12:  # Only the first fits a table of sums.
        amounts = [2 * random.randint(-3, 9) + unit * random.randint(0, 1) for _ in range(24)] + [7]
        for items in "", 12:
            count, verdicts = check_every_record(amounts, sum(amounts[-12:]), items)
            assert 1000 < count < 10**6 and verdicts >= {"must", "may"}, count


def test_one_explanation_among_2_to_the_42_subsets():
    amounts = [random.randint(-10**14, 10**15) for _ in range(42)]
    report = run([(0, amount) for amount in amounts], [(sum(amounts[:20]), 0, 0, "")])
    assert explanations(report) == 1
    assert re.findall(r"must belong +R(\d+)", report) == [str(at) for at in range(20)]


def remarks_with_fees(transfers, fees, total, items):
    """Pairs up the sets of transfers that fall short by some fees. `fees` maps an amount to its
    number of records. Returns the count, and the remark on each transfer and then each fee."""
    unit = 0 if items == "" else 1

    def fee_ways(fees):
        ways = {(0, 0): 1}
        for fee, copies in fees.items():
            before, ways = ways, collections.Counter()
            for picks in range(copies + 1):
                choices = math.comb(copies, picks)
                for (size, part), n in before.items():
                    ways[size + unit * picks, part + fee * picks] += n * choices
        return ways

    def listed(positions):
        sets = [(0, 0)]
        for at in positions:
            sets += [(part + transfers[at], mask | 1 << at) for part, mask in sets]
        return sets

    ways, factor = fee_ways(fees), math.gcd(*fees)
    least, most = min(part for _, part in ways), max(part for _, part in ways)
    rights = collections.defaultdict(list)
    for part, mask in sorted(listed(range(1, len(transfers), 2))):
        rights[part % factor].append((part, mask))
    shortfalls, times = collections.Counter(), [0] * len(transfers)
    for part, mask in listed(range(0, len(transfers), 2)):
        rest = total - part
        right = rights[rest % factor]
        start, end = bisect.bisect(right, (rest - most,)), bisect.bisect(right, (rest - least + 1,))
        for other_part, other_mask in right[start:end]:
            members = [at for at in range(len(transfers)) if (mask | other_mask) >> at & 1]
            shortfall = unit * ((items or 0) - len(members)), rest - other_part
            shortfalls[shortfall] += 1
            for at in members:
                times[at] += ways[shortfall]
    count = sum(n * ways[shortfall] for shortfall, n in shortfalls.items())
    for fee, copies in fees.items():
        without = fee_ways({**fees, fee: copies - 1})
        times += [count - sum(n * without[short] for short, n in shortfalls.items())] * copies
    return count, [expected_remark(each, count) for each in times]


def check_with_fees(transfers, fees, total, items, options=()):
    amounts = transfers + list(collections.Counter(fees).elements())
    report = run([(0, amount) for amount in amounts], [(total, 0, 0, items)], options)
    count, expected = remarks_with_fees(transfers, fees, total, items)
    assert explanations(report) == count, report
    assert remarks(report) == dict(enumerate(expected)), report
    return count


def test_equal_fees_among_a_few_transfers():
    transfers = [pow(48_271, at, 99_999_989) for at in range(1, 37)]
    count = check_with_fees(transfers[:30], {11_00: 400}, 7_000_000_00, "")
    assert count == int(
        "7226224703875696274316186633521130517426503928133562576601799"
        "449377301433679448544995629580063805614041747457244562811990"
    )
    count = check_with_fees(transfers, {11_00: 200}, 7_000_000_00, "")
    assert count == 168822826944170042571536979872540472969990590940600166459605470


def test_drawn_runs_of_equal_amounts_are_within_reach():
    """A run may be lighter than the transfers or among them, and may be of reversals."""
    for _ in range(int(os.environ.get("DRAWS", 12))):
        transfers = [random.randint(-10**7, 10**8) for _ in range(random.randint(26, 30))]
        has_items = random.random() < 0.4
        fees = random.choice([
            {random.choice([11_00, -11_00, 3_33, 8_500_00, 400_000_00]): random.randint(150, 400)},
            {fee: random.randint(30, 60) for fee in random.sample([11_00, 3_33, -5_50, 22_00], 2)},
            {11_00: 200, -11_00: 10} if has_items
            else {11_00: 200, 5_50: 150, 25_00: 60, -11_00: 9},
        ])
        amounts = transfers + list(collections.Counter(fees).elements())
        chosen = random.sample(amounts, len(amounts) // 2)
        items = len(chosen) if has_items else ""
        check_with_fees(transfers, fees, sum(chosen), items, ["--time-limit", "10s"])


def report_on(amounts, total, items, options=()):
    return run([(0, amount) for amount in amounts], [(total, 0, 0, items)], options)


def test_a_large_payment_and_its_reversal():
    for size, count in (300, 310_382_830), (200, 1_939_338):
        small = [at**3 * 7919 % 399_989 for at in range(1, size + 1)]
        report = report_on(small + [6_000_000_00, -6_000_000_00], 4_000_00, "")
        assert explanations(report) == count
        shares = remarks(report)
        assert shares.pop(size) == shares.pop(size + 1) == ("may", "in about 50.0%")
        assert size != 300 or shares == remarks(report_on(small, 4_000_00, ""))


def test_drawn_large_amounts_leave_an_easy_batch_within_reach():
    """They may be reversed in full, less a fee or not at all, and the total may include some."""
    limit = ["--time-limit", "2s"]
    for _ in range(int(os.environ.get("DRAWS", 30))):
        sign = random.choice([1, 1, -1])
        small = [sign * random.randint(1, 500_00) for _ in range(random.randint(100, 300))]
        large = []
        for _ in range(random.randint(1, 3)):
            payment = random.choice([6_000_000_00, random.randint(10**10, 10**11)])
            large += [payment] + random.choice([[-payment], [-payment], [11_00 - payment], []])
        chosen = sorted(small, key=abs)[:20:4] + [each for each in large if random.random() < 0.3]
        total, items = sum(chosen), random.choice(["", len(chosen)])
        count = 0
        for (size, part), n in sums_of(large).items():
            if abs(total - part) <= abs(sum(small)) and (items == "" or size <= items):
                rest = report_on(small, total - part, "" if items == "" else items - size, limit)
                count += n * explanations(rest)
        assert explanations(report_on(small + large, total, items, limit)) == count > 0


def test_a_batch_that_is_out_of_reach_is_reported():
    amounts = [random.randint(1, 10**12) for _ in range(100_000)]
    records = [(0, amount) for amount in amounts]
    batches = [(sum(amounts[:40_000]), 0, 0, items) for items in ("", 40_000)]
    assert "2 not counted" in run(records, batches, ["--memory", "64M"], exit_code=1)


def write_answers(name, rows):
    """A row is (batch, record, whether it belongs), by their numbers."""
    with open(name, "w") as out:
        print("batch,record,belongs", file=out)
        for batch, record, belongs in rows:
            print(f"B{batch},R{record},{'yes' if belongs else 'no'}", file=out)
    return ["--answers", name]


def test_sheets_answered_from_the_truth_resolve_every_batch():
    records, truth, batches = [], [], []
    for day in range(2000):
        for _ in range(2):
            part = [10_000 * random.randint(1, 5) for _ in range(random.randint(1, 4))]
            records += [(day, amount) for amount in part]
            truth += [len(batches)] * len(part)
            batches.append((sum(part), day, day, random.choice(["", len(part)])))
    options = []
    while rows := list(csv.DictReader(run(records, batches, options + ["--questions"]).split())):
        pairs = [(int(row["batch"][1:]), int(row["record"][1:])) for row in rows]
        answers = [(batch, record, truth[record] == batch) for batch, record in pairs]
        options += write_answers(f"sheet{len(options)}.csv", answers)
    report = run(records, batches, options)
    assert "4,000 resolved" in report and len(options) > 4
    for batch, section in enumerate(report.split("\n\n")[:-1]):
        assert all(truth[int(at)] == batch for at in re.findall(r"must belong +R(\d+)", section))


def test_100_000_answers_bring_a_batch_within_reach():
    amounts = [random.randint(1, 10**12) for _ in range(99_900)] + [500] * 100
    records = [(0, amount) for amount in amounts]
    batches = [(sum(amounts[:40_000]) + 500 * 50, 0, 0, 40_050)]
    options = write_answers("answers.csv", [(0, at, at < 40_000) for at in range(99_900)])
    options += ["--memory", "64M"]
    report = run(records, batches, options)
    assert explanations(report) == math.comb(100, 50)
    assert report.endswith("40,000 of 100,000 records placed, 40,000 confirmed\n")
    half = math.comb(99, 49)
    sheet = run(records, batches, options + ["--questions"])
    assert sheet.split()[1:] == [f"B0,R99900,2000-01-01,5.00,{half},{half},"]
    confirmed = [(0, at, "confirmed") for at in range(40_000)]
    assert links(run(records, batches, options + ["--links"])) == confirmed


for name, test in list(globals().items()):
    if name.startswith("test_"):
        random.seed(1)
        test()
