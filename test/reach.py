#!/usr/bin/env python3
# Checks which large batches the built program can count, and that it counts those rightly.
import bisect
import collections
import math
import os
import random
import re

from harness import explanations, remarks, report_on, run, run_tests
from reference import expected_remark, sums_of


def test_one_explanation_among_2_to_the_42_subsets():
    amounts = [random.randint(-10**14, 10**15) for _ in range(42)]
    report = report_on(amounts, sum(amounts[:20]), "")
    assert explanations(report) == 1
    assert re.findall(r"must belong +R(\d+)", report) == [str(at) for at in range(20)]


def remarks_with_fees(transfers, fees, total, items):
    """Pairs up the sets of transfers that fall short by some fees. `fees` maps an amount to its
    number of records. Returns the count, and the remark on each transfer and then each fee."""
    unit = 0 if items == "" else 1

    def fee_ways(fees):
        ways = {(0, 0): 1}
        for fee, copies in fees.items():
            before, ways = ways, collections.Counter()
            for picks in range(copies + 1):
                choices = math.comb(copies, picks)
                for (size, part), n in before.items():
                    ways[size + unit * picks, part + fee * picks] += n * choices
        return ways

    def listed(positions):
        sets = [(0, 0)]
        for at in positions:
            sets += [(part + transfers[at], mask | 1 << at) for part, mask in sets]
        return sets

    ways, factor = fee_ways(fees), math.gcd(*fees)
    least, most = min(part for _, part in ways), max(part for _, part in ways)
    rights = collections.defaultdict(list)
    for part, mask in sorted(listed(range(1, len(transfers), 2))):
        rights[part % factor].append((part, mask))
    shortfalls, times = collections.Counter(), [0] * len(transfers)
    for part, mask in listed(range(0, len(transfers), 2)):
        rest = total - part
        right = rights[rest % factor]
        start, end = bisect.bisect(right, (rest - most,)), bisect.bisect(right, (rest - least + 1,))
        for other_part, other_mask in right[start:end]:
            members = [at for at in range(len(transfers)) if (mask | other_mask) >> at & 1]
            shortfall = unit * ((items or 0) - len(members)), rest - other_part
            shortfalls[shortfall] += 1
            for at in members:
                times[at] += ways[shortfall]
    count = sum(n * ways[shortfall] for shortfall, n in shortfalls.items())
    for fee, copies in fees.items():
        without = fee_ways({**fees, fee: copies - 1})
        times += [count - sum(n * without[short] for short, n in shortfalls.items())] * copies
    return count, [expected_remark(each, count) for each in times]


def check_with_fees(transfers, fees, total, items, options=()):
    amounts = transfers + list(collections.Counter(fees).elements())
    report = report_on(amounts, total, items, options)
    count, expected = remarks_with_fees(transfers, fees, total, items)
    assert explanations(report) == count, report
    assert remarks(report) == dict(enumerate(expected)), report
    return count


def test_equal_fees_among_a_few_transfers():
    transfers = [pow(48_271, at, 99_999_989) for at in range(1, 37)]
    count = check_with_fees(transfers[:30], {11_00: 400}, 7_000_000_00, "")
    assert count == int(
        "7226224703875696274316186633521130517426503928133562576601799"
        "449377301433679448544995629580063805614041747457244562811990"
    )
    count = check_with_fees(transfers, {11_00: 200}, 7_000_000_00, "")
    assert count == 168822826944170042571536979872540472969990590940600166459605470


def test_drawn_runs_of_equal_amounts_are_within_reach():
    """A run may be lighter than the transfers or among them, and may be of reversals."""
    for _ in range(int(os.environ.get("DRAWS", 12))):
        transfers = [random.randint(-10**7, 10**8) for _ in range(random.randint(26, 30))]
        has_items = random.random() < 0.4
        fees = random.choice([
            {random.choice([11_00, -11_00, 3_33, 8_500_00, 400_000_00]): random.randint(150, 400)},
            {fee: random.randint(30, 60) for fee in random.sample([11_00, 3_33, -5_50, 22_00], 2)},
            {11_00: 200, -11_00: 10} if has_items
            else {11_00: 200, 5_50: 150, 25_00: 60, -11_00: 9},
        ])
        amounts = transfers + list(collections.Counter(fees).elements())
        chosen = random.sample(amounts, len(amounts) // 2)
        items = len(chosen) if has_items else ""
        check_with_fees(transfers, fees, sum(chosen), items, ["--time-limit", "10s"])


def test_a_large_payment_and_its_reversal():
    for size, count in (300, 310_382_830), (200, 1_939_338):
        small = [at**3 * 7919 % 399_989 for at in range(1, size + 1)]
        report = report_on(small + [6_000_000_00, -6_000_000_00], 4_000_00, "")
        assert explanations(report) == count
        shares = remarks(report)
        assert shares.pop(size) == shares.pop(size + 1) == ("may", "in about 50.0%")
        assert size != 300 or shares == remarks(report_on(small, 4_000_00, ""))


def test_drawn_large_amounts_leave_an_easy_batch_within_reach():
    """They may be reversed in full, less a fee or not at all, and the total may include some."""
    limit = ["--time-limit", "2s"]
    for _ in range(int(os.environ.get("DRAWS", 30))):
        sign = random.choice([1, 1, -1])
        small = [sign * random.randint(1, 500_00) for _ in range(random.randint(100, 300))]
        large = []
        for _ in range(random.randint(1, 3)):
            payment = random.choice([6_000_000_00, random.randint(10**10, 10**11)])
            large += [payment] + random.choice([[-payment], [-payment], [11_00 - payment], []])
        chosen = sorted(small, key=abs)[:20:4] + [each for each in large if random.random() < 0.3]
        total, items = sum(chosen), random.choice(["", len(chosen)])
        count = 0
        for (size, part), n in sums_of(large).items():
            if abs(total - part) <= abs(sum(small)) and (items == "" or size <= items):
                rest = report_on(small, total - part, "" if items == "" else items - size, limit)
                count += n * explanations(rest)
        assert explanations(report_on(small + large, total, items, limit)) == count > 0


def test_a_batch_that_is_out_of_reach_is_reported():
    amounts = [random.randint(1, 10**12) for _ in range(100_000)]
    records = [(0, amount) for amount in amounts]
    batches = [(sum(amounts[:40_000]), 0, 0, items) for items in ("", 40_000)]
    assert "2 not counted" in run(records, batches, ["--memory", "64M"], exit_code=1)


run_tests(globals())
