#!/usr/bin/env python3
# Checks that the built program's counts and shares are exact, however many digits they have.
import collections
import random

from harness import explanations, remarks, report_on, run_tests
from reference import expected_remark, sums_of


def count_by_halves(amounts, total, items):
    left, right = sums_of(amounts[::2]), sums_of(amounts[1::2])
    if items != "":
        return sum(n * right[items - size, total - part] for (size, part), n in left.items())
    any_size = collections.Counter()
    for (_, part), n in right.items():
        any_size[part] += n
    return sum(n * any_size[total - part] for (_, part), n in left.items())


def check_every_record(amounts, total, items):
    """A record is in all the explanations but those that are left when it's taken away."""
    count, times = count_by_halves(amounts, total, items), {}
    for amount in set(amounts):
        others = list(amounts)
        others.remove(amount)
        times[amount] = count - count_by_halves(others, total, items)
    report = report_on(amounts, total, items)
    assert explanations(report) == count, report
    expected = {at: expected_remark(times[amount], count) for at, amount in enumerate(amounts)}
    assert remarks(report) == expected, report
    return count, {verdict for verdict, _ in expected.values()}


def test_a_count_of_many_digits():
    amounts = [random.randint(-5, 20) for _ in range(120)]
    total, ways = sum(amounts[:50]), sums_of(amounts)
    assert explanations(report_on(amounts, total, 50)) == ways[50, total]
    any_size = sum(ways[size, total] for size in range(121))
    assert explanations(report_on(amounts, total, "")) == any_size


def test_each_record_s_share_of_a_count_of_many_digits():
    amounts = [2 * random.randint(-2, 6) for _ in range(110)] + [150, -120, 7, 5000]
    for items in "", 51:
        count, verdicts = check_every_record(amounts, sum(amounts[:50]) + 7, items)
        assert count > 2**64 and verdicts == {"must", "may", "cannot"}


def test_each_record_s_exact_uses():
    for unit in 0, 10**12:  # Only the first fits a table of sums.
        amounts = [2 * random.randint(-3, 9) + unit * random.randint(0, 1) for _ in range(24)] + [7]
        for items in "", 12:
            count, verdicts = check_every_record(amounts, sum(amounts[-12:]), items)
            assert 1000 < count < 10**6 and verdicts >= {"must", "may"}, count


run_tests(globals())
