#!/usr/bin/env python3
# Checks that the built program, $PROGRAM, keeps to --time-limit. It goes by the processor's time and
# not by the program's estimates, and allows for how fast this machine is.
import os
import random
import resource
import subprocess

from harness import dirhams, run_tests

# There's memory to spare, so that only the time limit can stop a count.
LIMITS = ["--time-limit", "200ms", "--memory", "1T"]


def write_records(amounts):
    with open("records.csv", "w") as out:
        out.write("id,date,amount\n")
        out.writelines(f"R{at},2026-03-01,{dirhams(amount)}\n" for at, amount in enumerate(amounts))


def timed_run(total, items):
    """Returns whether the one batch was counted, and the seconds that the run took."""
    with open("batches.csv", "w") as out:
        out.write(f"id,total,from,to,items\nB,{dirhams(total)},,,{items}\n")
    command = [os.environ["PROGRAM"], "records.csv", "batches.csv", *LIMITS]
    before = resource.getrusage(resource.RUSAGE_CHILDREN)
    ended = subprocess.run(command, stdout=subprocess.DEVNULL, stderr=subprocess.PIPE, timeout=30)
    after = resource.getrusage(resource.RUSAGE_CHILDREN)
    assert ended.returncode in (0, 1), ended.stderr
    return ended.returncode == 0, after.ru_utime + after.ru_stime - before.ru_utime - before.ru_stime


def seconds_in_limit():
    """Times a plain table that's estimated at nearly the whole limit."""
    write_records([20_000 + 3 * at * at for at in range(100)])
    is_counted, seconds = timed_run(1_200_000, "")
    assert is_counted
    return max(seconds, 0.2)


def check(amounts, total, items):
    """Returns whether the batch was counted. The limit doesn't cover reading and printing."""
    write_records(amounts)
    _, overhead = timed_run(1, 0)
    is_counted, seconds = timed_run(total, items)
    allowed = 3 * (one_limit + overhead)
    assert seconds <= allowed, f"{seconds:.1f} s for {len(amounts)} records and items={items!r}"
    return is_counted


def test_two_items_among_many_whole_dirhams():
    assert check([100 * random.randint(1, 50_000) for _ in range(20_000)], 50_000_50, 2)


def test_two_items_among_many_large_amounts():
    amounts = [random.randint(1, 10**12) for _ in range(20_000)]
    assert check(amounts, amounts[0] + amounts[1], 2)


def test_half_of_many_equal_amounts():
    check([500] * 60_000, 500 * 30_000, 30_000)


def test_half_of_many_different_amounts():
    amounts = [random.randint(1, 10**6) for _ in range(250_000)]
    check(amounts, sum(amounts) // 2, "")


def test_many_amounts_of_zero():
    check([0] * 80_000 + [5], 5, "")


def test_a_large_reversal_among_many_amounts():
    amounts = [random.randint(1, 10**6) for _ in range(80_000)]
    assert check(amounts + [10**15, -10**15], 5000, "")


def test_many_amounts_with_large_ones_set_apart():
    """The five reversals each fall short by a different sum, which leaves 32 remainders."""
    large = [amount for at in range(5) for amount in (10**15 * 3**at, 2**at - 10**15 * 3**at)]
    for size in 300, 3000, 80_000:
        amounts = [random.randint(1, 10**6) for _ in range(size)]
        for items in "", 11:
            check(amounts + large, 50_000, items)


def random_amounts():
    """One or two runs of amounts that are each zeros, equal, close together or far apart."""
    amounts = []
    for _ in range(random.randint(1, 2)):
        lowest = random.choice([0, 1, 500, -500, 2_000_000])
        spread = random.choice([1, 3, 400, 50_000, 10**12])
        size = random.choice([3, 40, 400, 3000, 40_000])
        amounts += [lowest + random.randrange(spread) for _ in range(size)]
    unit = random.choice([1, 100])
    return [unit * amount for amount in random.sample(amounts, len(amounts))]


def test_drawn_batches_are_counted_or_skipped_in_time():
    outcomes = []
    for _ in range(int(os.environ.get("DRAWS", 120))):
        amounts = random_amounts()
        size = random.choice([2, 3, len(amounts) // 10, len(amounts) // 2, len(amounts) - 2])
        total = sum(amounts[:size]) + random.choice([0, 0, 1])
        outcomes.append(check(amounts, total, random.choice([size, size, ""])))
    assert 0.2 < sum(outcomes) / len(outcomes) < 0.9, "nearly all were counted, or were skipped"


one_limit = seconds_in_limit()
run_tests(globals())
