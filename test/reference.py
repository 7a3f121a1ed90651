# Answers found another way, for the scripts to compare the program's with.
import collections
import fractions


def sums_of(amounts):
    """Counts the subsets by their size and sum."""
    ways = collections.Counter({(0, 0): 1})
    for amount in amounts:
        ways.update({(size + 1, total + amount): n for (size, total), n in ways.items()})
    return ways


def expected_remark(times, count):
    if times == 0:
        return "cannot", ""
    if times == count:
        return "must", "received"
    if count < 10**6:
        return "may", f"in {times:,} of {count:,}"
    tenths = fractions.Fraction(1000 * times, count)
    if not 1 <= tenths <= 999:
        return "may", "in under 0.1%" if tenths < 1 else "in over 99.9%"
    return "may", "in about %d.%d%%" % divmod(int(tenths + fractions.Fraction(1, 2)), 10)
