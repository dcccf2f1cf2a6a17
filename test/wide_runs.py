#!/usr/bin/env python3
"""Puts long series of runs through the built server, with the most lots and the longest names
allowed. It prints the slowest call of each kind."""
from shop import book_in, call, carryover, clean_down, expect_stop, grind, open_shop

WIDE_RUNS = 400


def check_the_widest_runs():
    grinder = call("grinders/add", details={"name": "Mixer", "model": "mixer"})
    for run in range(WIDE_RUNS):
        lots = [book_in(f"wide-{run}-{at}") for at in range(12)]
        newest = grind(grinder, *lots)
        if run == 0:
            suspect = lots[0]

    assert call("tracing/of_lot", id=suspect)["trace"]["total"]["batches"] == WIDE_RUNS
    for page in range(WIDE_RUNS // 100):
        query = {"filter": f"grinder_id:{grinder}", "page": page + 1, "page_size": 1000}
        found, top = call("logbook/list", query=query), newest - 100 * page
        assert [row["line"]["number"] for row in found["rows"]] == list(range(top, top - 100, -1))
        assert found["total"] == WIDE_RUNS


def check_the_longest_names():
    def longest(start):
        return start.ljust(60, "\N{CUT OF MEAT}")

    def grind_twelve(run):
        lots = [book_in(longest(f"{run}-{at}"), longest("")) for at in range(12)]
        grind(grinder, *lots, product=longest(""))

    grinder = call("grinders/add", details={"name": "Wordy", "model": "mixer"})
    for run in range(WIDE_RUNS):
        grind_twelve(run)

    seen = carryover(grinder)
    assert len(seen["batches"]) == WIDE_RUNS
    grind_twelve(WIDE_RUNS)
    expect_stop(lambda: clean_down(seen))
    clean_down(carryover(grinder))
    assert carryover(grinder)["cleaned"] and not carryover(grinder)["batches"]


with open_shop():
    check_the_widest_runs()
    check_the_longest_names()
