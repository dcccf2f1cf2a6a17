#!/usr/bin/env python3
"""Puts a year of fifteen runs a day through the built server, and sells every tub but the first.
The run form's list then has to look back through the whole log."""
from shop import book_in, call, carryover, clean_down, grind, open_shop, slowest

DAYS = 365
RUNS_A_DAY = 15


def offered():
    return [it["tub_number"] for it in call("tub_picks/choices", correcting=None)]


with open_shop():
    grinder = call("grinders/add", details={"name": "Big", "model": "mixer"})
    beef = book_in("B1")
    kept = grind(grinder, beef)
    for _ in range(DAYS):
        for _ in range(RUNS_A_DAY):
            newest = grind(grinder, beef)
            call("sales/mark", number=newest)
        clean_down(carryover(grinder))

    assert offered() == [kept]
    rows = call("logbook/list", query={"page_size": 100})["rows"]
    assert {row["line"]["sold"]["by"] for row in rows if "run" in row["line"]} == {"Ruth"}
    batches = 1 + DAYS * RUNS_A_DAY
    total = call("tracing/of_lot", id=beef)["trace"]["total"]
    assert total == {"batches": batches, "weight": batches * 2.5}, total

    assert call("logbook/sheet", number=newest)["left"] == 0
    call("sales/unmark", number=newest)
    assert offered() == [newest, kept]
    assert slowest["tub_picks/choices"] < 2, slowest
