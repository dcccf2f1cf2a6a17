#!/usr/bin/env python3
"""Puts a year of work through the built server, with one grinder that's never cleaned down, and
checks traces, a void and a correction at that size. It then voids a clean-down between two long
stretches. It prints the slowest call of each kind. Before all that, it grinds 20 kg again and
again."""
from shop import (
    book_in, call, carryover, clean_down, correct_lot, expect_stop, grind, open_shop, picks, regrind,
    slowest, void,
)

DAYS = 365
RUNS_A_DAY = 5
STRETCH = 150


def check_a_chain_of_regrinds():
    big = call("grinders/add", details={"name": "Big", "model": "mixer"})
    pork, lamb = book_in("P1", species="pork"), book_in("L1", species="lamb")
    grind(big, pork, weight=10)
    grind(big, book_in("B1"), weight=10)
    for number in range(3, 501):
        assert regrind(big, [number - 2, number - 1], 5) == number

    trace = call("tracing/of_lot", id=pork)["trace"]
    assert trace["total"] == {"batches": 500, "weight": 20}, trace["total"]
    rows = {it["line"]["number"]: it for it in trace["batches"]}
    assert {number: it["left"] for number, it in rows.items() if it["left"]} == {1: 5, 499: 5, 500: 10}
    assert [number for number, it in rows.items() if it["exposure"] == "followed"] == [2]
    offers = call("tub_picks/choices", correcting=None)
    assert [it["tub_number"] for it in offers] == [500, 499, 1]
    assert call("logbook/list", query={"search": "P1", "page_size": 100})["total"] == 499

    retraces = call("logbook/sheet", number=correct_lot(1, big, lamb))["retraces"]
    assert [it["batch"]["number"] for it in retraces] == list(range(2, 501))
    for export in ["block/log_run", "tracing/of_lot", "voiding/correct"]:
        assert slowest[export] < 2, slowest


def check_a_year():
    daily = call("grinders/add", details={"name": "Daily", "model": "bench"})
    neglected = call("grinders/add", details={"name": "Neglected", "model": "hand"})
    suspect = book_in("suspect")
    salt = call("seasonings/add", name="Salt", allergens=[])
    first = grind(neglected, suspect)
    for day in range(DAYS):
        lot = book_in(f"day-{day}")
        grind(neglected, lot)
        for run in range(RUNS_A_DAY):
            grind(daily, lot, seasonings=[salt] if run == 1 else [])
        clean_down(carryover(daily))

    assert call("logbook/list", query={"search": "clean-down"})["total"] == DAYS
    total = call("tracing/of_lot", id=suspect)["trace"]["total"]
    assert total == {"batches": DAYS + 1, "weight": (DAYS + 1) * 2.5}, total
    salted = call("tracing/of_seasoning", id=salt)["trace"]
    assert salted["used"]["batches"] == DAYS, salted["used"]
    assert salted["total"]["weight"] == DAYS * (RUNS_A_DAY - 1) * 2.5, salted["total"]

    void(call("voiding/preview", number=first))
    assert len(call("logbook/sheet", number=first)["retraces"]) == DAYS
    assert call("tracing/of_lot", id=suspect)["trace"]["total"]["batches"] == 0

    voided = call("voiding/original", number=first)
    put_back = call(
        "voiding/correct",
        seen=voided,
        run=voided["run"],
        picks=picks(suspect),
        grinder_id=neglected,
        reason="It did run",
    )
    assert len(call("logbook/sheet", number=put_back)["retraces"]) == DAYS
    assert call("tracing/of_lot", id=suspect)["trace"]["total"] == total


def check_a_void_between_long_stretches(has_late_run):
    name = f"Stretched {has_late_run}"
    grinder = call("grinders/add", details={"name": name, "model": "bench"})
    lots = [book_in(f"{name} {at}") for at in range(2 * STRETCH)]
    for lot in lots[:STRETCH]:
        grind(grinder, lot, weight=10)
    cleaning = clean_down(carryover(grinder))
    later = [grind(grinder, lot, weight=10) for lot in lots[STRETCH:]]

    preview = call("voiding/preview", number=cleaning)
    if has_late_run:
        later.append(grind(grinder, lots[-1], weight=10))
        expect_stop(lambda: void(preview))
        preview = call("voiding/preview", number=cleaning)
    assert [batch["number"] for batch in preview["batches"]] == later
    void(preview)

    retraced = [it["batch"] for it in call("logbook/sheet", number=cleaning)["retraces"]]
    assert [batch["number"] for batch in retraced] == later
    for batch in retraced:
        assert [lot["id"] for lot in batch["gained"]["lots"]] == lots[:STRETCH]
        assert not any(batch["lost"].values())
    batches = 2 * STRETCH + has_late_run
    total = call("tracing/of_lot", id=lots[0])["trace"]["total"]
    assert total == {"batches": batches, "weight": batches * 10}, total


with open_shop():
    check_a_chain_of_regrinds()
    check_a_year()
    check_a_void_between_long_stretches(has_late_run=False)
    check_a_void_between_long_stretches(has_late_run=True)
