#!/usr/bin/env python3
"""Puts a year of work through the built server, with one grinder that's never cleaned down, and
checks a trace, a void and a correction at that size. It then traces a lot through a long series of
runs with the most lots allowed. It prints the slowest call of each kind."""
import http.cookiejar
import json
import os
import subprocess
import time
import urllib.request

DAYS = 365
RUNS_A_DAY = 5
WIDE_RUNS = 400
URL = os.environ["URL"].rstrip("/")

browser = urllib.request.build_opener(
    urllib.request.ProxyHandler({}), urllib.request.HTTPCookieProcessor(http.cookiejar.CookieJar())
)
slowest = {}
lot_details = {}


def call(export, **arguments):
    request = urllib.request.Request(
        f"{URL}/_calls/{export}",
        json.dumps(arguments).encode(),
        {"Content-Type": "application/json", "Origin": URL},
    )
    started = time.monotonic()
    body = browser.open(request, timeout=60).read()
    slowest[export] = max(slowest.get(export, 0), time.monotonic() - started)
    return json.loads(body or "null")


def wait_for_server():
    for _ in range(300):
        try:
            return browser.open(f"{URL}/healthz", timeout=5)
        except OSError:
            time.sleep(0.1)
    raise SystemExit("The server didn't start.")


def carryover(grinder):
    return call("panels/one", id=grinder)["carryover"]


def grind(grinder, *lots):
    meats = [{"lot_id": lot, "weight": 2.5} for lot in lots]
    run = {"product": "Mince", "meats": meats, "seasoning_ids": []}
    return call("block/log_run", seen=carryover(grinder), run=run, picks=picks(*lots), note="")


def picks(*lots):
    return [{"lot_id": lot, "details": lot_details[lot]} for lot in lots]


def book_in(code):
    details = {"supplier": "Hill Farm", "code": code, "species": "beef", "cut": "trim"}
    lot = call("lots/book_in", details=details)
    lot_details[lot] = details
    return lot


def check_a_year():
    call("account/sign_in", name="Ruth", password="a-password")
    daily = call("grinders/add", details={"name": "Daily", "model": "bench"})
    neglected = call("grinders/add", details={"name": "Neglected", "model": "hand"})
    suspect = book_in("suspect")
    first = grind(neglected, suspect)
    for day in range(DAYS):
        lot = book_in(f"day-{day}")
        grind(neglected, lot)
        for _ in range(RUNS_A_DAY):
            grind(daily, lot)
        steps = ["strip", "wash", "sanitise", "inspect"]
        call("block/log_clean_down", seen=carryover(daily), done=steps, note="")

    assert call("logbook/list", query={"search": "clean-down"})["total"] == DAYS
    total = call("tracing/of_lot", id=suspect)["total"]
    assert total == {"batches": DAYS + 1, "weight": (DAYS + 1) * 2.5}, total

    call("voiding/void", seen=call("voiding/preview", number=first), reason="A slip")
    assert len(call("logbook/sheet", number=first)["retraces"]) == DAYS
    assert call("tracing/of_lot", id=suspect)["total"]["batches"] == 0

    voided = call("voiding/original", number=first)
    put_back = call(
        "voiding/correct",
        seen=voided,
        run=voided["run"],
        picks=picks(suspect),
        grinder_id=neglected,
        reason="It did run",
    )
    assert len(call("logbook/sheet", number=put_back)["retraces"]) == DAYS
    assert call("tracing/of_lot", id=suspect)["total"] == total


def check_the_widest_runs():
    grinder = call("grinders/add", details={"name": "Mixer", "model": "mixer"})
    for run in range(WIDE_RUNS):
        lots = [book_in(f"wide-{run}-{at}") for at in range(12)]
        grind(grinder, *lots)
        if run == 0:
            suspect = lots[0]

    assert call("tracing/of_lot", id=suspect)["total"]["batches"] == WIDE_RUNS


settings = {**os.environ, "ADMIN_NAME": "Ruth", "ADMIN_PASSWORD": "a-password"}
with open("server.log", "w") as log:
    server = subprocess.Popen([os.environ["PROGRAM"]], env=settings, stdout=log, stderr=log)
try:
    wait_for_server()
    check_a_year()
    check_the_widest_runs()
finally:
    server.terminate()
    server.wait()
for export, seconds in slowest.items():
    print(f"{export}: {seconds * 1000:.0f} ms")
