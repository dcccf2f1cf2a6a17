"""What the scripts share: starting the built server, and calling it as the head butcher."""
import contextlib
import http.cookiejar
import json
import os
import subprocess
import time
import urllib.error
import urllib.request

URL = os.environ["URL"].rstrip("/")

browser = urllib.request.build_opener(
    urllib.request.ProxyHandler({}), urllib.request.HTTPCookieProcessor(http.cookiejar.CookieJar())
)
slowest = {}
lot_details = {}


class Refused(Exception):
    pass


def call(export, **arguments):
    request = urllib.request.Request(
        f"{URL}/_calls/{export}",
        json.dumps(arguments, ensure_ascii=False).encode(),
        {"Content-Type": "application/json", "Origin": URL},
    )
    started = time.monotonic()
    try:
        body = browser.open(request, timeout=60).read()
    except urllib.error.HTTPError as refusal:
        raise Refused(f"{export}: {refusal.read().decode()}") from None
    slowest[export] = max(slowest.get(export, 0), time.monotonic() - started)
    return json.loads(body or "null")


def expect_stop(save):
    try:
        save()
    except Refused as refusal:
        assert "changed_elsewhere" in str(refusal), refusal
    else:
        raise AssertionError("It was saved.")


def wait_for_server():
    for _ in range(300):
        try:
            return browser.open(f"{URL}/healthz", timeout=5)
        except OSError:
            time.sleep(0.1)
    raise SystemExit("The server didn't start.")


def carryover(grinder):
    return call("panels/one", id=grinder)["carryover"]


def sent_back(seen):
    return {"grinder_id": seen["grinder_id"], "seen": seen["fingerprint"]}


def clean_down(seen):
    steps = ["strip", "wash", "sanitise", "inspect"]
    return call("block/log_clean_down", **sent_back(seen), done=steps, note="")


def void(preview):
    call("voiding/void", number=preview["number"], seen=preview["fingerprint"], reason="A slip")


def grind(grinder, *lots, weight=2.5, product="Mince", seasonings=()):
    meats = [{"lot_id": lot, "weight": weight} for lot in lots]
    run = {"product": product, "meats": meats, "seasoning_ids": seasonings}
    seen = sent_back(carryover(grinder))
    return call("block/log_run", **seen, run=run, picks=picks(*lots), note="")


def picks(*lots):
    return [{"lot_id": lot, "details": lot_details[lot]} for lot in lots]


def regrind(grinder, tubs, weight):
    scoops = [{"tub_number": tub, "weight": weight} for tub in tubs]
    run = {"product": "Regrind", "meats": [], "seasoning_ids": [], "tubs": scoops}
    found = call("tub_picks/look_up", numbers=tubs, correcting=None)
    tubs_seen = [it["answer"]["found"]["filling"]["fingerprint"] for it in found]
    seen = sent_back(carryover(grinder))
    return call("block/log_run", **seen, run=run, picks=[], note="", fillings=tubs_seen)


def book_in(code, supplier="Hill Farm", species="beef"):
    details = {"supplier": supplier, "code": code, "species": species, "cut": "trim"}
    lot = call("lots/book_in", details=details)
    lot_details[lot] = details
    return lot


def correct_lot(number, grinder, lot):
    logged = call("voiding/original", number=number)
    run = {**logged["run"], "meats": [{"lot_id": lot, "weight": 10}]}
    return call(
        "voiding/correct", seen=logged, run=run, picks=picks(lot), grinder_id=grinder, reason="A slip"
    )


@contextlib.contextmanager
def open_shop():
    settings = {**os.environ, "ADMIN_NAME": "Ruth", "ADMIN_PASSWORD": "a-password"}
    with open("server.log", "w") as log:
        server = subprocess.Popen([os.environ["PROGRAM"]], env=settings, stdout=log, stderr=log)
    try:
        wait_for_server()
        call("account/sign_in", name="Ruth", password="a-password")
        yield
    finally:
        server.terminate()
        server.wait()
    for export, seconds in slowest.items():
        print(f"{export}: {seconds * 1000:.0f} ms")
