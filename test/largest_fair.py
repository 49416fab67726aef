#!/usr/bin/env python3
"""Fills a fair to its limit on the built server, and checks its staircase, its call, its list and its end.
Then it fills a losing plan, and checks its reminders, before and after every time moves, and its account."""
import datetime
import json
import os
import pathlib
import subprocess
import tempfile
import time
import urllib.error
import urllib.request
import uuid

URL = os.environ["URL"].rstrip("/")
LIMIT = 500
NOW = datetime.datetime.now(datetime.timezone.utc)
browser = urllib.request.build_opener(urllib.request.ProxyHandler({}))
headers = {"Content-Type": "application/json", "Origin": URL}


def call(path, **arguments):
    request = urllib.request.Request(
        f"{URL}/_calls/{path}",
        json.dumps(arguments).encode(),
        {**headers, "Idempotency-Key": str(uuid.uuid4())},
    )
    try:
        with browser.open(request, timeout=30) as reply:
            if cookies := reply.headers.get_all("Set-Cookie"):
                headers["Cookie"] = "; ".join(cookie.split(";")[0] for cookie in cookies)
            return json.loads(reply.read() or "null")
    except urllib.error.HTTPError as refusal:
        raise RuntimeError(f"{path}: {refusal.read().decode()}") from None


def wait_for_server():
    for _ in range(300):
        try:
            return browser.open(f"{URL}/healthz", timeout=5).close()
        except OSError:
            time.sleep(0.1)
    raise RuntimeError("the server didn't start")


def in_hours(hours):
    return (NOW + datetime.timedelta(hours=hours)).isoformat(timespec="seconds")


def add(fair_id, owner_id, number):
    """Odd numbers are for the wet plan, and the first hundred are no longer free to cancel."""
    terms = {
        "need": "wet" if number % 2 else "dry",
        "cost": 10_000_000,
        "free_until": in_hours(number - 99.5),
    }
    details = {"title": f"{number} ".ljust(80, "x"), "terms": terms, "owner_id": owner_id}
    call("arrangements/add", fair_id=fair_id, details=details)


def run_fair():
    call("account/sign_in", email="ann@example.com", password="a-long-password")
    details = {"name": "County Fair", "opens": in_hours(LIMIT), "loss_limit": 5}
    fair_id = call("fairs/start", zone="UTC", details=details)
    my_id = call("crew/list", fair_id=fair_id)["people"][0]["id"]
    began = time.monotonic()
    for number in range(LIMIT):
        add(fair_id, my_id, number)
    seconds_to_fill = time.monotonic() - began
    try:
        add(fair_id, my_id, LIMIT)
        raise AssertionError("one too many was accepted")
    except RuntimeError as refusal:
        assert "up to 500 arrangements" in str(refusal), refusal

    began = time.monotonic()
    stairs = call("outlook/of", fair_id=fair_id)["stairs"]
    print(f"The outlook took {(time.monotonic() - began) * 1000:.0f} ms.")
    assert len(stairs) == LIMIT and stairs[-1]["step"]["if_dry"] == 250 * 10**9

    for row in call("arrangements/list", fair_id=fair_id):
        call("lists/mark", fair_id=fair_id, seen={"item": row["item"], "currency": "usd"}, status="confirmed")
    details = call("fairs/update", fair_id=fair_id, change={"was": details, "now": {**details, "currency": "eur"}})
    assert [row["item"]["status"] for row in call("arrangements/list", fair_id=fair_id)] == ["held"] * LIMIT

    quote = {"weather": "wet", "cost": 50 * 10**9, "currency": "eur"}
    call("call/make", fair_id=fair_id, seen=quote, message="")
    [checklist] = call("lists/all", fair_id=fair_id)
    assert len(checklist["to_cancel"]) == len(checklist["to_confirm"]) == 250
    try:
        call("fairs/delete", fair_id=fair_id, seen=details)
        raise AssertionError("it was deleted with money still to save")
    except RuntimeError as refusal:
        assert "200 arrangements in time would still save €2,000,000,000." in str(refusal), refusal

    # The limit on a day's changes leaves one person room to tick all of it off, undo that and redo it.
    for section, goal in [("to_cancel", "canceled"), ("to_confirm", "confirmed")]:
        for status in [goal, "held", goal]:
            for row in call("lists/all", fair_id=fair_id)[0][section]:
                call("lists/mark", fair_id=fair_id, seen={"item": row["item"], "currency": "eur"}, status=status)
    call("fairs/delete", fair_id=fair_id, seen=details)
    return seconds_to_fill


def run_losing_plan(seconds_to_fill, log):
    """Every reminder falls due at once, soon after the call. The server prints its mail."""
    fair_id = call("fairs/start", zone="UTC", details={"name": "Air Show", "opens": in_hours(9)})
    my_id = call("crew/list", fair_id=fair_id)["people"][0]["id"]
    due = time.time() + 5 + 4 * seconds_to_fill
    free_until = datetime.datetime.fromtimestamp(due + 7200, datetime.timezone.utc).isoformat()
    terms = {"need": "dry", "cost": 10_000_000, "free_until": free_until}
    for number in range(LIMIT):
        details = {"title": f"{number} ".ljust(80, "x"), "contact": "y" * 120, "terms": terms, "owner_id": my_id}
        call("arrangements/add", fair_id=fair_id, details=details)
    call("call/make", fair_id=fair_id, seen={"weather": "wet", "cost": 0, "currency": "usd"}, message="")
    assert time.time() < due, "the call came too late for a reminder"
    while log.read_text().count("Looked after by") < LIMIT:
        assert time.time() < due + 30, "no reminder came"
        time.sleep(0.1)
    print(f"The reminder took {(time.time() - due) * 1000:.0f} ms.")

    assert log.read_text().count("Cancel soon") == 1 and log.read_text().count("Looked after by") == LIMIT

    due = time.time() + 5 + 10 * seconds_to_fill
    free_until = datetime.datetime.fromtimestamp(due + 86400, datetime.timezone.utc).isoformat()
    began = time.monotonic()
    for row in call("arrangements/list", fair_id=fair_id):
        was = row["item"]["details"]
        moved = {**was, "terms": {**terms, "free_until": free_until}}
        call("arrangements/update", fair_id=fair_id, id=row["item"]["id"], change={"was": was, "now": moved})
    print(f"Moving every time took {(time.monotonic() - began) * 1000:.0f} ms.")
    assert time.time() < due, "the moves came too late to share a reminder"
    while log.read_text().count("Looked after by") < 2 * LIMIT:
        assert time.time() < due + 90, "no reminder came for the new times"
        time.sleep(0.1)

    for row in call("arrangements/list", fair_id=fair_id):
        call("lists/mark", fair_id=fair_id, seen={"item": row["item"], "currency": "usd"}, status="canceled")
    for dollars, row in enumerate(call("arrangements/list", fair_id=fair_id), 1):
        call("lists/correct_charge", fair_id=fair_id, seen=row["item"], charge=dollars)
    began = time.monotonic()
    ledger = call("ledger/of", fair_id=fair_id)
    print(f"The account took {(time.monotonic() - began) * 1000:.0f} ms.")
    assert [line["amount"] for line in ledger["lost_since_call"]] == list(range(LIMIT * 100, 0, -100))
    assert (ledger["saved"], ledger["still_to_save"], ledger["lost"]) == (499_987_475_000, 0, 12_525_000)
    assert log.read_text().count("Cancel soon") == 2 and log.read_text().count("Looked after by") == 2 * LIMIT


with tempfile.TemporaryDirectory() as folder, tempfile.NamedTemporaryFile() as output:
    settings = {"DATA": folder, "SMTP": "log", "ADMIN_EMAIL": "ann@example.com", "ADMIN_PASSWORD": "a-long-password"}
    server = subprocess.Popen([os.environ["PROGRAM"]], env={**os.environ, **settings}, stdout=output, stderr=output)
    log = pathlib.Path(output.name)
    try:
        wait_for_server()
        run_losing_plan(run_fair(), log)
    except Exception:
        print(log.read_text()[-4000:])
        raise
    finally:
        server.terminate()
        server.wait()
