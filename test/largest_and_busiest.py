#!/usr/bin/env python3
"""Runs two copies of the built server on one database, with the largest call and a busy office."""
import json
import os
import subprocess
import time
import urllib.error
import urllib.request
from concurrent.futures import ThreadPoolExecutor
from decimal import Decimal

TOKEN = "the-admin's-token-for-this-script"
PORTS = [int(os.environ["PORT"]), int(os.environ["PORT"]) + 1]
opener = urllib.request.build_opener(urllib.request.ProxyHandler({}))


def send(method, path, body=None, expect=(200, 201, 204), copy=0):
    request = urllib.request.Request(
        f"http://127.0.0.1:{PORTS[copy]}{path}",
        None if body is None else json.dumps(body, ensure_ascii=False).encode(),
        {"authorization": f"Bearer {TOKEN}", "content-type": "application/json"},
        method=method,
    )
    try:
        reply = opener.open(request, timeout=60)
    except urllib.error.HTTPError as refusal:
        reply = refusal
    text = reply.read()
    assert reply.status in expect, (method, path, reply.status, text[:300])
    return json.loads(text, parse_float=Decimal) if text else None


def wait_until_up(copy):
    for _ in range(300):
        try:
            return send("GET", "/agents", copy=copy)
        except OSError:
            time.sleep(0.1)
    raise SystemExit("the server didn't start")


def open_call(name, rate, lines):
    agent, vessel, charterer = (
        send("POST", path, {"name": name})["id"] for path in ["/agents", "/vessels", "/charterers"]
    )
    voyage = send("POST", "/voyages", {
        "vessel_id": vessel, "charterer_id": charterer, "reference": name,
        "charterer_percent": {"unless_listed": 100},
    })["id"]
    return f"/voyages/{voyage}", add_call(voyage, agent, rate, lines)


def add_call(voyage, agent, rate, lines):
    call = send("POST", "/port-calls", {
        "voyage_id": voyage, "agent_id": agent, "port": "Port", "arrives_on": "2027-03-05",
        "currency": "IDR", "estimate": {"rate": rate, "lines": lines},
    })["id"]
    return f"/port-calls/{call}"


def cap_charterer(voyage, categories, limit):
    cap = {"party": "charterer", "categories": categories, "per": "voyage", "limit_usd": limit}
    send("PUT", f"{voyage}/terms", {"charterer_percent": {"unless_listed": 100}, "caps": [cap]})


def bill(reference, rate, lines):
    return {"kind": "late", "reference": reference, "issued_on": "2027-03-20", "currency": "IDR",
            "rate": rate, "lines": lines}


def log(jobs):
    return {"pilot_jobs": jobs, "pilot_hours": 0, "tug_jobs": jobs, "tug_hours": 0}


def largest_call():
    """The most charges, with the longest descriptions and nearly the most dollars."""
    line = {"amount": 499_999_999, "description": "🚢" * 500}
    voyage, call = open_call("Largest", 10_000_000, [{**line, "category": "towage"}] * 200)
    for n in range(10):
        category = ["towage", "pilotage"][n % 2]
        lines = [{**line, "category": category, "jobs": 1}] * 200
        send("POST", f"{call}/bills", {**bill(f"L{n}", 0.1, lines), "rate_confirmed": True})
    one_more = bill("L10", 10_000_000, [{"category": "crew", "amount": 1}])
    assert send("POST", f"{call}/bills", one_more, expect=[409])["code"] == "call_full"

    send("PUT", f"{call}/log", log(1000))
    cost = 2000 * 4_999_999_990
    assert send("GET", f"{call}/account")["totals"]["cost_usd"] == cost
    assert send("GET", "/balances")["items"][0]["currencies"]["IDR"]["cost_usd"] == cost
    assert send("POST", f"{voyage}/invoices")["total_usd"] == cost
    send("PUT", f"{voyage}/terms", {"charterer_percent": {"unless_listed": 50}})
    assert send("POST", f"{voyage}/invoices")["total_usd"] == -cost // 2

    # The largest limit is used up by the first 201 charges. The first is then taken out of it.
    limit = Decimal("999999999999.99")
    cap_charterer(voyage, ["towage", "pilotage"], float(limit))
    assert send("GET", f"{call}/account")["charterer_usd"] == limit
    send("POST", "/charges/1/assignments", {"charterer_percent": 100, "reason": "🚢" * 500})
    account = send("GET", f"{call}/account")
    assert account["charterer_usd"] == limit + cost // 2000, account
    assert (account["caps"][0]["used_usd"], account["caps"][0]["left_usd"]) == (limit, 0), account
    assert send("POST", f"{voyage}/invoices")["total_usd"] == limit + cost // 2000 - cost // 2

    # It's then moved to a voyage whose charterer bears a tenth, and back once that was invoiced.
    first = send("GET", voyage)
    second = send("POST", "/voyages", {
        "vessel_id": first["vessel_id"], "charterer_id": first["charterer_id"], "reference": "Next",
        "charterer_percent": {"unless_listed": 10},
    })
    tenth = cost // 2000 + 1999 * (cost // 20_000)
    send("PUT", f"{call}/voyage", {"voyage_id": second["id"]})
    waiting = [item["total_usd"] for item in send("GET", "/unbilled")["items"]]
    assert waiting == [-account["charterer_usd"], tenth], waiting
    assert send("POST", f"/voyages/{second['id']}/invoices")["total_usd"] == tenth
    send("PUT", f"{call}/voyage", {"voyage_id": first["id"]})
    assert send("GET", f"{call}/account") == account
    assert send("POST", f"/voyages/{second['id']}/invoices")["total_usd"] == -tenth

    # An advance pays for a charge and a half, with $15 more than they cost.
    send("POST", f"{call}/payments", {
        "kind": "advance", "reference": "TT-1", "paid_on": "2027-03-01", "rate_confirmed": True,
        "amount": 749_999_998.5, "amount_usd": 7_500_000_000,
    })
    assert send("GET", f"{call}/account")["totals"]["exchange_on_payments_usd"] == 15
    assert send("GET", "/balances")["items"][0]["currencies"]["IDR"]["exchange_on_payments_usd"] == 15

    # A lower log holds the last two bills. A pilot is rejected and restored, and tugs are voided.
    send("PUT", f"{call}/log", log(800))
    for amount, status in [(0, "accepted"), (1, "held")]:
        send("POST", "/charges/201/correction", {"accepted_amount": amount, "reason": "Checked"})
        assert send("GET", "/charges/1801")["status"] == status
    send("POST", "/bills/1/void", {"reason": "Entered wrongly"})
    for bill_id, hold in [(9, "was_beyond_log"), (10, "beyond_log")]:
        assert {charge["hold"] for charge in send("GET", f"/bills/{bill_id}")["charges"]} == {hold}

    # Other charges still fill the cap, so only the assigned one is credited.
    assert send("POST", f"{voyage}/invoices")["total_usd"] == -cost // 2000


def busy_office():
    """Eight accountants enter 15 stray tugs for each of 4 calls, and invoice as they go."""
    calls = [open_call(f"Busy {n}", 10, []) for n in range(4)]
    for _, call in calls:
        send("PUT", f"{call}/log", log(9))

    def invoice(voyage, copy):
        reply = send("POST", f"{voyage}/invoices", expect=[201, 409], copy=copy)
        assert reply.get("code") in (None, "nothing_to_bill"), reply
        return reply.get("total_usd", 0)

    def enter(n):
        voyage, call = calls[n % 4]
        tug = {"category": "towage", "amount": 1000, "jobs": 1}
        send("POST", f"{call}/bills", bill(f"T{n}", 10, [tug]), copy=n // 4 % 2)
        return invoice(voyage, n % 2)

    with ThreadPoolExecutor(8) as pool:
        assert sum(pool.map(enter, range(60))) == 4 * 900
    for _, call in calls:
        totals = send("GET", f"{call}/account")["totals"]
        assert (totals["accepted"], totals["held"]) == (9000, 6000), totals
    assert send("GET", "/unbilled")["items"] == []


def one_cap_for_twenty_calls():
    """Each call is billed $1,000 at the same moment, under a cap of $5,500 on the voyage."""
    voyage, first = open_call("Capped", 10, [])
    opened = send("GET", first)
    calls = [first] + [add_call(opened["voyage_id"], opened["agent_id"], 10, []) for _ in range(19)]
    cap_charterer(voyage, ["port_dues"], 5500)

    def enter(n):
        dues = bill(f"D{n}", 10, [{"category": "port_dues", "amount": 10_000}])
        for _ in range(20):
            reply = send("POST", f"{calls[n]}/bills", dues, expect=[201, 503], copy=n % 2)
            if "charges" in reply:
                return reply["charges"][0]["id"]
        raise SystemExit("a bill kept getting 503")

    with ThreadPoolExecutor(20) as pool:
        ids = sorted(pool.map(enter, range(20)))
    parts = [send("GET", f"/charges/{charge}")["charterer_usd"] for charge in ids]
    assert parts == [1000] * 5 + [500] + [0] * 14, parts


servers = [
    subprocess.Popen(
        [os.environ["PROGRAM"]], env={**os.environ, "PORT": str(port), "ADMIN_TOKEN": TOKEN}
    )
    for port in PORTS
]
try:
    for copy in range(len(servers)):
        wait_until_up(copy)
    largest_call()
    busy_office()
    one_cap_for_twenty_calls()
finally:
    for server in servers:
        server.terminate()
        server.wait()
