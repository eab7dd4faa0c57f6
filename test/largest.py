#!/usr/bin/env python3
"""Runs the largest inputs through two copies of the built server.

There are four runs: an order of 200 lines for a car with 200 coverages, for one with 2,000 reports and for one
with 2,000 sales and reports, and then 1,000 accounts.
"""
import json, os, subprocess, time, urllib.error, urllib.request
from concurrent.futures import ThreadPoolExecutor
from datetime import date, timedelta

TOKEN = "the-admin-token-for-this-script"
PORTS = [int(os.environ["PORT"]), int(os.environ["PORT"]) + 1]
PARTS = [f"{n:040}" for n in range(2000)]
MAX_CENTS = 1_000_000_000
opener = urllib.request.build_opener(urllib.request.ProxyHandler({}))


def call(method, path, body=None, copy=0):
    request = urllib.request.Request(
        f"http://127.0.0.1:{PORTS[copy]}{path}",
        None if body is None else json.dumps(body).encode(),
        {"authorization": f"Bearer {TOKEN}", "content-type": "application/json"},
        method=method,
    )
    try:
        reply = opener.open(request, timeout=60)
    except urllib.error.HTTPError as refusal:
        reply = refusal
    return reply.status, reply.read()


def ok(method, path, body=None, copy=0):
    status, text = call(method, path, body, copy)
    assert status < 300, (method, path, status, text)
    return json.loads(text) if text else None


def wait_for(copy):
    for _ in range(300):
        try:
            return call("GET", "/healthz", copy=copy)
        except OSError:
            time.sleep(0.1)
    raise SystemExit("the server didn't start")


def all_items(path):
    page = ok("GET", path)
    items = page["items"]
    while page.get("next"):
        page = ok("GET", f"{path}?after={page['next']}")
        items += page["items"]
    return items


def all_reports(car):
    return all_items(f"{car}/faults")


def add_car(vin):
    ok("PUT", f"/vehicles/{vin}", {"description": "A car", "first_owner": "Ada"})
    return f"/vehicles/{vin}"


def open_order(car, day="2024-01-01", miles=50_000):
    added = ok("POST", f"{car}/repair-orders", {"day": day, "miles": miles})
    return f"/repair-orders/{added['id']}"


def add_parts():
    for part in PARTS:
        ok("PUT", f"/parts/{part}", {"name": "A part"})


def run_coverages():
    car = add_car("1HGCM82633A004352")

    # Half of the plans have run out. The rest compete for every line.
    terms = {"name": "\U0001f697" * 100, "is_transferable": True, "parts": PARTS}
    for n in range(100):
        plan = {**terms, "kind": "extended", "miles": 1000 * n, "deductible_cents": 100_00 + n}
        coverage = {"plan_id": ok("POST", "/plans", plan)["id"], "starts_on": "2020-01-01", "start_miles": 0}
        ok("POST", f"{car}/coverages", coverage)
    assert call("POST", f"{car}/coverages", coverage)[0] == 409
    assert len(ok("GET", "/plans")["items"]) == len(ok("GET", f"{car}/coverages")["items"]) == 100

    # A hundred earlier visits each leave a guarantee, which has ended by the last one.
    ok("POST", "/plans", {**terms, "kind": "repair_guarantee", "miles": 1, "deductible_cents": 0})
    line = {"part": PARTS[-1], "description": "\U0001f527" * 1000, "cents": MAX_CENTS}
    for n in range(100):
        day = f"{1920 + n}-01-01"
        order = open_order(car, day, n)
        ok("POST", f"{order}/lines", line)
        ok("POST", f"{order}/close", {"day": day})

    order = open_order(car)
    for _ in range(198):
        ok("POST", f"{order}/lines", line)

    # The two copies race for the last two lines.
    with ThreadPoolExecutor(4) as pool:
        statuses = pool.map(lambda n: call("POST", f"{order}/lines", line, n % 2)[0], range(4))
    assert sorted(statuses) == [201, 201, 409, 409]
    assert len(ok("GET", order)["lines"]) == 200

    started = time.monotonic()
    status, text = call("GET", f"{order}/estimate")
    print(f"estimate: {len(text):,} bytes in {time.monotonic() - started:.2f} s")
    assert status == 200, text
    estimate = json.loads(text)
    assert estimate["total_cents"] == 200 * MAX_CENTS
    assert estimate["customer"]["cents"] == 100_50
    assert [share["cents"] for share in estimate["plans"]] == [200 * MAX_CENTS - 100_50]
    assert all(len(each["passed_over"]) == 199 for each in estimate["lines"])

    started = time.monotonic()
    ok("POST", f"{order}/close", {"day": "2024-01-02"})
    print(f"closing: {time.monotonic() - started:.2f} s")
    assert ok("GET", f"{order}/estimate", copy=1) == {**estimate, "closed_on": "2024-01-02"}
    ok("POST", f"{order}/reopen")
    ok("DELETE", order)


def run_reports():
    car, text = add_car("REPORTS"), "\U0001f527" * 1000
    parts = PARTS[:101]
    for n in range(2000):
        report = {"part": parts[0], "description": text, "day": "2023-01-01", "miles": 2000 - n}
        earliest = ok("POST", f"{car}/faults", report)["id"]
    before = all_reports(car)

    # Half of the lines compete for those reports, and each of the rest leaves one of its own.
    order = open_order(car)
    for part in parts[1:]:
        line = {"description": text, "cents": MAX_CENTS}
        ok("POST", f"{order}/lines", {**line, "part": parts[0]})
        line_id = ok("POST", f"{order}/lines", {**line, "part": part})["id"]
        ok("PATCH", f"{order}/lines/{line_id}", {"work": "deferred"})

    started = time.monotonic()
    assert ok("GET", order)["other_faults"] == []
    estimate = ok("GET", f"{order}/estimate")
    assert [each["fault_id"] for each in estimate["lines"]] == [earliest] * 100
    assert estimate["total_cents"] == 100 * MAX_CENTS and len(estimate["deferred"]) == 100
    ok("POST", f"{order}/close", {"day": "2024-01-02"})
    print(f"showing, estimating and closing with 2,000 reports: {time.monotonic() - started:.2f} s")
    states = [(each["part"], each["is_repaired"]) for each in all_reports(car)]
    assert states == [(parts[0], True)] * 2000 + [(part, False) for part in parts[1:]]

    ok("POST", f"{order}/reopen", copy=1)
    assert all_reports(car) == before
    ok("DELETE", order)

    # Diagnoses of another part name 198 of those reports, and its one repair names none.
    order = open_order(car)
    named = [each["id"] for each in before[:198]]
    ok("POST", f"{order}/lines", {**line, "part": parts[1]})
    for fault_id in named:
        ok("POST", f"{order}/lines", {**line, "part": parts[1], "work": "diagnosis", "fault_id": fault_id})
    ok("POST", f"{order}/lines", {**line, "part": parts[0], "work": "deferred"})

    started = time.monotonic()
    assert [each["fault_id"] for each in ok("GET", f"{order}/estimate")["lines"]] == [named[-1]] * 199
    ok("POST", f"{order}/close", {"day": "2024-01-02"})
    print(f"estimating and closing with 198 of them named: {time.monotonic() - started:.2f} s")
    assert all_reports(car) == [{**each, "is_repaired": each["id"] in named} for each in before]

    # That order is corrected to the most that it may have, and then to the least.
    ok("POST", f"{order}/reopen")
    estimate = ok("GET", f"{order}/estimate")
    started = time.monotonic()
    ok("PATCH", order, {"miles": 9_999_999})
    assert call("PATCH", order, {"miles": 1999})[0] == 409
    ok("PATCH", order, {"miles": 2000})
    print(f"three corrections with 2,000 reports: {time.monotonic() - started:.2f} s")
    assert ok("GET", f"{order}/estimate", copy=1) == {**estimate, "arrived": {"day": "2024-01-01", "miles": 2000}}
    assert all_reports(car) == before


def run_sales_and_dismissals():
    car, text, part = add_car("SALES"), "\U0001f527" * 1000, PARTS[0]
    plan = {"name": "Plus", "kind": "extended", "months": 1200, "is_transferable": False, "deductible_cents": 0, "parts": [part]}
    ok("POST", f"{car}/coverages", {"plan_id": ok("POST", "/plans", plan)["id"], "starts_on": "2000-01-01", "start_miles": 0})
    for n in range(2000):
        ok("POST", f"{car}/ownership-changes", {"day": f"{date(2001, 1, 1) + timedelta(n)}", "owner": "Ada"})

    # All of the reports are from the day of arrival, and each line names one that's then dismissed.
    report = {"part": part, "description": text, "day": "2024-01-01", "miles": 50_000}
    ids = [ok("POST", f"{car}/faults", report)["id"] for _ in range(2000)]
    order = open_order(car)
    for fault_id in ids[:200]:
        line = {"part": part, "description": text, "cents": MAX_CENTS, "work": "diagnosis", "fault_id": fault_id}
        ok("POST", f"{order}/lines", line)
        ok("POST", f"{car}/faults/{fault_id}/dismiss")
    before = all_reports(car)

    started = time.monotonic()
    status, refusal = call("PATCH", order, {"miles": 0})
    assert status == 409 and f"report {ids[0]}, at 50,000 miles" in json.loads(refusal)["error"]
    assert ok("POST", f"{order}/close", {"day": "2024-01-01"})["customer_cents"] == 0
    ok("POST", f"{order}/reopen")
    assert ok("POST", f"{order}/close", {"day": "2024-01-02"}, copy=1)["customer_cents"] == 0
    print(f"a refused correction and two closings with 2,000 sales and reports: {time.monotonic() - started:.2f} s")
    assert all_reports(car) == before


def run_accounts():
    account = {"name": "\U0001f697" * 100, "role": "adviser"}
    added = [{"id": ok("POST", "/accounts", account)["id"], **account} for _ in range(1000)]
    assert all_items("/accounts") == [{"id": 1, "name": "admin", "role": "administrator"}] + added


with open("server.log", "w") as log:
    servers = [
        subprocess.Popen([os.environ["PROGRAM"]], env={**os.environ, "PORT": str(port), "ADMIN_TOKEN": TOKEN}, stderr=log)
        for port in PORTS
    ]
try:
    wait_for(0)
    wait_for(1)
    add_parts()
    run_coverages()
    run_reports()
    run_sales_and_dismissals()
    run_accounts()
except BaseException:
    print("".join(open("server.log").readlines()[-10:]))
    raise
finally:
    for server in servers:
        server.terminate()
        server.wait()
