#!/usr/bin/env python3
"""Runs two copies of the built server on one database, with the largest inputs and a rush of bills."""
import json
import os
import subprocess
import time
import urllib.error
import urllib.request
from collections import Counter
from concurrent.futures import ThreadPoolExecutor
from decimal import Decimal

ADMIN = "a-long-token-for-this-script"
PORTS = [int(os.environ["PORT"]), int(os.environ["PORT"]) + 1]
MOST = 1_000_000_000


def call(path, body=None, token=ADMIN, copy=0):
    data = None if body is None else json.dumps(body, ensure_ascii=False).encode()
    headers = {"authorization": f"Bearer {token}", "content-type": "application/json"}
    request = urllib.request.Request(f"http://127.0.0.1:{PORTS[copy]}{path}", data, headers)
    try:
        with urllib.request.urlopen(request, timeout=60) as reply:
            return json.loads(reply.read(), parse_float=Decimal)
    except urllib.error.HTTPError as error:
        raise AssertionError(f"{path}: {error.code} {error.read().decode()}") from None


def wait_until_up(port):
    for _ in range(300):
        try:
            return urllib.request.urlopen(f"http://127.0.0.1:{port}/healthz", timeout=5).close()
        except OSError:
            time.sleep(0.1)
    raise AssertionError("the server didn't start")


def category(number):
    return f"{number:03}".ljust(100, "د")


def add_jobs(count):
    client = call("/clients", {"name": "Nile Dairy"})["id"]
    account = call("/accounts", {"name": "Salma", "role": "client", "client_id": client})["id"]
    jobs = [call("/jobs", {"client_id": client, "name": "Ramadan"})["id"] for _ in range(count)]
    return jobs, call(f"/accounts/{account}/token", {})["token"]


def total(jobs, figure):
    return sum(call(f"/jobs/{job}/actuals")["totals"][figure] for job in jobs)


def largest_inputs():
    jobs, token = add_jobs(100)
    lines = [
        {"category": category(n), "pricing": "fixed", "amount": MOST, "description": "د" * 500}
        for n in range(500)
    ]
    estimate = call(f"/jobs/{jobs[0]}/estimates", {"lines": lines})["id"]
    assert len(call(f"/estimates/{estimate}/approve", {}, token)["lines"]) == 500

    shares = [{"job_id": job, "weight": 1_000_000 - job} for job in jobs]
    shoot = call("/shoots", {"name": "د" * 200, "shares": shares})["id"]
    advance = call(f"/shoots/{shoot}/advances", {"holder": "Karim", "amount": MOST})["id"]
    body = {"payee": "𐐀" * 200, "category": category(0), "amount": MOST, "description": "د" * 500}
    order = call(f"/shoots/{shoot}/purchase-orders", {**body, "reference": "1" * 200})["id"]
    for cost in [
        call(f"/costs/{order}/invoice", {"reference": "2" * 200, "amount": MOST}),
        call(f"/shoots/{shoot}/crew-bills", {**body, "reference": "3" * 200}),
        call(f"/advances/{advance}/receipts", {**body, "reference": "4" * 200}),
    ]:
        assert sum(portion["amount"] for portion in cost["portions"]) == MOST

    assert total(jobs, "actual") == 3 * MOST
    assert call(f"/jobs/{jobs[0]}/bill", token=token)["total"] == 500 * MOST
    assert call(f"/jobs/{jobs[0]}/close", {})["status"] == "closed"


def largest_refusals():
    """A body of nearly 2 MB, or a query of nearly 32 KB, is refused and doesn't close the job."""
    (job,), _ = add_jobs(1)
    for query, body in [("", {str(n): 1 for n in range(150_000)}), ("?" + "0&" * 15_000, {})]:
        try:
            call(f"/jobs/{job}/close{query}", body)
        except AssertionError as refusal:
            assert " 400 " in str(refusal) and '"field":"0"' in str(refusal), str(refusal)[-200:]
        assert call(f"/jobs/{job}")["status"] == "open"


def largest_correction():
    """Every portion of an invoice is moved, by two producers at once, and then it's corrected."""
    jobs, _ = add_jobs(100)
    shares = [{"job_id": job, "weight": 1_000_000 - job} for job in jobs]
    shoot = call("/shoots", {"name": "The big set", "shares": shares})["id"]
    ordered = {"payee": "أ" + "\u0654" * 199, "reference": "1", "category": "set", "amount": MOST}
    order = call(f"/shoots/{shoot}/purchase-orders", ordered)["id"]
    bill = {"reference": "1", "amount": MOST}
    invoice = call(f"/costs/{order}/invoice", bill)["id"]

    def move(n):
        call(f"/costs/{invoice}/match", {"job_id": jobs[n // 2], "category": category(n // 2)}, copy=n % 2)

    with ThreadPoolExecutor(8) as producers:
        list(producers.map(move, range(200)))

    before = [call(f"/jobs/{job}/actuals") for job in jobs]
    call(f"/costs/{invoice}/void", {})
    call(f"/costs/{order}/invoice", bill)
    assert [call(f"/jobs/{job}/actuals") for job in jobs] == before
    for n, job in enumerate(jobs):
        assert [made["to"] for made in call(f"/jobs/{job}/moves")["items"]] == [category(n)]


def largest_papers():
    """Two papers of 100 lines for 100 jobs: one under categories, and one of parts on 100 orders."""
    jobs, _ = add_jobs(100)
    shares = [{"job_id": job, "weight": 1_000_000 - job} for job in jobs]
    shoot = call("/shoots", {"name": "The biggest set", "shares": shares})["id"]
    advance = call(f"/shoots/{shoot}/advances", {"holder": "Karim", "amount": MOST})["id"]
    payee, line = "𐐁" * 200, {"amount": MOST // 100, "description": "د" * 500}
    orders = [
        call(
            f"/shoots/{shoot}/purchase-orders",
            {"payee": payee, "reference": str(n), "category": category(n), "amount": MOST},
        )["id"]
        for n in range(100)
    ]

    for lines, committed in [
        ([{**line, "category": category(n), "shares": shares} for n in range(100)], 100 * MOST),
        ([{**line, "order_id": order, "final": False} for order in orders], 99 * MOST),
    ]:
        body = {"payee": payee, "reference": "5" * 200, "total": MOST, "advance_id": advance}
        paper = call(f"/shoots/{shoot}/papers", {**body, "lines": lines})
        assert sum(portion["amount"] for cost in paper["costs"] for portion in cost["portions"]) == MOST
        assert call(f"/papers/{paper['id']}", copy=1) == paper
        assert (total(jobs, "actual"), total(jobs, "committed")) == (MOST, committed)
        assert call(f"/papers/{paper['id']}/void", {})["status"] == "void"

    assert (total(jobs, "actual"), total(jobs, "committed")) == (0, 100 * MOST)


def backup(job, token=ADMIN):
    """Every item, with each page from the other server."""
    items, after = [], ""
    while after is not None:
        page = call(f"/jobs/{job}/backup?after={after}", token=token, copy=len(items) // 100 % 2)
        items += page["items"]
        after = page.get("next")
    return items


def largest_backup(papers):
    """Papers of 100 lines take each of 500 lines at cost over its limit, in two spellings."""
    (job,), token = add_jobs(1)
    limit = papers // 5 * 10_000_000 - 15_000_000
    lines = [{"category": category(n), "pricing": "reimbursable", "amount": limit} for n in range(500)]
    estimate = call(f"/jobs/{job}/estimates", {"lines": lines})["id"]
    call(f"/estimates/{estimate}/approve", {}, token)
    shoot = call("/shoots", {"name": "The long shoot", "shares": [{"job_id": job, "weight": 1}]})["id"]
    for number in range(papers):
        names = [category(number % 5 * 100 + n).replace("0", "0٠"[number % 2]) for n in range(100)]
        paper = {"payee": "𐐂" * 200, "reference": str(number).rjust(200, "6"), "total": MOST}
        lines = [{"category": name, "amount": MOST // 100} for name in names]
        call(f"/shoots/{shoot}/papers", {**paper, "lines": lines})

    items = backup(job, token)
    assert items == backup(job)
    ids = [item["cost_id"] for item in items]
    assert ids == sorted(set(ids)) and len(ids) == (papers - 5) * 100

    charged = Counter()
    for item in items:
        charged[item["category"]] += item["amount"]
    bill = call(f"/jobs/{job}/bill", token=token)
    assert charged == {line["category"]: line["billable"] for line in bill["lines"]}


def rush_of_papers(count):
    """Each paper is sent to both servers at once, and all of them have a part on the same order."""
    jobs, _ = add_jobs(6)
    shares = [{"job_id": job, "weight": n + 1} for n, job in enumerate(jobs)]
    shoot = call("/shoots", {"name": "The rental house", "shares": shares})["id"]
    ordered = {"payee": "Cairo Rental", "reference": "PO", "category": "set", "amount": 100_000}
    order = call(f"/shoots/{shoot}/purchase-orders", ordered)["id"]
    lines = [{"category": "camera", "amount": 1}, {"order_id": order, "amount": 100, "final": False}]

    def is_taken(n):
        paper = {"payee": "Cairo Rental", "reference": str(n // 2), "total": 101, "lines": lines}
        try:
            return bool(call(f"/shoots/{shoot}/papers", paper, copy=n % 2))
        except AssertionError as refusal:
            assert " 409 " in str(refusal) and '"duplicate"' in str(refusal), refusal
            return False

    with ThreadPoolExecutor(8) as producers:
        assert sum(producers.map(is_taken, range(2 * count))) == count

    call(f"/costs/{order}/match", {"job_id": jobs[0], "category": "decor"})
    assert total(jobs, "actual") == count * 101
    assert total(jobs, "committed") == call(f"/costs/{order}")["remaining"] == 100_000 - count * 100


def rush_of_bills(count):
    """Eight producers enter bills for one shoot at once, half of them against one advance."""
    jobs, _ = add_jobs(6)
    shares = [{"job_id": job, "weight": n + 1} for n, job in enumerate(jobs)]
    shoot = call("/shoots", {"name": "The last night", "shares": shares})["id"]
    advance = call(f"/shoots/{shoot}/advances", {"holder": "Karim", "amount": count // 2 * 101})["id"]

    def enter(n):
        path = f"/advances/{advance}/receipts" if n % 2 else f"/shoots/{shoot}/crew-bills"
        bill = {"payee": "Hassan", "reference": str(n), "category": category(n), "amount": 101}
        call(path, bill, copy=n // 2 % 2)

    with ThreadPoolExecutor(8) as producers:
        list(producers.map(enter, range(count)))

    assert total(jobs, "actual") == count * 101
    for job in jobs:
        assert call(f"/jobs/{job}/close", {})["status"] == "closed"


with open("server.log", "w") as log:
    servers = [
        subprocess.Popen(
            [os.environ["PROGRAM"]],
            env={**os.environ, "PORT": str(port), "ADMIN_TOKEN": ADMIN},
            stderr=log,
        )
        for port in PORTS
    ]
    try:
        for port in PORTS:
            wait_until_up(port)
        largest_inputs()
        largest_refusals()
        largest_correction()
        largest_papers()
        largest_backup(25)
        rush_of_papers(100)
        rush_of_bills(int(os.environ.get("BILLS", 1000)))
    finally:
        for server in servers:
            server.terminate()
            server.wait()
