#!/usr/bin/env python3
"""Upgrades from real older builds, which it builds from git, and follows README.md's remedies.

Run it from the project's top, after `stet build`. It makes a schema for each case in this database:

    DATA=$(mktemp -d) kit/bin/with-database slow/upgrades.py
"""
import json
import os
import subprocess
import tempfile
import urllib.error
import urllib.request
import uuid
from contextlib import contextmanager

ADMIN = "a-long-token-for-this-script"
PORT = os.environ.get("PORT", "8190")
DATABASE = os.environ["DATABASE_URL"]
NEW = "tmp/main"


def build(commit, folder):
    os.mkdir(source := f"{folder}/{commit}")
    archive = subprocess.run(["git", "archive", commit], check=True, capture_output=True).stdout
    subprocess.run(["tar", "x"], input=archive, cwd=source, check=True)
    subprocess.run(["stet", "build"], cwd=source, check=True, capture_output=True)
    return f"{source}/tmp/main"


def psql(statement):
    command = ["psql", DATABASE, "-v", "ON_ERROR_STOP=1"]
    env = {**os.environ, "PGOPTIONS": f"-c search_path={schema}"}
    return subprocess.run(command, input=statement, env=env, capture_output=True, text=True)


def settings():
    url = f"{DATABASE}{'&' if '?' in DATABASE else '?'}schema={schema}"
    return {**os.environ, "PORT": PORT, "ADMIN_TOKEN": ADMIN, "DATABASE_URL": url}


@contextmanager
def serving(program):
    with subprocess.Popen([program], env=settings(), stdout=subprocess.PIPE, stderr=subprocess.DEVNULL) as server:
        try:
            assert server.stdout.readline().startswith(b"ready"), f"{program} didn't start"
            yield
        finally:
            server.terminate()


def refusal(program):
    ended = subprocess.run([program], env=settings(), capture_output=True, text=True, timeout=60)
    assert ended.returncode == 2, ended
    return ended.stderr


def call(path, body=None, token=ADMIN):
    data = None if body is None else json.dumps(body).encode()
    headers = {"authorization": f"Bearer {token}", "content-type": "application/json"}
    try:
        reply = urllib.request.urlopen(urllib.request.Request(f"http://127.0.0.1:{PORT}{path}", data, headers))
    except urllib.error.HTTPError as error:
        reply = error
    with reply:
        return json.loads(reply.read())


def bill(payee, reference, category="crew", amount=900):
    """The new cost's id, or else the refusal's code."""
    body = {"payee": payee, "reference": reference, "category": category, "amount": amount}
    reply = call("/shoots/1/crew-bills", body)
    return reply.get("id") or reply["code"]


def void(cost):
    assert call(f"/costs/{cost}/void", {})["status"] == "void"


def billed():
    return call("/jobs/1/bill")["total"]


@contextmanager
def new_agency(lines=(("crew", "reimbursable", 50_000),)):
    """The oldest build serves an empty schema, and gets one job with this approved estimate."""
    global schema
    schema = f"case_{uuid.uuid4().hex}"
    assert psql(f"create schema {schema}").returncode == 0
    with serving(OLDEST):
        call("/clients", {"name": "Nile Dairy"})
        call("/accounts", {"name": "Salma", "role": "client", "client_id": 1})
        call("/jobs", {"client_id": 1, "name": "Suhoor yoghurt"})
        call("/shoots", {"name": "Studio Misr", "shares": [{"job_id": 1, "weight": 1}]})
        call("/jobs/1/estimates", {"lines": [dict(zip(["category", "pricing", "amount"], line)) for line in lines]})
        assert call("/estimates/1/approve", {}, call("/accounts/2/token", {})["token"])["status"] == "approved"
        yield


def entered_after_a_refusal(refuser, payee, reference):
    with new_agency():
        assert [bill("أحمد", "41"), bill("احمد", "41")] == [1, 2]
    refusal(refuser)
    with serving(OLDEST):
        void(2)
        assert bill(payee, reference) == 3
    with serving(NEW):
        assert (bill(payee, reference), billed()) == ("duplicate", 1800)


def sent_again_after_a_refusal(refuser, last_served):
    with new_agency():
        assert [bill("أحمد", "41"), bill("احمد", "41"), bill("حسن", "۱۹")] == [1, 2, 3]
    refusal(refuser)
    with serving(OLDEST):
        void(2)
        assert bill("حسن", "۱۹") == ("duplicate" if refuser == NEW else 4)
    if refuser != NEW:
        with serving(last_served):
            assert billed() == 2700
        assert 'These costs are one bill: "3 and 4"' in refusal(NEW)
        with serving(last_served):
            void(4)
    with serving(NEW):
        assert (bill("حسن", "۱۹"), billed()) == ("duplicate", 1800)


def never_refused(last_served):
    with new_agency():
        assert bill("१२", "7") == 1
    with serving(last_served):
        assert billed() == 900
    with serving(NEW):
        assert (bill("१२", "7"), billed()) == ("duplicate", 900)


def renamed_line():
    with new_agency([("إضاءة", "fixed", 1000), ("اضاءه", "reimbursable", 500)]):
        assert billed() == 1000
    refusal(NEW)
    with open("README.md") as readme:
        assert psql(readme.read().split("```sql\n")[1].split("```")[0]).returncode == 0
    with serving(NEW):
        assert (bill("حسن", "1", "lamps", 200), billed()) == (1, 1200)
    assert "line_is_final" in psql("update estimate_line set category = 'set' where position = 1").stderr


def rare_symbol_joins_its_letter():
    """README.md warns of this. The migrations' own copy of the rule takes the two to differ."""
    with new_agency([("\u03d2", "fixed", 1000), ("υ", "reimbursable", 500)]):
        assert billed() == 1000
    with serving(NEW):
        assert billed() == 1500


with tempfile.TemporaryDirectory() as builds:
    # LATER has today's rule of spelling, but only applied it to saved bills by its migrations.
    OLDEST, LATER = build("e99ec53", builds), build("9cf1644", builds)
    for refused_by in [NEW, LATER]:
        for spelling in [("حسن", "۱۹"), ("حسن\u200f", "19"), ("\ufea3\ufeb4\ufee6", "19")]:
            entered_after_a_refusal(refused_by, *spelling)
    sent_again_after_a_refusal(NEW, OLDEST)
    for old in [OLDEST, LATER]:
        sent_again_after_a_refusal(LATER, old)
        never_refused(old)
    renamed_line()
    rare_symbol_joins_its_letter()
    print("passed")
