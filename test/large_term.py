#!/usr/bin/env python3
"""Runs the built server on a term of 300 duties in one long chain, which takes the most rounds."""
import contextlib
import http.cookiejar
import json
import os
import subprocess
import time
import urllib.error
import urllib.request
import uuid

COUNT = 300
HALF = COUNT // 2
URL = os.environ["URL"]
HEAD = {"email": "head@example.com", "password": "a long enough password"}
browser = urllib.request.build_opener(
    urllib.request.ProxyHandler({}), urllib.request.HTTPCookieProcessor(http.cookiejar.CookieJar())
)


@contextlib.contextmanager
def server(**settings):
    """Ends the server with a kill, so that the next one has only what had reached the disk."""
    process = subprocess.Popen(
        [os.environ["PROGRAM"]], env={**os.environ, **settings}, stderr=subprocess.DEVNULL
    )
    try:
        wait_until_serving()
        yield
    finally:
        process.kill()
        process.wait()


def wait_until_serving():
    for _ in range(300):
        with contextlib.suppress(OSError):
            return browser.open(f"{URL}/healthz", timeout=5)
        time.sleep(0.1)
    raise SystemExit("the server didn't start")


def call(export, **arguments):
    headers = {"content-type": "application/json", "origin": URL, "idempotency-key": uuid.uuid4().hex}
    request = urllib.request.Request(f"{URL}/_calls/{export}", json.dumps(arguments).encode(), headers)
    return json.loads(browser.open(request, timeout=30).read() or "null")


def offer(term, duty, condition):
    call("offers/make", term_id=term, duty_id=duty, seen=0, pledge={"conditions": [condition]})


def entries(term):
    return call("boards/of_term", term_id=term)["entries"]


with server():
    pass  # It starts with no settings and no data.

with server(ADMIN_EMAIL=HEAD["email"], ADMIN_PASSWORD=HEAD["password"]):
    call("account/sign_in", **HEAD)
    term = call("terms/start", name="Autumn")
    for number in range(1, COUNT + 1):
        call("duties/add", term_id=term, duty={"title": f"Duty {number:03}", "hours": 10})
    for duty in range(1, COUNT):
        offer(term, duty, duty + 1)
    rounds = [entry.get("set_aside_in") for entry in entries(term)]
    assert rounds == [*range(COUNT - 1, 0, -1), None], rounds

    offer(term, COUNT, 1)  # This closes the circle.
    call("decisions/adopt", term_id=term, seen=COUNT)

with server():
    assert [entry["status"] for entry in entries(term)] == ["adopted"] * COUNT

    # Every offer relies on every other, so a release unwinds the circle one link at a time.
    call("account/sign_in", **HEAD)
    call("decisions/release", term_id=term, duty_id=COUNT, seen=COUNT + 1, reason="On leave.")
    assert [entry["status"] for entry in entries(term)] == ["blocked"] * (COUNT - 1) + ["vacant"]

    offer(term, COUNT, 1)
    call("decisions/adopt", term_id=term, seen=COUNT + 3)
    leaver = call("account/me")["id"]

# A second head disables the first, and makes an offer that relies on the whole circle.
with server(ADMIN_EMAIL="next@example.com", ADMIN_PASSWORD=HEAD["password"]):
    call("account/sign_in", email="next@example.com", password=HEAD["password"])
    call("people/set_disabled", id=leaver, is_disabled=True)
    assert call("boards/absences", term_id=term) == {leaver: "disabled"}
    offer(term, call("duties/add", term_id=term, duty={"title": "Tea", "hours": 1}), 1)
    try:
        call("decisions/adopt", term_id=term, seen=COUNT + 5)
        raise SystemExit("the adoption wasn't refused")
    except urllib.error.HTTPError as refusal:
        assert json.load(refusal)["message"].count("Release them from Duty") == COUNT

    # A handover that would rely on the rest of the circle is refused. One that wouldn't renumbers it.
    mine = call("account/me")["id"]
    for duty in range(1, COUNT + 1):
        named = [] if duty == COUNT else [duty + 1]
        call("standbys/make", term_id=term, duty_id=duty, seen=0, pledge={"conditions": named})
    handover = dict(term_id=term, lecturer_id=mine, seen=2 * COUNT + 5, reason="They have left.")
    try:
        call("decisions/bring_in", duty_id=1, **handover)
        raise SystemExit("the handover wasn't refused")
    except urllib.error.HTTPError as refusal:
        assert json.load(refusal)["message"].count("account is disabled") == COUNT - 1
    call("decisions/bring_in", duty_id=COUNT, **handover)

with server():
    assert [entry.get("adopted_in") for entry in entries(term)] == [3] * COUNT + [None]
    assert [len(entry["standbys"]) for entry in entries(term)] == [1] * (COUNT - 1) + [0, 0]

    # In a new chain, holding back the last offer would strand all the others, and the first half none.
    call("account/sign_in", email="next@example.com", password=HEAD["password"])
    term = call("terms/start", name="Spring")
    for number in range(1, COUNT + 1):
        call("duties/add", term_id=term, duty={"title": f"Duty {number:03}", "hours": 10})
    for duty in range(1, COUNT):
        offer(term, duty, duty + 1)
    call("offers/make", term_id=term, duty_id=COUNT, seen=0, pledge={})
    try:
        call("decisions/adopt", term_id=term, seen=COUNT, held_back=[COUNT])
        raise SystemExit("the adoption wasn't refused")
    except urllib.error.HTTPError as refusal:
        assert json.load(refusal)["message"].split("without")[0].count("Duty") == COUNT - 1
    call("decisions/adopt", term_id=term, seen=COUNT, held_back=[*range(1, HALF + 1)])

with server():
    assert [entry["status"] for entry in entries(term)] == ["standing"] * HALF + ["adopted"] * HALF
