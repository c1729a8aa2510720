#!/usr/bin/env python3
# Books every meter of a large office on the built server, moves readings, and times the preview and
# the desk. stet runs this with the program's path in PROGRAM and a free port in PORT.
import contextlib
import datetime
import http.client
import json
import os
import socket
import subprocess
import tempfile
import time
import uuid

PORT = int(os.environ["PORT"])
ADMIN = {"email": "admin@example.com", "password": "a-password-for-tests"}
SECONDS_ALLOWED = 5

# The server goes by the real clock, so a Monday that's one to two weeks off stands for 1 March 2027.
TODAY = datetime.date.today()
SHIFT = TODAY + datetime.timedelta(14 - TODAY.weekday()) - datetime.date(2027, 3, 1)


def on(month_and_day):
    return str(datetime.date.fromisoformat(f"2027-{month_and_day}") + SHIFT)


def span(first, last):
    return {"first": on(first), "last": on(last)}


class Office:
    """Every round is read on 9 March and 9 April. The homes are on each round in turn, and each has
    its own meter booked for 5 March to 13 April."""

    def __init__(self, meter_count, round_count):
        self.cookie = ""
        self.call("account/sign_in", **ADMIN)
        self.tags = [f"CM-{i:03}" for i in range(meter_count)]
        for number in range(1, round_count + 1):
            self.call("rounds/add", name=f"Round {number}", day=on("03-09"))
            if self.reading(number, 1)["day"] != on("04-09"):
                self.move(number, 1, "04-09")
        for i, tag in enumerate(self.tags):
            self.add_meter(tag)
            stamp = self.open_case(str(100000 + i), 1 + i % round_count)
            slot = {"period": 0, "readings": span("03-09", "04-09"), "needed": span("03-05", "04-13")}
            self.call("bookings/book", seen=stamp, choice={"slot": slot, "instrument": tag})

    def call(self, route, /, **arguments):
        headers = {
            "Content-Type": "application/json",
            "Cookie": self.cookie,
            "Idempotency-Key": str(uuid.uuid4()),
        }
        with contextlib.closing(http.client.HTTPConnection("127.0.0.1", PORT, timeout=60)) as connection:
            connection.request("POST", f"/_calls/{route}", json.dumps(arguments), headers)
            response = connection.getresponse()
            body = response.read()
        assert response.status < 300, f"{route}: {response.status} {body[:300]}"
        if not self.cookie:
            cookies = response.headers.get_all("Set-Cookie")
            self.cookie = "; ".join(cookie.split(";")[0] for cookie in cookies)
        return json.loads(body or "null")

    def timed(self, route, /, **arguments):
        started = time.monotonic()
        answer = self.call(route, **arguments)
        seconds = time.monotonic() - started
        print(f"{len(self.tags)} meters: {route} took {seconds:.2f} s", flush=True)
        assert seconds < SECONDS_ALLOWED, f"{route} took {seconds:.1f} s"
        return answer

    def add_meter(self, tag):
        dates = {"done": str(TODAY - datetime.timedelta(7)), "due": on("12-31")}
        self.call("workshop/add", new={"tag": tag, "model": "Test", "supply": "single_phase", **dates})

    def open_case(self, account, round):
        details = {"holder": account, "address": "1 High Street", "round": round}
        self.call("households/add", number=account, details=details)
        request = {"amount": "50.00", "complaint": "The bill has doubled.", "period": 0}
        return {"id": self.call("requests/open", number=account, request=request), "revision": 1, "readings": []}

    def reading(self, round, index):
        return self.call("rounds/upcoming", number=round)["readings"][index]

    def move(self, round, index, day):
        self.call("rounds/move_reading", seen=self.reading(round, index), day=on(day))


@contextlib.contextmanager
def server():
    with tempfile.TemporaryDirectory() as folder:
        settings = {"DATA": f"{folder}/data", "ADMIN_EMAIL": ADMIN["email"], "ADMIN_PASSWORD": ADMIN["password"]}
        process = subprocess.Popen([os.environ["PROGRAM"]], env={**os.environ, **settings}, stderr=subprocess.DEVNULL)
        try:
            while not is_listening():
                assert process.poll() is None, "the server didn't start"
                time.sleep(0.05)
            yield
        finally:
            process.kill()
            process.wait()


def is_listening():
    with socket.socket() as probe:
        return probe.connect_ex(("127.0.0.1", PORT)) == 0


def check_keep_their_meters(problems, tags, needed):
    assert sorted(problem["booking"]["instrument"] for problem in problems) == tags
    for problem in problems:
        first = problem["remedies"][0]
        assert first["instrument"] == problem["booking"]["instrument"] and "swap" not in first, first
        assert first["slot"]["needed"] == needed, first


def move_each_reading(office, tags_on_first_round):
    for index, usual, moved, needed in [
        (1, "04-09", "04-13", span("03-05", "04-15")),
        (0, "03-09", "03-05", span("03-03", "04-13")),
    ]:
        preview = office.timed("desk/preview_move", reading=office.reading(1, index), day=on(moved))
        _, uncovered = preview["possible"]
        check_keep_their_meters(uncovered, tags_on_first_round, needed)
        office.move(1, index, moved)
        check_keep_their_meters(office.timed("desk/problems"), tags_on_first_round, needed)
        office.move(1, index, usual)


def check_remedies(office, loan_count, needed):
    problems = office.timed("desk/problems")
    assert len(problems) == loan_count
    for problem in problems:
        assert [remedy["slot"]["needed"] for remedy in problem["remedies"]] == [needed] * 3, problem


def search_the_whole_stock(office):
    """A swap is hardest to find when there's none, or when only the last meter allows it."""
    for round in range(1, 11):
        office.move(round, 1, "04-13")
    check_remedies(office, 1000, span("03-05", "04-15"))

    # A faulty meter can't be given to another home, so nothing is free until the readings after next.
    listings = [diary["listing"] for diary in office.call("catalog/chart", weeks=0)["diaries"]]
    for listing in listings[:500]:
        office.call("workshop/withdraw", seen=listing, fault="Cracked cover")
    problems = office.timed("desk/problems")
    assert [problem["remedies"][0]["slot"]["period"] for problem in problems] == [2] * 500 + [0] * 500

    waiting = office.open_case("200000", round=1)
    sheet = office.timed("planner/plan", id=waiting["id"])["sheets"][0]
    assert all("blocked" in offer["verdict"] for offer in sheet["offers"])

    office.call("bookings/cancel", seen=office.call("cases/one", id="100999-1")["stamp"])
    check_remedies(office, 999, span("03-05", "04-15"))
    sheet = office.timed("planner/plan", id=waiting["id"])["sheets"][0]
    assert [offer["verdict"]["swap"]["to"] for offer in sheet["offers"][500:999]] == ["CM-999"] * 499


with server():
    office = Office(meter_count=400, round_count=1)
    move_each_reading(office, office.tags)

with server():
    office = Office(meter_count=1000, round_count=10)
    move_each_reading(office, office.tags[::10])
    search_the_whole_stock(office)
