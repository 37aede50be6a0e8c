#!/usr/bin/env python3
"""Runs the built server with a large game's script: 20,000 lines, 20 actors and 200 sessions.

It checks the totals, and prints how long the heaviest calls take.
"""
import datetime
import http.client
import json
import os
import subprocess
import time
import uuid

ACTORS, LINES_EACH, SESSIONS_EACH = 20, 1_000, 10
EMAIL, PASSWORD = "producer@example.com", "a-long-test-password"
PORT = int(os.environ["PORT"])


class Client:
    cookie = ""

    def call(self, export, **arguments):
        connection = http.client.HTTPConnection("127.0.0.1", PORT, timeout=60)
        headers = {
            "content-type": "application/json",
            "cookie": self.cookie,
            "idempotency-key": str(uuid.uuid4()),
            "origin": f"http://127.0.0.1:{PORT}",
        }
        connection.request("POST", f"/_calls/{export}", json.dumps(arguments), headers)
        reply = connection.getresponse()
        body = reply.read()
        assert reply.status < 300, (export, reply.status, body)
        self.cookie = (reply.getheader("set-cookie") or self.cookie).split(";")[0]
        return json.loads(body) if body else None

    def timed(self, export, **arguments):
        start = time.monotonic()
        result = self.call(export, **arguments)
        print(f"{export}: {(time.monotonic() - start) * 1000:.0f} ms")
        return result


def sign_in():
    client = Client()
    for _ in range(300):
        try:
            client.call("account/sign_in", email=EMAIL, password=PASSWORD)
            return client
        except ConnectionError:
            time.sleep(0.1)
    raise TimeoutError("the server didn't start")


def add_actor(client, name):
    """Gives them 10-second lines, of which one in five is shouted. Returns their last session."""
    actor_id = client.call("cast/add", profile={"name": name, "shouting_limit": 150})
    rows = [
        f"{name}\tThis is line {i} of a long part, of about the usual length.\t10\t{i % 5 == 0}"
        for i in range(LINES_EACH)
    ]
    client.call("pasting/add", cells="\n".join(["Actor\tWording\tSeconds\tShouted"] + rows))
    for day in range(1, SESSIONS_EACH + 1):
        starts = datetime.datetime.now(datetime.timezone.utc) + datetime.timedelta(days=day)
        booking = {"starts": starts.strftime("%Y-%m-%dT%H:%M:%SZ"), "minutes": 20}
        session_id = client.call("bookings/book", actor_id=actor_id, booking=booking)
    return session_id


def check(client):
    for i in range(ACTORS):
        session_id = add_actor(client, f"Actor {i}")

    # Ten sessions hold 15 shouts each, which leaves 50 of the 200. All the talk fits in the first eight.
    for standing in client.timed("overview/standings"):
        assert standing["tally"] == {"recorded": 0, "planned": 950, "wont_fit": 50, "retakes": 0}
    assert len(client.timed("sessions/upcoming")) == ACTORS * SESSIONS_EACH
    sheet = client.timed("run_sheet/of_session", id=session_id)
    assert (len(sheet["spoken"]), len(sheet["shouted"])) == (0, 15)
    assert client.timed("run_sheet/other_lines", id=session_id, search="")["total"] == 985
    assert client.timed("script_table/page", query={})["total"] == ACTORS * LINES_EACH
    found = client.timed("script_table/page", query={"search": "usual 999 #20000", "sort": "actor"})
    assert [row["number"] for row in found["rows"]] == [20_000]
    check_question(client, session_id)


def check_question(client, session_id):
    """Rewrites the last line 200 times, at the longest wording, in the day before its session."""
    number = ACTORS * LINES_EACH
    assert client.timed("ticks/question", session_id=session_id, number=number) is None
    details = client.call("history/of_line", number=number)["details"]
    now = datetime.datetime.now(datetime.timezone.utc).strftime("%Y-%m-%dT%H:%M:%SZ")
    today = client.call("bookings/book", actor_id=details["actor_id"], booking={"starts": now})
    wordings = [details["wording"]]
    for i in range(200):
        wordings.append(f"Draft {i}".ljust(2_000, "!"))
        change = {"was": details, "now": dict(details, wording=wordings[-1])}
        details = client.call("script/revise", number=number, change=change)
    question = client.timed("ticks/question", session_id=today, number=number)
    assert [it["wording"] for it in question["others"] + [question["current"]]] == wordings
    client.timed("run_sheet/of_session", id=today)


settings = dict(os.environ, ADMIN_EMAIL=EMAIL, ADMIN_PASSWORD=PASSWORD)
server = subprocess.Popen([os.environ["PROGRAM"]], env=settings, stderr=subprocess.DEVNULL)
try:
    check(sign_in())
finally:
    server.terminate()
    server.wait()
