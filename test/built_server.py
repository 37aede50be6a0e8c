"""What the scripts share: starting the built server, and calling it as its first producer."""
import contextlib
import datetime
import http.client
import json
import os
import subprocess
import time
import uuid

EMAIL, PASSWORD = "producer@example.com", "a-long-test-password"
PORT = int(os.environ["PORT"])
HEADINGS = "Actor\tScene\tCharacter\tDirection\tWording\tSeconds\tShouted"
SHORT_HEADINGS = "Actor\tWording\tSeconds\tShouted"


def usual_row(actor, i, draft):
    """A line of about the usual length, with a cell for each of HEADINGS."""
    return (
        f"Actor {actor}\tThe old harbor at night\tCaptain of the guard\tQuietly, looking away"
        f"\tThis is line {i} of a long part, in draft {draft} of the script.\t10\tno"
    )


def usual_paste(actor):
    """The headings and 10,000 usual rows, which is nearly all that one paste may have."""
    return [HEADINGS] + [usual_row(actor, i, 1) for i in range(10_000)]


def usual_draft(actor, draft):
    """The headings and an actor's 1,000 usual rows. Each draft rewords them all."""
    rows = [f"L{actor}_{i}\t{usual_row(actor, i, draft)}" for i in range(1_000)]
    return [f"ID\t{HEADINGS}"] + rows


class Refused(Exception):
    """Has the export, and the reply's status and body."""


class Client:
    cookie = ""

    def call(self, export, **arguments):
        connection = http.client.HTTPConnection("127.0.0.1", PORT, timeout=60)
        headers = {
            "content-type": "application/json",
            "cookie": self.cookie,
            "idempotency-key": str(uuid.uuid4()),
            "origin": f"http://127.0.0.1:{PORT}",
        }
        body = json.dumps(arguments, ensure_ascii=False).encode()
        connection.request("POST", f"/_calls/{export}", body, headers)
        reply = connection.getresponse()
        body = reply.read()
        if reply.status >= 300:
            raise Refused(export, reply.status, body.decode())
        self.cookie = (reply.getheader("set-cookie") or self.cookie).split(";")[0]
        return json.loads(body) if body else None

    def timed(self, export, **arguments):
        start = time.monotonic()
        result = self.call(export, **arguments)
        seconds = time.monotonic() - start
        print(f"{export}: {seconds * 1000:.0f} ms")
        assert seconds < 10, export
        return result

    def add_actor(self, name, shouting_limit=30):
        return self.call("cast/add", profile={"name": name, "shouting_limit": shouting_limit})

    def book(self, actor_id, days_away=0, minutes=60):
        starts = datetime.datetime.now(datetime.timezone.utc) + datetime.timedelta(days=days_away)
        booking = {"starts": starts.strftime("%Y-%m-%dT%H:%M:%S.%fZ"), "minutes": minutes}
        return self.call("bookings/book", actor_id=actor_id, booking=booking)

    def paste(self, rows):
        """Adds a plain paste, whose first row is its headings. Returns how many lines it added."""
        return self.call("pasting/add", cells="\n".join(rows))["added"]

    def bring_in(self, rows, is_whole_part=False, is_timed=False):
        """Previews and confirms a draft, whose first row is its headings. Returns the preview."""
        call = self.timed if is_timed else self.call
        choices = {"accepted": [], "is_whole_part": is_whole_part}
        draft = {"cells": "\n".join(rows), "choices": choices}
        preview = call("drafts/preview", **draft)
        call("drafts/confirm", **draft, seen=preview["fingerprint"])
        return preview


def sign_in():
    client = Client()
    for _ in range(1_200):
        try:
            client.call("account/sign_in", email=EMAIL, password=PASSWORD)
            return client
        except ConnectionError:
            time.sleep(0.1)
    raise TimeoutError("the server didn't start")


@contextlib.contextmanager
def serving(program):
    settings = dict(os.environ, ADMIN_EMAIL=EMAIL, ADMIN_PASSWORD=PASSWORD)
    server = subprocess.Popen([program], env=settings, stderr=subprocess.DEVNULL)
    try:
        yield sign_in()
    finally:
        server.terminate()
        server.wait()


def check_refused(words, action, *arguments, **named):
    """Runs a call that the server has to refuse, with these words in its message."""
    try:
        action(*arguments, **named)
    except Refused as refusal:
        assert words in refusal.args[2], refusal
        return
    raise AssertionError(f"it wasn't refused with {words!r}")


def open_main_screens(client, line_count):
    """Makes the calls that Overview, Script and Sessions do, and checks that each has every line."""
    tallies = [it["tally"] for it in client.timed("overview/standings")]
    assert sum(it["recorded"] + it["planned"] + it["wont_fit"] for it in tallies) == line_count
    client.timed("cast/list")
    assert client.timed("script_table/page", query={})["total"] == line_count
    client.timed("sessions/upcoming")
    client.timed("sessions/past")
