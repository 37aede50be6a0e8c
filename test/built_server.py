"""What the scripts share: starting the built server, and calling it as its first producer."""
import contextlib
import http.client
import json
import os
import subprocess
import time
import uuid

EMAIL, PASSWORD = "producer@example.com", "a-long-test-password"
PORT = int(os.environ["PORT"])


class Refused(Exception):
    """Has the export, and the reply's status and body."""


class Client:
    cookie = ""

    def call(self, export, **arguments):
        connection = http.client.HTTPConnection("127.0.0.1", PORT, timeout=60)
        headers = {
            "content-type": "application/json",
            "cookie": self.cookie,
            "idempotency-key": str(uuid.uuid4()),
            "origin": f"http://127.0.0.1:{PORT}",
        }
        body = json.dumps(arguments, ensure_ascii=False).encode()
        connection.request("POST", f"/_calls/{export}", body, headers)
        reply = connection.getresponse()
        body = reply.read()
        if reply.status >= 300:
            raise Refused(export, reply.status, body.decode())
        self.cookie = (reply.getheader("set-cookie") or self.cookie).split(";")[0]
        return json.loads(body) if body else None

    def timed(self, export, **arguments):
        start = time.monotonic()
        result = self.call(export, **arguments)
        seconds = time.monotonic() - start
        print(f"{export}: {seconds * 1000:.0f} ms")
        assert seconds < 10, export
        return result

    def add_actor(self, name):
        return self.call("cast/add", profile={"name": name, "shouting_limit": 30})

    def bring_in(self, rows):
        """Previews and confirms a draft, whose first row is its headings."""
        draft = {"cells": "\n".join(rows), "choices": {"accepted": [], "is_whole_part": False}}
        self.call("drafts/confirm", **draft, seen=self.call("drafts/preview", **draft)["fingerprint"])


def sign_in():
    client = Client()
    for _ in range(1_200):
        try:
            client.call("account/sign_in", email=EMAIL, password=PASSWORD)
            return client
        except ConnectionError:
            time.sleep(0.1)
    raise TimeoutError("the server didn't start")


@contextlib.contextmanager
def serving(program):
    settings = dict(os.environ, ADMIN_EMAIL=EMAIL, ADMIN_PASSWORD=PASSWORD)
    server = subprocess.Popen([program], env=settings, stderr=subprocess.DEVNULL)
    try:
        yield sign_in()
    finally:
        server.terminate()
        server.wait()


def check_refused(words, action, *arguments, **named):
    """Runs a call that the server has to refuse, with these words in its message."""
    try:
        action(*arguments, **named)
    except Refused as refusal:
        assert words in refusal.args[2], refusal
        return
    raise AssertionError(f"it wasn't refused with {words!r}")


def open_main_screens(client, line_count):
    """Makes the calls that Overview, Script and Sessions do, and checks that each has every line."""
    tallies = [it["tally"] for it in client.timed("overview/standings")]
    assert sum(it["recorded"] + it["planned"] + it["wont_fit"] for it in tallies) == line_count
    client.timed("cast/list")
    assert client.timed("script_table/page", query={})["total"] == line_count
    client.timed("sessions/upcoming")
    client.timed("sessions/past")
