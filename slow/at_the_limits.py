#!/usr/bin/env python3
"""Grows a production in each way that it can grow, until the app refuses, and opens the main screens.

The refusal has to name a limit and save nothing. This takes some minutes and a few GB, so the gate
doesn't run it. After `stet build`, run `PROGRAM=tmp/main PORT=8090 slow/at_the_limits.py`, with
the names of any ways to try only those.
"""
import itertools
import os
import sys
import tempfile

sys.path.append(os.path.join(os.path.dirname(__file__), "../test"))
from built_server import (
    HEADINGS,
    SHORT_HEADINGS,
    Refused,
    open_main_screens,
    serving,
    usual_draft,
    usual_paste,
)

LONGEST_NAME = "😀" * 100


def longest(i, length):
    return f"{i}".rjust(length, "😀")


def record_a_session(client, actor_id, minutes):
    session_id = client.book(actor_id, minutes=minutes)
    sheet = client.call("run_sheet/of_session", id=session_id)
    lines = [{"number": it["number"], "heard": it["reading"]} for it in sheet["spoken"]]
    assert client.call("catching_up/tick_all", session_id=session_id, lines=lines)["ticked"] > 0
    client.call("bookings/finish", id=session_id, seen=sheet["summary"]["booking"])


# After each change that's saved, a way yields how many lines that added.


def drafts_of_each_part(client):
    for actor in range(100):
        client.add_actor(f"Actor {actor}")
    for draft in itertools.count(1):
        for actor in range(100):
            client.bring_in(usual_draft(actor, draft))
            yield 1_000 if draft == 1 else 0


def plain_pastes(client):
    for actor in itertools.count():
        client.add_actor(f"Actor {actor}")
        client.paste(usual_paste(actor))
        yield 10_000


def one_part_that_never_fits(client):
    """Every session has to pass over every line, and no two scenes are alike."""
    actor_id = client.add_actor("M")
    for day in range(1, 1_001):
        client.book(actor_id, days_away=day, minutes=1)
    for batch in itertools.count():
        rows = [f"M\t{longest(f'{batch}.{i}', 100)}\t\t\tA\t61\t{i % 2 == 0}" for i in range(2_500)]
        client.paste([HEADINGS] + rows)
        yield 2_500


def shortest_rows(client):
    client.add_actor("M")
    for wording in "ABCDEFGH":
        client.paste([SHORT_HEADINGS] + [f"M\t{wording}\t1"] * 199_000)
        yield 199_000


def longest_lines_all_recorded(client):
    actor_id = client.add_actor(LONGEST_NAME)
    for first in itertools.count(0, 1_200):
        rows = [
            f"L{i}\t{LONGEST_NAME}\t{longest(i, 100)}\t{longest(i, 100)}\t{longest(i, 500)}"
            f"\t{longest(i, 2_000)}\t1\tno"
            for i in range(first, first + 1_200)
        ]
        client.bring_in([f"ID\t{HEADINGS}"] + rows)
        record_a_session(client, actor_id, minutes=20)
        yield 1_200


def shortest_versions(client):
    client.add_actor("M")
    for draft in itertools.count():
        for first in range(0, 250_000, 25_000):
            rows = [f"{i}\tM\t{draft}\t1" for i in range(first, first + 25_000)]
            client.bring_in([f"ID\t{SHORT_HEADINGS}"] + rows)
            yield 25_000 if draft == 0 else 0


def whole_drafts(client, size, wording_length):
    client.add_actor("M")
    for draft in itertools.count():
        rows = [f"L{i}\tM\t{f'{draft}.{i}'.ljust(wording_length, '!')}\t1" for i in range(size)]
        client.bring_in([f"ID\t{SHORT_HEADINGS}"] + rows)
        yield size if draft == 0 else 0


def whole_drafts_of_many_lines(client):
    return whole_drafts(client, 150_000, 85)


def whole_drafts_of_long_lines(client):
    return whole_drafts(client, 7_000, 2_000)


def ever_more_rows(client):
    client.add_actor("M")
    for rows, blanks in [(150_000, 0), (1, 7_900_000), (900_000, 0)]:
        client.bring_in(
            [f"ID\t{SHORT_HEADINGS}"] + [f"{i}\tM\tA\t1" for i in range(rows)] + [""] * blanks
        )
        yield rows if blanks == 0 else 0


def actors(client):
    for i in itertools.count():
        client.add_actor(longest(i, 100))
        yield 0


def sessions(client):
    for i in itertools.count():
        actor_id = client.add_actor(longest(i, 100))
        for day in range(1, 101):
            client.book(actor_id, days_away=day, minutes=1)
            yield 0


def sessions_of_one_actor(client):
    actor_id = client.add_actor("M")
    for day in itertools.count(1):
        client.book(actor_id, days_away=day, minutes=1)
        yield 0


# How many changes each way has to get saved, by the limits in README.md.
WAYS = {
    drafts_of_each_part: 1_349,
    plain_pastes: 25,
    one_part_that_never_fits: 100,
    shortest_rows: 1,
    longest_lines_all_recorded: 23,
    shortest_versions: 118,
    whole_drafts_of_many_lines: 2,
    whole_drafts_of_long_lines: 5,
    ever_more_rows: 2,
    actors: 2_000,
    sessions: 20_000,
    sessions_of_one_actor: 1_000,
}


def grow(client, way):
    """Returns how many lines the script had before the change that was refused."""
    added = []
    try:
        for count in way(client):
            added.append(count)
    except Refused as refusal:
        _, status, body = refusal.args
        print(body)
        assert status in [400, 409] and "limit" in body and "Nothing was saved." in body
    assert len(added) == WAYS[way], len(added)
    return sum(added)


for way in [it for it in WAYS if it.__name__ in sys.argv or len(sys.argv) == 1]:
    print(f"== {way.__name__}")
    with tempfile.TemporaryDirectory() as os.environ["DATA"]:
        with serving(os.environ["PROGRAM"]) as producer:
            line_count = grow(producer, way)
        with serving(os.environ["PROGRAM"]) as producer:
            open_main_screens(producer, line_count)
            for sort in ["scene", "actor", "status"]:
                producer.timed("script_table/page", query={"sort": sort, "page_size": 1_000})
            producer.timed("script_table/page", query={"search": "a 1 #"})
