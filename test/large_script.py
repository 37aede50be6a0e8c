#!/usr/bin/env python3
"""Runs the built server with a large game's script: 20,000 lines, 20 actors and 200 sessions.

It checks the totals, and prints how long the heaviest calls take. To try an upgrade, set
EARLIER_PROGRAM to an older build, which then saves the script that the drafts start from.
"""
import os

from built_server import SHORT_HEADINGS, serving

ACTORS, LINES_EACH, SESSIONS_EACH = 20, 1_000, 10


def first_wording(i):
    return f"This is line {i} of a long part, of about the usual length."


def add_part(client, name):
    """Adds an actor with 10-second lines, one in five shouted. Returns their last session."""
    actor_id = client.add_actor(name, shouting_limit=150)
    rows = [f"{name}\t{first_wording(i)}\t10\t{i % 5 == 0}" for i in range(LINES_EACH)]
    client.paste([SHORT_HEADINGS] + rows)
    for day in range(1, SESSIONS_EACH + 1):
        session_id = client.book(actor_id, days_away=day, minutes=20)
    return session_id


def check(client):
    for i in range(ACTORS):
        session_id = add_part(client, f"Actor {i}")

    # Ten sessions hold 15 shouts each, which leaves 50 of the 200. All the talk fits in the first eight.
    for standing in client.timed("overview/standings"):
        assert standing["tally"] == {"recorded": 0, "planned": 950, "wont_fit": 50, "retakes": 0}
    assert len(client.timed("sessions/upcoming")) == ACTORS * SESSIONS_EACH
    sheet = client.timed("run_sheet/of_session", id=session_id)
    assert (len(sheet["spoken"]), len(sheet["shouted"])) == (0, 15)
    others = client.timed("run_sheet/other_lines", id=session_id, search="")
    assert (len(others["lines"]), others["dropped"], others["total"]) == (30, [], 985)
    assert client.timed("script_table/page", query={})["total"] == ACTORS * LINES_EACH
    found = client.timed("script_table/page", query={"search": "usual 999 #20000", "sort": "actor"})
    assert [row["number"] for row in found["rows"]] == [20_000]
    check_question(client, session_id)
    record_and_cut(client)


def check_question(client, session_id):
    """Rewrites the last line 200 times, at the longest wording, in the day before its session."""
    number = ACTORS * LINES_EACH
    assert client.timed("ticks/question", session_id=session_id, number=number) is None
    details = client.call("history/of_line", number=number)["details"]
    today = client.book(details["actor_id"])
    wordings = [details["wording"]]
    for i in range(200):
        wordings.append(f"Draft {i}".ljust(2_000, "!"))
        change = {"was": details, "now": dict(details, wording=wordings[-1])}
        details = client.call("script/revise", number=number, change=change)
    question = client.timed("ticks/question", session_id=today, number=number)
    assert [it["wording"] for it in question["others"] + [question["current"]]] == wordings
    client.timed("run_sheet/of_session", id=today)


def record_and_cut(client):
    """Records lines 1 to 3, and cuts line 4."""
    lines = [client.call("history/of_line", number=number)["details"] for number in range(1, 5)]
    today = client.book(lines[0]["actor_id"])
    for number, details in enumerate(lines[:3], start=1):
        heard = {key: details[key] for key in ["actor_id", "wording", "is_shouted"]}
        client.call("ticks/tick", session_id=today, number=number, heard=heard)
    client.call("script/set_cut", number=4, seen=lines[3], is_cut=True)


def second_wording(i):
    return f"Line {i} has been reworded." if i % 10 == 0 else first_wording(i)


def redraft(client, wording_of):
    """Confirms a draft of the whole script, which is over 2 MB. Returns what its preview counted."""
    rows = [
        f"vo_main_quest_actor_{actor}.line_{i}\tActor {actor}\t{wording_of(i)}\t10\t{i % 5 == 0}"
        for actor in range(ACTORS)
        for i in range(LINES_EACH)
    ]
    preview = client.bring_in([f"ID\t{SHORT_HEADINGS}"] + rows, is_whole_part=True, is_timed=True)
    changes = preview["changes"].items()
    return {name: it if name == "unchanged" else len(it) for name, it in changes if it}


def first_lines(client):
    rows = client.timed("script_table/page", query={})["rows"][:4]
    return [(row.get("id"), row["status"]) for row in rows]


def check_drafts(client):
    assert first_lines(client) == [(None, "recorded")] * 3 + [(None, "cut")]

    # Line 4 is held back since it's cut, and the last line since it has been rewritten.
    assert redraft(client, first_wording) == {"given_id": 20_000, "held": 2}
    assert redraft(client, second_wording) == {"changed": 2_000, "held": 2, "unchanged": 17_998}


def check_saved(client):
    ids = [f"vo_main_quest_actor_0.line_{i}" for i in range(4)]
    assert first_lines(client) == list(zip(ids, ["retake", "recorded", "recorded", "cut"]))
    assert client.timed("script_table/page", query={"search": "vo_main"})["total"] == 20_000
    assert redraft(client, second_wording) == {"held": 2, "unchanged": 19_998}


def tick_whole_list(client, name, wordings, seconds):
    """Gives a new actor these lines, and ticks down to the last. Returns their session."""
    actor_id = client.add_actor(name)
    rows = [f"{name}\t{wording}\t{seconds}\tno" for wording in wordings]
    for at in range(0, len(rows), 100):
        client.paste([SHORT_HEADINGS] + rows[at : at + 100])
    session_id = client.book(actor_id, minutes=len(rows) * seconds // 60 + 1)
    shown = client.call("run_sheet/of_session", id=session_id)["spoken"]
    lines = [{"number": line["number"], "heard": line["reading"]} for line in shown]
    report = client.timed("catching_up/tick_all", session_id=session_id, lines=lines)
    assert report == {"ticked": len(rows), "still_to_tick": []}
    return session_id


def tick_long_lists(client):
    """The first is over 2 MB, and the second lasts nearly 12 hours. Returns each one's size."""
    longest = [f"{i} ".ljust(2_000, "é") for i in range(700)]
    return {
        tick_whole_list(client, "Mara", longest, 10): 700,
        tick_whole_list(client, "Theo", map(first_wording, range(14_000)), 3): 14_000,
    }


def check_ticked(client, sizes):
    for session_id, size in sizes.items():
        shown = client.timed("run_sheet/of_session", id=session_id)["spoken"]
        assert [line["is_ticked"] for line in shown] == [True] * size


with serving(os.environ.get("EARLIER_PROGRAM", os.environ["PROGRAM"])) as producer:
    check(producer)
with serving(os.environ["PROGRAM"]) as producer:
    check_drafts(producer)
with serving(os.environ["PROGRAM"]) as producer:
    check_saved(producer)
    ticked = tick_long_lists(producer)
with serving(os.environ["PROGRAM"]) as producer:
    check_ticked(producer, ticked)
