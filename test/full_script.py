#!/usr/bin/env python3
"""Pastes lines until the script is full, and opens the main screens."""
import os

from built_server import Refused, open_main_screens, serving


def cells_for(actor):
    rows = [
        f"Actor {actor}\tThe old harbor at night\tCaptain of the guard\tQuietly, looking away"
        f"\tThis is line {i} of a long part, in draft 1 of the script.\t10\tno"
        for i in range(10_000)
    ]
    return "\n".join(["Actor\tScene\tCharacter\tDirection\tWording\tSeconds\tShouted"] + rows)


def check_refused(client, export, **arguments):
    try:
        client.call(export, **arguments)
    except Refused as refusal:
        assert "past its limit of 250,000 lines" in refusal.args[2], refusal
        return
    raise AssertionError(f"{export} wasn't refused")


with serving(os.environ["PROGRAM"]) as producer:
    for actor in range(26):
        producer.add_actor(f"Actor {actor}")
    for actor in range(25):
        assert producer.call("pasting/add", cells=cells_for(actor))["added"] == 10_000

    check_refused(producer, "pasting/preview", cells=cells_for(25))
    check_refused(producer, "pasting/add", cells=cells_for(25))
    draft = "ID\tActor\tWording\tSeconds\tShouted\nA1\tActor 25\tOne more.\t10\tno"
    check_refused(producer, "drafts/preview", cells=draft, choices={})
    details = producer.call("history/of_line", number=1)["details"]
    check_refused(producer, "script/add", details=details)

    # A full script's lines can still be rewritten.
    change = {"was": details, "now": dict(details, wording="Rewritten.")}
    producer.call("script/revise", number=1, change=change)
    open_main_screens(producer, 250_000)
