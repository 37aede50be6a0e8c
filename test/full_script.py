#!/usr/bin/env python3
"""Pastes lines until the script is full, and opens the main screens."""
import os

from built_server import check_refused, open_main_screens, serving

FULL = "past its limit of 250,000 lines"


def cells_for(actor):
    rows = [
        f"Actor {actor}\tThe old harbor at night\tCaptain of the guard\tQuietly, looking away"
        f"\tThis is line {i} of a long part, in draft 1 of the script.\t10\tno"
        for i in range(10_000)
    ]
    return "\n".join(["Actor\tScene\tCharacter\tDirection\tWording\tSeconds\tShouted"] + rows)


with serving(os.environ["PROGRAM"]) as producer:
    for actor in range(26):
        producer.add_actor(f"Actor {actor}")
    for actor in range(25):
        assert producer.call("pasting/add", cells=cells_for(actor))["added"] == 10_000

    check_refused(FULL, producer.call, "pasting/preview", cells=cells_for(25))
    check_refused(FULL, producer.call, "pasting/add", cells=cells_for(25))
    draft = "ID\tActor\tWording\tSeconds\tShouted\nA1\tActor 25\tOne more.\t10\tno"
    check_refused(FULL, producer.call, "drafts/preview", cells=draft, choices={})
    details = producer.call("history/of_line", number=1)["details"]
    check_refused(FULL, producer.call, "script/add", details=details)

    # A full script's lines can still be rewritten.
    change = {"was": details, "now": dict(details, wording="Rewritten.")}
    producer.call("script/revise", number=1, change=change)
    open_main_screens(producer, 250_000)
