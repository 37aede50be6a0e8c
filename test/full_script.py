#!/usr/bin/env python3
"""Pastes lines until the script is full, and opens the main screens."""
import os

from built_server import SHORT_HEADINGS, check_refused, open_main_screens, serving, usual_paste

FULL = "past its limit of 250,000 lines"

with serving(os.environ["PROGRAM"]) as producer:
    for actor in range(26):
        producer.add_actor(f"Actor {actor}")
    for actor in range(25):
        assert producer.paste(usual_paste(actor)) == 10_000

    check_refused(FULL, producer.call, "pasting/preview", cells="\n".join(usual_paste(25)))
    check_refused(FULL, producer.paste, usual_paste(25))
    draft = f"ID\t{SHORT_HEADINGS}\nA1\tActor 25\tOne more.\t10\tno"
    check_refused(FULL, producer.call, "drafts/preview", cells=draft, choices={})
    details = producer.call("history/of_line", number=1)["details"]
    check_refused(FULL, producer.call, "script/add", details=details)

    # A full script's lines can still be rewritten.
    change = {"was": details, "now": dict(details, wording="Rewritten.")}
    producer.call("script/revise", number=1, change=change)
    open_main_screens(producer, 250_000)
