#!/usr/bin/env python3
"""Gives 20 actors 1,000 lines each, in 32 drafts of each part, and opens the main screens.

To try an upgrade, set EARLIER_PROGRAM to an older build, which then saves all that it will.
"""
import os

from built_server import Refused, open_main_screens, serving, usual_draft

ACTORS, LINES_EACH, ROUNDS = 20, 1_000, 32
DRAFTS = [(actor, draft) for draft in range(1, ROUNDS + 1) for actor in range(ACTORS)]

saved = 0
with serving(os.environ.get("EARLIER_PROGRAM", os.environ["PROGRAM"])) as producer:
    for actor in range(ACTORS):
        producer.add_actor(f"Actor {actor}")
    try:
        for actor, draft in DRAFTS:
            producer.bring_in(usual_draft(actor, draft))
            saved += 1
    except Refused:
        if "EARLIER_PROGRAM" not in os.environ:
            raise

with serving(os.environ["PROGRAM"]) as producer:
    open_main_screens(producer, ACTORS * LINES_EACH)
    for actor, draft in DRAFTS[saved:]:
        producer.bring_in(usual_draft(actor, draft))
    assert len(producer.timed("history/of_line", number=ACTORS * LINES_EACH)["versions"]) == ROUNDS
