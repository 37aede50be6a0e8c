#!/usr/bin/env python3
"""Gives 20 actors 1,000 lines each, in 32 drafts of each part, and opens the main screens.

To try an upgrade, set EARLIER_PROGRAM to an older build, which then saves all that it will.
"""
import os
from concurrent.futures import ThreadPoolExecutor

from built_server import Refused, open_main_screens, serving, usual_draft

ACTORS, LINES_EACH, ROUNDS = 20, 1_000, 32
saved = [0] * ACTORS  # how many drafts of each part


def bring_in_the_rest(client):
    """Brings in four parts of a round at a time, which keeps this script under a minute."""

    def redraft(actor):
        client.bring_in(usual_draft(actor, saved[actor] + 1))
        saved[actor] += 1

    with ThreadPoolExecutor(4) as writers:
        for draft in range(1, ROUNDS + 1):
            list(writers.map(redraft, [it for it in range(ACTORS) if saved[it] < draft]))


with serving(os.environ.get("EARLIER_PROGRAM", os.environ["PROGRAM"])) as producer:
    for actor in range(ACTORS):
        producer.add_actor(f"Actor {actor}")
    try:
        bring_in_the_rest(producer)
    except Refused:
        if "EARLIER_PROGRAM" not in os.environ:
            raise

with serving(os.environ["PROGRAM"]) as producer:
    open_main_screens(producer, ACTORS * LINES_EACH)
    bring_in_the_rest(producer)
    assert len(producer.timed("history/of_line", number=ACTORS * LINES_EACH)["versions"]) == ROUNDS
