#!/usr/bin/env python3
"""Rewrites 8,000 long lines until one draft of them is exactly at its limit, and then past it."""
import os

from built_server import SHORT_HEADINGS, check_refused, serving


def rows_of(letter, size):
    """Each version counts as 2,000 bytes."""
    rows = [f"L{i}\tMara\t{letter * 1_900}\t10\tno" for i in range(size)]
    return [f"ID\t{SHORT_HEADINGS}"] + rows


with serving(os.environ["PROGRAM"]) as producer:
    producer.add_actor("Mara")
    for letter in "ABCDE":
        producer.bring_in(rows_of(letter, 8_000))

    for size in [8_000, 6_667]:
        cells = "\n".join(rows_of("F", size))
        too_large = "past the limit of 80 MB for one draft"
        check_refused(too_large, producer.call, "drafts/preview", cells=cells, choices={})

    producer.bring_in(rows_of("F", 6_666))
    for number, count in [(6_666, 6), (6_667, 5)]:
        assert len(producer.call("history/of_line", number=number)["versions"]) == count
