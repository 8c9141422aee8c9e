#!/usr/bin/env python3
"""Plays every event of both tales, and compares the page's whole markup after each click. Each route
is played under a deal that it wins, and under one in which it grants neither hope."""

import itertools

from support.chromium import open_tab
from support.screens import first_difference, move

# A route is the letter of the event that happens on each turn, among those that could be offered.
ROUTES = [
    ("AAAAAA", ("leaves", "kept"), ("shared", "returns")),
    ("ADABBB", ("sold", "farewell"), ("returns", "love")),
    ("BBBBBB", ("farewell", "stays"), ("sold", "friendship")),
    ("BCBBBB", ("kept", "returns"), ("stays", "shared")),
    ("CCACBB", ("friendship", "leaves"), ("love", "kept")),
    ("CDBBBB", ("returns", "farewell"), ("kept", "leaves")),
    ("DBCBBB", ("love", "sold"), ("farewell", "stays")),
    ("DCDBBB", ("stays", "friendship"), ("leaves", "shared")),
    ("DDDCCC", ("shared", "love"), ("friendship", "returns")),
]


def screens(tab, route, events_seen):
    for turn, letter in enumerate(route, 1):
        card = "ABCD".index(letter)
        yield from move(tab, f"offer {turn}", [0, max(card, 1)])
        yield from move(tab, f"choice {turn}", [min(card, 1)])
        events_seen.update(tab.texts(".latest h2, .last-words h2"))
    tab.click(text="Story so far")
    yield "the story so far", None


with open_tab() as tab:
    events_seen = set()
    for book, (route, *deals) in itertools.product(["tern_point", "circus"], ROUTES):
        first_seen = {}
        for hopes in deals:
            tab.begin_story(*hopes, book)
            for step, (screen, _) in enumerate(screens(tab, route, events_seen)):
                markup = tab.markup()
                expected = first_seen.setdefault(step, markup)
                assert markup == expected, (
                    f"on {book}'s {route}, {screen} tells {deals} apart:"
                    + first_difference(expected, markup)
                )

    assert len(events_seen) == 2 * 43, f"only {len(events_seen)} events were played"
