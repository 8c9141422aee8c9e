#!/usr/bin/env python3
"""Plays every event of both tales, and compares the page's whole markup after each click. Each route
is played under a deal that it wins, and under one in which it grants neither hope."""

import itertools

from support.chromium import open_tab
from support.game import NAMES, begin_story, move
from support.screens import Comparison, Recording

# A route is the letter of the event that happens on each turn, among those that could be offered.
ROUTES = [
    ("AAAAAA", ("leaves", "kept"), ("shared", "returns")),
    ("ADABBB", ("sold", "farewell"), ("returns", "love")),
    ("BBBBBB", ("farewell", "stays"), ("sold", "friendship")),
    ("BCBBBB", ("kept", "returns"), ("stays", "shared")),
    ("CCACBB", ("friendship", "leaves"), ("love", "kept")),
    ("CDBBBB", ("returns", "farewell"), ("kept", "leaves")),
    ("DBCBBB", ("love", "sold"), ("farewell", "stays")),
    ("DCDBBB", ("stays", "friendship"), ("leaves", "shared")),
    ("DDDCCC", ("shared", "love"), ("friendship", "returns")),
]


def play(tab, route, events_seen, note):
    for letter in route:
        place = "ABCD".index(letter)
        move(tab, [0, max(place, 1)], note)
        move(tab, [min(place, 1)], note)
        events_seen.update(tab.texts(".latest h2, .last-words h2"))
    tab.click(text="Story so far")
    note("the story so far")


with open_tab() as tab:
    events_seen = set()
    for book, (route, *deals) in itertools.product(["tern_point", "circus"], ROUTES):
        comparison = Comparison(f"{book}'s {route}")
        for hopes in deals:
            begin_story(tab, *hopes, book)
            recording = Recording(tab)
            play(tab, route, events_seen, recording.note)
            comparison.add(recording, dict(zip(NAMES, hopes)))

    assert len(events_seen) == 2 * 43, f"only {len(events_seen)} events were played"
