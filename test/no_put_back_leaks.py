#!/usr/bin/env python3
"""Plays a game in which a hope is put back, and then one that's dealt the hopes that resulted, and
compares the page's whole markup after each click.

It has to be the same right through the reveal, but for the card of a player who has put one back,
before the story begins."""

import itertools
import json

from support.chromium import open_tab
from support.screens import first_difference, guess, move, open_dialogs

DEALS = [("leaves", "kept"), ("friendship", "returns")]
PUTTING_BACK = [["Ada"], ["Ben"], ["Ada", "Ben"]]


def draw(tab, name, draws_another):
    tab.click(".back", text=name)
    tab.wait(1)
    yield f"the warning before {name}'s first card", None
    tab.click(text="Show my hope")
    if draws_another:
        tab.click(text="Draw another")
    yield f"{name}'s card before the story", name
    tab.click(text="Hide my hope")
    yield f"the screen after {name}'s first card", None


def play_out(tab):
    yield from open_dialogs(tab)
    for number in range(12):
        yield from move(tab, f"move {number}", [0] if number % 2 else [0, 2])
    yield from open_dialogs(tab)
    for name in ["Ada", "Ben"]:
        yield from guess(tab, name, 0)
    tab.click(text="Turn over the hopes")
    yield "the reveal", None


def screens(tab, hopes, putting_back):
    """Each screen's name and markup, and whether it may say that a hope was put back."""
    tab.deal(*hopes)
    for name in ["Ada", "Ben"]:
        for screen, looking in draw(tab, name, name in putting_back):
            yield screen, tab.markup(), looking in putting_back
    for screen, _ in play_out(tab):
        yield screen, tab.markup(), False


with open_tab() as tab:
    for dealt, putting_back in itertools.product(DEALS, PUTTING_BACK):
        seen = list(screens(tab, dealt, putting_back))
        saved = json.loads(tab.evaluate("sessionStorage.getItem('sitting')"))["playing"]["hopes"]
        held = (saved["first"], saved["second"])
        changed = [name for name, one, other in zip(["Ada", "Ben"], dealt, held) if one != other]
        assert changed == putting_back, f"{putting_back} turned {dealt} into {held}"

        for (screen, markup, may_say), (_, expected, _) in zip(
            seen, screens(tab, held, []), strict=True
        ):
            assert ("You put back" in markup) == may_say, f"{screen}, after {putting_back} drew again"
            assert may_say or markup == expected, (
                f"{screen} shows that {putting_back} drew again:{first_difference(expected, markup)}"
            )
