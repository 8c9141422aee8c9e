#!/usr/bin/env python3
"""Plays a game in which a hope is put back, and then one that's dealt the hopes that resulted, and
compares the page's whole markup after each click.

It has to be the same right through the reveal, but for the card of a player who has put one back,
before the story begins."""

import itertools

from support.chromium import open_tab
from support.game import NAMES, deal, guess, looking, move, saved_game
from support.screens import Recording, first_difference, open_dialogs

DEALS = [("leaves", "kept"), ("friendship", "returns")]
PUTTING_BACK = [["Ada"], ["Ben"], ["Ada", "Ben"]]


def draw(tab, putting_back, note):
    for name in NAMES:
        with looking(tab, f"{name}, draw your hope", note):
            if name in putting_back:
                tab.click(text="Draw another")


def play_out(tab, note):
    open_dialogs(tab, note)
    for places in [[0, 2], [0]] * 6:
        move(tab, places, note)
    open_dialogs(tab, note)
    for name in NAMES:
        guess(tab, name, 0, note)
    tab.click(text="Turn over the hopes")
    note("the reveal")


def screens(tab, hopes, putting_back):
    """Each screen, and whether it may say that a hope was put back."""
    deal(tab, *hopes)
    drawing, story = Recording(tab), Recording(tab)
    draw(tab, putting_back, drawing.note)
    play_out(tab, story.note)
    early = [(screen, screen.looking in putting_back) for screen in drawing.screens]
    return early + [(screen, False) for screen in story.screens]


with open_tab() as tab:
    for dealt, putting_back in itertools.product(DEALS, PUTTING_BACK):
        seen = screens(tab, dealt, putting_back)
        saved = saved_game(tab)["hopes"]
        held = (saved["first"], saved["second"])
        changed = [name for name, one, other in zip(NAMES, dealt, held) if one != other]
        assert changed == putting_back, f"{putting_back} turned {dealt} into {held}"

        for (screen, may_say), (twin, _) in zip(seen, screens(tab, held, []), strict=True):
            where = f"{screen.name}, after {putting_back} drew again"
            assert ("You put back" in screen.markup) == may_say, where
            assert may_say or screen.markup == twin.markup, (
                f"{where}, shows that they did:{first_difference(twin.markup, screen.markup)}"
            )
