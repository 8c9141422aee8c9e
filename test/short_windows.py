#!/usr/bin/env python3
"""A private card can be read and used in a short window, such as zooming to 400% makes."""

import json

from support.chromium import open_tab
from support.game import deal, finish_story, hide, resume, saves_by_stage
from support.presses import closing_button, middle, scroll_card

HOPES = ["leaves", "stays", "returns", "kept", "sold", "shared", "love", "friendship", "farewell"]

# Some of these are on either side of a size at which the card's layout changes.
WINDOWS = [
    (342, 192), (320, 180), (480, 270), (900, 200), (568, 320), (320, 351), (320, 352), (844, 390),
]


def room(tab, height):
    """The top and bottom of the part of the window that shows the card's contents."""
    return max(0, tab.box(".scroller").top), min(height, tab.box(".more").top)


def is_within(box, top, bottom):
    return top - 1 <= box.top and box.bottom <= bottom + 1


def open_card(tab, button, height):
    closing = closing_button(tab, button)
    top, bottom = room(tab, height)
    where = f"after “{button}”, in a window {height} high"
    assert bottom - top >= height / 2, f"{bottom - top:.0f} pixels show the card {where}"
    assert is_within(closing, bottom, height), f"the closing button isn't in view {where}"
    if tab.texts(".wish"):
        assert is_within(tab.box(".wish"), top, bottom), f"{tab.texts('.wish')} is cut off {where}"
    return closing


def scroll_to(tab, height, selector, text=""):
    top, bottom = room(tab, height)
    distance = middle(tab.box(selector, text))[1] - (top + bottom) / 2
    scroll_card(tab, distance)
    box = tab.box(selector, text)
    assert is_within(box, top, bottom), f"{selector} {text} can't be scrolled to"
    return box


def use_the_cards(tab, width, height):
    tab.resize(width, height)
    deal(tab, "leaves", "kept")
    open_card(tab, "Ada, draw your hope", height)
    assert tab.texts(".wish") == ["Ines leaves home for good."]
    for part in [".another", ".secret .aside", ".granting li", ".granting li:last-child"]:
        scroll_to(tab, height, part)
    hide(tab)

    finish_story(tab, "leaves", 5)
    open_card(tab, "Ada has guessed", height)
    labels = tab.texts(".choices button")
    assert len(labels) == 6
    for label in labels:
        tab.click_at(*middle(scroll_to(tab, height, ".choices button", label)))
        assert tab.texts(".choices [aria-pressed=true]") == [label]
        tab.wait(1)
    hide(tab)


def open_every_card(tab):
    """Each has room and shows its wish, and no secret moves the button that hides it."""
    places, saves = {}, saves_by_stage(tab)
    for text, button in [
        (saves.ada_has_drawn, "Ada has drawn"),
        (saves.begun, "Ada’s hope"),
        (saves.ada_has_guessed, "Ada has guessed"),
    ]:
        saved = json.loads(text)
        for book in ["tern_point", "circus"]:
            for i, hope in enumerate(HOPES):
                hunch = HOPES[(i + 4) % 9] if i % 2 and "draw" not in button else None
                hopes = {"first": hope, "second": HOPES[(i + 3) % 9]}
                playing = {**saved["playing"], "hopes": hopes, "hunches": {"first": hunch}}
                resume(tab, json.dumps({**saved, "book": book, "playing": playing}))
                for window in WINDOWS:
                    tab.resize(*window)
                    closing = open_card(tab, button, window[1])
                    assert places.setdefault((button, window), closing) == closing, f"{hope} moved it"
                    hide(tab)


with open_tab() as tab:
    use_the_cards(tab, 342, 192)
    open_every_card(tab)
