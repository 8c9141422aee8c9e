#!/usr/bin/env python3
"""A private card can be read and used in a short window, such as zooming to 400% makes."""

import json

from support.chromium import open_tab
from support.presses import finish_story, middle, show

HOPES = ["leaves", "stays", "returns", "kept", "sold", "shared", "love", "friendship", "farewell"]

# Some of these are on either side of a size at which the card's layout changes.
WINDOWS = [
    (342, 192), (320, 180), (480, 270), (900, 200), (568, 320), (320, 351), (320, 352), (844, 390),
]


def room(tab, height):
    """The top and bottom of the part of the window that shows the card's contents."""
    return max(0, tab.box(".scroller").top), min(height, tab.box(".more").top)


def is_within(box, top, bottom):
    return top - 1 <= box.top and box.bottom <= bottom + 1


def open_card(tab, button, height):
    closing = show(tab, button)
    top, bottom = room(tab, height)
    where = f"after “{button}”, in a window {height} high"
    assert bottom - top >= height / 2, f"{bottom - top:.0f} pixels show the card {where}"
    assert is_within(closing, bottom, height), f"the closing button isn't in view {where}"
    if tab.texts(".wish"):
        assert is_within(tab.box(".wish"), top, bottom), f"{tab.texts('.wish')} is cut off {where}"
    return closing


def scroll_to(tab, height, selector, text=""):
    top, bottom = room(tab, height)
    distance = middle(tab.box(selector, text))[1] - (top + bottom) / 2
    tab.evaluate(f"document.querySelector('.scroller').scrollBy(0, {distance})")
    box = tab.box(selector, text)
    assert is_within(box, top, bottom), f"{selector} {text} can't be scrolled to"
    return box


def use_the_cards(tab, width, height):
    tab.resize(width, height)
    tab.deal("leaves", "kept")
    open_card(tab, "Ada, draw your hope", height)
    assert tab.texts(".wish") == ["Ines leaves home for good."]
    for part in [".another", ".secret .aside", ".granting li", ".granting li:last-child"]:
        scroll_to(tab, height, part)
    tab.click(text="Hide my hope")

    finish_story(tab, "leaves", 5)
    open_card(tab, "Ada has guessed", height)
    labels = tab.texts(".choices button")
    assert len(labels) == 6
    for label in labels:
        tab.click_at(*middle(scroll_to(tab, height, ".choices button", label)))
        assert tab.texts(".choices [aria-pressed=true]") == [label]
        tab.wait(1)
    tab.click(text="Hide my guess")


def stages(tab):
    """A saved game for each kind of card, and the button that asks for it."""
    tab.deal("leaves", "kept")
    show(tab, "Ada, draw your hope")
    tab.click(text="Hide my hope")
    yield json.loads(tab.saved()), "Ada has drawn"
    tab.begin_story("leaves", "kept")
    yield json.loads(tab.saved()), "Ada’s hope"
    finish_story(tab, "leaves", 0)
    yield json.loads(tab.saved()), "Ada has guessed"


def open_every_card(tab):
    """Each has room and shows its wish, and no secret moves the button that hides it."""
    places = {}
    for saved, button in list(stages(tab)):
        for book in ["tern_point", "circus"]:
            for i, hope in enumerate(HOPES):
                hunch = HOPES[(i + 4) % 9] if i % 2 and "draw" not in button else None
                hopes = {"first": hope, "second": HOPES[(i + 3) % 9]}
                playing = {**saved["playing"], "hopes": hopes, "hunches": {"first": hunch}}
                tab.resume(json.dumps({**saved, "book": book, "playing": playing}))
                for window in WINDOWS:
                    tab.resize(*window)
                    closing = open_card(tab, button, window[1])
                    assert places.setdefault((button, window), closing) == closing, f"{hope} moved it"
                    tab.click(text="Hide my")


with open_tab() as tab:
    use_the_cards(tab, 342, 192)
    open_every_card(tab)
