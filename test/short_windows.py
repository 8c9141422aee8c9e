#!/usr/bin/env python3
"""A private card can be read and used in a short window, such as zooming to 400% makes."""

from support.chromium import open_tab
from support.presses import finish_story, middle, show


def room(tab, height):
    """The top and bottom of the part of the window that shows the card's contents."""
    return max(0, tab.box(".scroller").top), min(height, tab.box(".more").top)


def is_within(box, top, bottom):
    return top - 1 <= box.top and box.bottom <= bottom + 1


def open_card(tab, button, height):
    closing = show(tab, button)
    top, bottom = room(tab, height)
    where = f"after “{button}”, in a window {height} high"
    assert bottom - top >= height / 2, f"{bottom - top:.0f} pixels show the card {where}"
    assert is_within(closing, bottom, height), f"the closing button isn't in view {where}"
    if tab.texts(".wish"):
        assert is_within(tab.box(".wish"), top, bottom), f"{tab.texts('.wish')} is cut off {where}"
    return closing


def scroll_to(tab, height, selector, text=""):
    top, bottom = room(tab, height)
    distance = middle(tab.box(selector, text))[1] - (top + bottom) / 2
    tab.evaluate(f"document.querySelector('.scroller').scrollBy(0, {distance})")
    box = tab.box(selector, text)
    assert is_within(box, top, bottom), f"{selector} {text} can't be scrolled to"
    return box


def use_the_cards(tab, width, height):
    tab.resize(width, height)
    tab.deal("leaves", "kept")
    open_card(tab, "Ada, draw your hope", height)
    assert tab.texts(".wish") == ["Ines leaves home for good."]
    for part in [".another", ".secret .aside", ".granting li", ".granting li:last-child"]:
        scroll_to(tab, height, part)
    tab.click(text="Hide my hope")

    finish_story(tab, "leaves", 5)
    open_card(tab, "Ada has guessed", height)
    labels = tab.texts(".choices button")
    assert len(labels) == 6
    for label in labels:
        tab.click_at(*middle(scroll_to(tab, height, ".choices button", label)))
        assert tab.texts(".choices [aria-pressed=true]") == [label]
        tab.wait(1)
    tab.click(text="Hide my guess")


with open_tab() as tab:
    use_the_cards(tab, 342, 192)
