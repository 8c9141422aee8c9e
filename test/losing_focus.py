#!/usr/bin/env python3
"""A private card is put away when the window loses the focus, even though its tab is still in sight."""

import time

from support.chromium import open_tab
from support.game import NAMES, deal, move, show

with open_tab() as tab:
    deal(tab, "leaves", "kept")
    for button in ["{}, draw your hope", "{}’s hope"]:
        for name in NAMES:
            show(tab, button.format(name))
            assert len(tab.texts(".wish")) == 1, f"{name}'s hope wasn't shown"
            for event in ["blur", "focus"]:
                tab.send_to_window(event)
                assert tab.texts(".wish, dialog") == [], f"{name}'s hope shows after {event}"

    # Tab goes through the six hunches to "Hide my hope", and then out of the page, so here the
    # browser sends the event.
    show(tab, "Ada’s hope")
    for _ in range(7):
        tab.press("Tab")
    assert len(tab.texts(".wish")) == 1, "the hope went while the focus was still in the page"
    tab.press("Tab")
    deadline = time.monotonic() + 10
    while tab.evaluate("document.hasFocus()") and tab.texts(".wish"):
        assert time.monotonic() < deadline, "Tab didn't take the focus out of the page"
    assert tab.texts(".wish, dialog") == [], "the hope shows after the focus has left the page"

    for places in [[0, 1], [0]] * 6:
        move(tab, places)
    show(tab, "Ada, make your guess")
    tab.click(".choices button")
    assert len(tab.texts(".choices [aria-pressed=true]")) == 1, "the guess wasn't shown"
    tab.send_to_window("blur")
    assert tab.texts(".choices, dialog") == [], "the guess shows after blur"
