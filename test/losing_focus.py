#!/usr/bin/env python3
"""A private card is put away when the window loses the focus, even though its tab is still in sight."""

import time

from support.chromium import open_tab
from support.screens import move

with open_tab() as tab:
    tab.deal("leaves", "kept")
    for button in ["{}, draw your hope", "{}’s hope"]:
        for name in ["Ada", "Ben"]:
            tab.click(text=button.format(name))
            tab.wait(1)
            tab.click(text=f"I’m {name}. Show my hope")
            assert len(tab.texts(".wish")) == 1, f"{name}'s hope wasn't shown"
            for event in ["blur", "focus"]:
                tab.send_to_window(event)
                assert tab.texts(".wish, dialog") == [], f"{name}'s hope shows after {event}"

    # Tab goes through the six hunches to "Hide my hope", and then out of the page, so here the
    # browser sends the event.
    tab.click(text="Ada’s hope")
    tab.wait(1)
    tab.click(text="Show my hope")
    for _ in range(7):
        tab.press("Tab")
    assert len(tab.texts(".wish")) == 1, "the hope went while the focus was still in the page"
    tab.press("Tab")
    deadline = time.monotonic() + 10
    while tab.evaluate("document.hasFocus()") and tab.texts(".wish"):
        assert time.monotonic() < deadline, "Tab didn't take the focus out of the page"
    assert tab.texts(".wish, dialog") == [], "the hope shows after the focus has left the page"

    for turn in range(1, 7):
        list(move(tab, f"offer {turn}", [0, 1]))
        list(move(tab, f"choice {turn}", [0]))
    tab.click(text="Ada, make your guess")
    tab.wait(1)
    tab.click(text="Show my guess")
    tab.click(".choices button")
    assert len(tab.texts(".choices [aria-pressed=true]")) == 1, "the guess wasn't shown"
    tab.send_to_window("blur")
    assert tab.texts(".choices, dialog") == [], "the guess shows after blur"
