#!/usr/bin/env python3
"""Back wakes an earlier visit's page, which mustn't undo the moves that were made since."""

from support.chromium import open_tab
from support.game import ask, begin_story, move, show, store

with open_tab() as tab:
    for left_open, open_it in [("nothing", None), ("the warning", ask), ("a card", show)]:
        begin_story(tab, "leaves", "kept")
        if open_it:
            open_it(tab, "Ada’s hope")
            tab.wait(1)

        tab.load("?second-visit")
        move(tab, [0, 1])

        for step in [tab.back, tab.load]:
            step()
            shown = tab.texts(".prompt h2, dialog")
            assert shown == ["Ada, your turn to hold it. Which happens?"], (
                f"after {step.__name__}, with {left_open} left open, the page shows {shown}"
            )

    # A save that was damaged meanwhile is reported, by a page that wakes as by one that loads.
    for come_back in [tab.back, tab.load]:
        begin_story(tab, "leaves", "kept")
        tab.load("?second-visit")
        store(tab, "cut short")
        come_back()
        assert tab.texts(".lost") == ["Your last story couldn't be opened."], come_back.__name__
        tab.load()
        assert tab.texts(".lost") == [], f"the message outlasts a reload after {come_back.__name__}"
