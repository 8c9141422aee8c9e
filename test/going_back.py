#!/usr/bin/env python3
"""Back wakes an earlier visit's page, which mustn't undo the moves that were made since."""

from support.chromium import open_tab

with open_tab() as tab:
    for left_open in [[], ["Ada’s hope"], ["Ada’s hope", "Show my hope"]]:
        tab.begin_story("leaves", "kept")
        for button in left_open:
            tab.click(text=button)
            tab.wait(1)

        tab.load("?second-visit")
        for card in [0, 1]:
            tab.click(".event", nth=card)
        tab.click(text="Pass the string")

        for step in [tab.back, tab.load]:
            step()
            shown = tab.texts(".prompt h2, dialog")
            assert shown == ["Ada, your turn to hold it. Which happens?"], (
                f"after {step.__name__}, with {left_open} left open, the page shows {shown}"
            )

    # A save that was damaged meanwhile is reported, by a page that wakes as by one that loads.
    for come_back in [tab.back, tab.load]:
        tab.begin_story("leaves", "kept")
        tab.load("?second-visit")
        tab.evaluate("sessionStorage.setItem('sitting', 'cut short')")
        come_back()
        assert tab.texts(".lost") == ["Your last story couldn't be opened."], come_back.__name__
        tab.load()
        assert tab.texts(".lost") == [], f"the message outlasts a reload after {come_back.__name__}"
