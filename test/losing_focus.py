#!/usr/bin/env python3
"""A hope is put away when the window loses the focus, even though its tab is still in sight."""

from support.chromium import open_tab

with open_tab() as tab:
    tab.deal("leaves", "kept")
    for button in ["{}, draw your hope", "{}’s hope"]:
        for name in ["Ada", "Ben"]:
            tab.click(text=button.format(name))
            tab.wait(1)
            tab.click(text=f"I’m {name}. Show my hope")
            assert len(tab.texts(".wish")) == 1, f"{name}'s hope wasn't shown"
            for event in ["blur", "focus"]:
                tab.send_to_window(event)
                assert tab.texts(".wish, dialog") == [], f"{name}'s hope shows after {event}"
