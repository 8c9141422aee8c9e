#!/usr/bin/env python3
"""For a second and a half after a private card comes up, a press on the spot that opened it changes
no hope, hunch or guess. A later press works, and so does one elsewhere."""

from support.chromium import open_tab
from support.presses import finish_story, middle, warn


def tap_twice_to_show_a_hope(tab, width, height, pause):
    tab.resize(width, height)
    tab.deal("leaves", "kept")
    spot = middle(warn(tab, "Ada, draw your hope"))
    tab.tap(*spot)
    another = tab.box(".another button")
    tab.wait(pause)
    tab.tap(*spot)
    card = tab.texts(".hope-card .hope-tag, .another")
    assert card == ["Ines leaves", "Draw another"], f"a second tap left {card}"

    tab.wait(2 - pause)
    tab.tap(*middle(another))
    assert tab.texts(".hope-card .hope-tag") in [["Ines stays"], ["Ines returns"]]
    tab.click(text="Hide my hope")


def tap_twice_to_show_a_guess(tab):
    tab.resize(844, 390)
    finish_story(tab, "stays", 3)
    x, y = middle(warn(tab, "Ada has guessed"))
    for _ in range(2):
        tab.tap(x - 40, y)
        marked = tab.texts(".choices [aria-pressed=true]")
        assert marked == ["A romance"], f"a second tap changed the guess to {marked}"
        tab.wait(0.6)
    tab.click(text="Hide my guess")


with open_tab() as tab:
    for phone in [(844, 390), (667, 375)]:
        for pause in [0.6, 1]:
            tap_twice_to_show_a_hope(tab, *phone, pause)
    tap_twice_to_show_a_guess(tab)
