#!/usr/bin/env python3
"""For a second and a half after a private card goes, a press where its closing button was makes no
move and reveals nothing. A later press works, and so does one elsewhere."""

from support.chromium import open_tab
from support.presses import finish_story, middle, show


def let_ben_guess(tab, width, height):
    tab.resize(width, height)
    finish_story(tab, "leaves", 0)
    closing = show(tab, "Ben, make your guess")
    tab.click(".choices button", text="Ines leaves")
    return middle(closing)


def click_as_the_time_runs_out(tab):
    spot = let_ben_guess(tab, 1366, 768)
    tab.wait(30)
    tab.wait(0.4)
    tab.click_at(*spot)
    assert tab.texts(".wish") == [], "a click after the card timed out revealed the hopes"
    show(tab, "Ben has guessed")
    tab.click(".choices button", text="A romance")
    assert tab.texts(".choices [aria-pressed=true]") == ["A romance"]

    let_ben_guess(tab, 1366, 768)
    tab.wait(30)
    tab.wait(2)
    tab.click_at(*middle(tab.box(".go", "Turn over the hopes")))
    assert tab.texts(".reveal h2") == ["You held it together"]


def click_twice_to_hide(tab, width, height, pause):
    spot = let_ben_guess(tab, width, height)
    tab.wait(2)
    tab.click_at(*spot)
    assert tab.texts("dialog") == [], "the first click didn't hide the card"
    tab.wait(pause)
    tab.click_at(*spot)
    assert tab.texts(".wish") == [], f"a second click revealed the hopes, at {width} by {height}"


with open_tab() as tab:
    click_as_the_time_runs_out(tab)
    for window in [(1366, 768), (1280, 800), (1440, 790), (1536, 730)]:
        for pause in [0.6, 1]:
            click_twice_to_hide(tab, *window, pause)
