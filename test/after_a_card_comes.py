#!/usr/bin/env python3
"""For a second and a half after a private card comes up, a press on the spot that opened it changes
no hope, hunch or guess. A later press works, and so does one elsewhere."""

import collections
import itertools
import random

from support.chromium import open_tab
from support.game import deal, finish_story, hide, resume, saved_game, saves_by_stage
from support.presses import middle, opening_button, scroll_card, spot_in_both

# Every button on a card but the one that hides it, so one that's added later is tried too.
CONTROLS = ".scroller button"


def tap_twice_to_show_a_hope(tab, width, height, pause):
    tab.resize(width, height)
    deal(tab, "leaves", "kept")
    spot = middle(opening_button(tab, "Ada, draw your hope"))
    tab.tap(*spot)
    another = tab.box(".another button")
    tab.wait(pause)
    tab.tap(*spot)
    card = tab.texts(".hope-card .hope-tag, .another")
    assert card == ["Ines leaves", "Draw another"], f"a second tap left {card}"

    tab.wait(2 - pause)
    tab.tap(*middle(another))
    assert tab.texts(".hope-card .hope-tag") in [["Ines stays"], ["Ines returns"]]
    hide(tab)


def tap_twice_to_show_a_guess(tab):
    tab.resize(844, 390)
    finish_story(tab, "stays", 3)
    x, y = middle(opening_button(tab, "Ada has guessed"))
    for _ in range(2):
        tab.tap(x - 40, y)
        marked = tab.texts(".choices [aria-pressed=true]")
        assert marked == ["A romance"], f"a second tap changed the guess to {marked}"
        tab.wait(0.6)
    hide(tab)


def draw_another_by_keys(tab):
    """A key isn't aimed at any place, wherever the pointer last was."""
    tab.resize(844, 390)
    deal(tab, "leaves", "kept")
    tab.click_at(*middle(opening_button(tab, "Ada, draw your hope")))
    tab.wait(0.6)
    for key in ["Tab", "Enter"]:
        tab.press(key)
    assert tab.texts(".another") == ["You put back “Ines leaves”."], "Enter was ignored"
    hide(tab)


def private_cards(tab):
    """For each kind of private card, a saved game, and the button that asks for it."""
    for hope in ["leaves", "friendship"]:
        saves = saves_by_stage(tab, hope, 3)
        yield saves.dealt, "Ada, draw your hope"
        yield saves.begun, "Ada’s hope"
        yield saves.ada_has_guessed, "Ben, make your guess"


def is_on_control(tab, x, y):
    return tab.evaluate(f"!!document.elementFromPoint({x}, {y}).closest('{CONTROLS}')")


def is_well_on_control(tab, x, y):
    """A button shrinks a little as it's pressed, so a click on its very edge can end off it."""
    return all(is_on_control(tab, x + across, y + down) for across in [-2, 2] for down in [-2, 2])


def press_after_opening(tab, saved, card, rng):
    """Opens the card from some spot, and scrolls one of its buttons toward that. Gives what it tried."""
    resume(tab, saved)
    opener = opening_button(tab, card)
    spot, press = spot_in_both(opener, opener, rng), rng.choice([tab.tap, tab.click_at])
    press(*spot)
    before, label = saved_game(tab), rng.choice(tab.texts(CONTROLS))
    distance = middle(tab.box(CONTROLS, label))[1] - spot[1]
    scroll_card(tab, distance)
    tried = None
    if is_on_control(tab, *spot):
        for pause in [0.6, 0.85]:
            tab.wait(pause)
            press(*spot)
            assert saved_game(tab) == before, f"a stray press changed a secret, after “{card}”"
    if is_well_on_control(tab, *spot):
        tab.wait(0.55)
        press(*spot)
        assert saved_game(tab) != before, f"a later press was ignored, after “{card}”"
        tried = card
    hide(tab)
    return tried


def press_elsewhere(tab, saved, card):
    resume(tab, saved)
    opener = opening_button(tab, card)
    tab.tap(*middle(opener))
    before, control = saved_game(tab), tab.box(CONTROLS)
    assert not spot_in_both(opener, control, random), f"after “{card}”, that isn't elsewhere"
    tab.wait(0.6)
    tab.tap(*middle(control))
    assert saved_game(tab) != before, f"a press elsewhere was ignored, after “{card}”"
    hide(tab)


with open_tab() as tab:
    for phone in [(844, 390), (667, 375)]:
        for pause in [0.6, 1]:
            tap_twice_to_show_a_hope(tab, *phone, pause)
    tap_twice_to_show_a_guess(tab)
    draw_another_by_keys(tab)

    games, rng, tried = list(private_cards(tab)), random.Random(1), collections.Counter()
    windows = [(844, 390), (667, 375), (375, 553), (320, 568), (390, 844), (1366, 768)]
    for window, (saved, card), _ in itertools.product(windows, games, range(3)):
        tab.resize(*window)
        tried[press_after_opening(tab, saved, card, rng)] += 1
    assert all(tried[card] >= 4 for _, card in games), f"only these were tried: {tried}"

    tab.resize(1366, 768)
    for saved, card in games[:3]:
        press_elsewhere(tab, saved, card)
