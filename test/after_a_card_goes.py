#!/usr/bin/env python3
"""For a second and a half after a private card goes, a press where its closing button was makes no
move and reveals nothing. A later press works, and so does one elsewhere."""

import collections
import itertools
import random

from support.chromium import open_tab
from support.game import deal, finish_story, hide, look, resume, saved_game, saves_by_stage, show
from support.presses import closing_button, middle, opening_button, spot_in_both

WAYS_TO_GO = {
    "its button": lambda tab: tab.tap(*middle(tab.box("dialog .go"))),
    "Escape": lambda tab: tab.press("Escape"),
    "a click outside": lambda tab: tab.click_at(1, 1),
    "its time running out": lambda tab: tab.wait(28),
    "losing the focus": lambda tab: tab.send_to_window("blur"),
    "leaving the tab": lambda tab: tab.send_to_window("visibilitychange"),
    "a reload": lambda tab: tab.load(),
}


def let_ben_guess(tab, width, height):
    tab.resize(width, height)
    finish_story(tab, "leaves", 0)
    closing = closing_button(tab, "Ben, make your guess")
    tab.click(".choices button", text="Ines leaves")
    return middle(closing)


def click_as_the_time_runs_out(tab):
    spot = let_ben_guess(tab, 1366, 768)
    tab.wait(30)
    tab.wait(0.4)
    tab.click_at(*spot)
    assert tab.texts(".wish") == [], "a click after the card timed out revealed the hopes"
    show(tab, "Ben has guessed")
    tab.click(".choices button", text="A romance")
    assert tab.texts(".choices [aria-pressed=true]") == ["A romance"]
    tab.press("Escape")

    let_ben_guess(tab, 1366, 768)
    tab.wait(30)
    tab.wait(2)
    tab.click_at(*middle(tab.box(".go", "Turn over the hopes")))
    assert tab.texts(".reveal h2") == ["You held it together"]


def click_twice_to_hide(tab, width, height, pause):
    spot = let_ben_guess(tab, width, height)
    tab.wait(2)
    tab.click_at(*spot)
    assert tab.texts("dialog") == [], "the first click didn't hide the card"
    tab.wait(pause)
    tab.click_at(*spot)
    assert tab.texts(".wish") == [], f"a second click revealed the hopes, at {width} by {height}"


def ready_to_press(tab):
    """For each button that can't be undone, a saved game in which it's ready, and a card to open."""
    saves = saves_by_stage(tab)
    return [
        ("Pass the string", saves.offer_marked, "Ben’s hope"),
        ("Let it happen", saves.choice_marked, "Ada’s hope"),
        ("Turn over the hopes", saves.both_have_guessed, "Ben has guessed"),
    ]


def open_and_let_go(tab, saved, card, way):
    resume(tab, saved)
    closing = closing_button(tab, card)
    tab.wait(2)
    WAYS_TO_GO[way](tab)
    assert tab.texts("dialog") == [], f"the card stayed after {way}"
    return closing


def scroll_toward(tab, button, y):
    # From further up, the move's button would stick to the foot of the window.
    tab.evaluate("scrollTo(0, 10000)")
    tab.evaluate(f"scrollBy(0, {middle(tab.box('.go', button))[1] - y})")
    return tab.box(".go", button)


def press_where_it_was(tab, ready, rng, tried):
    """Scrolls each button under the closing button's place, where the window allows that."""
    for (button, saved, card), way in itertools.product(ready, WAYS_TO_GO):
        closing = open_and_let_go(tab, saved, card, way)
        spot = spot_in_both(closing, scroll_toward(tab, button, middle(closing)[1]), rng)
        if not spot:
            continue

        tried[button, way] += 1
        before, press = saved_game(tab), rng.choice([tab.tap, tab.click_at])
        for pause in [0.6, 0.85]:
            tab.wait(pause)
            press(*spot)
            assert saved_game(tab) == before, f"“{button}” took a stray press after {way}"
        tab.wait(0.55)
        press(*spot)
        assert saved_game(tab) != before, f"“{button}” ignored a later press after {way}"


def press_elsewhere(tab, ready):
    tab.resize(390, 844)
    for (button, saved, card), way in itertools.product(ready, WAYS_TO_GO):
        closing = open_and_let_go(tab, saved, card, way)
        before, box = saved_game(tab), scroll_toward(tab, button, middle(closing)[1])
        tab.wait(0.6)
        tab.click_at(closing.left - 3, middle(box)[1])
        assert saved_game(tab) != before, f"“{button}” ignored a press beside the place, after {way}"


def press_awkwardly(tab, ready):
    tab.resize(390, 844)
    button, saved, card = ready[0]

    # A finger presses the closing button from just outside it, and lands there again.
    resume(tab, saved)
    closing = closing_button(tab, card)
    spot, before = (closing.left - 3, middle(closing)[1]), saved_game(tab)
    tab.tap(*spot)
    assert tab.texts("dialog") == [], "the tap beside the closing button didn't hide the card"
    scroll_toward(tab, button, spot[1])
    tab.wait(0.6)
    tab.tap(*spot)
    assert saved_game(tab) == before, "a second tap beside the closing button made the move"

    # A press begins in the second and a half, and ends after it.
    x, y = middle(closing)
    for kind in ["mousePressed", "mouseReleased"]:
        tab.wait(0.6)
        tab.call("Input.dispatchMouseEvent", type=kind, x=x, y=y, button="left", clickCount=1)
    tab.wait(0)
    assert saved_game(tab) == before, "a slow press made the move"

    # A key isn't aimed at any place, wherever the pointer last was.
    open_and_let_go(tab, saved, card, "its button")
    tab.evaluate("document.querySelector('.move .go').focus()")
    tab.press("Enter")
    assert saved_game(tab) != before, "Enter was ignored"


def press_where_a_hunch_was(tab, ready):
    """If this were ignored, the friend could feel for where the hunch had been marked."""
    tab.resize(360, 640)
    button, saved, card = ready[0]
    resume(tab, saved)
    show(tab, card)
    spot = middle(tab.box(".hunch button", "A farewell"))
    tab.click_at(*spot)
    assert tab.texts(".hunch [aria-pressed=true]") == ["A farewell"]
    tab.press("Escape")
    scroll_toward(tab, button, spot[1])
    tab.wait(0.6)
    tab.click_at(*spot)
    assert tab.texts(".prompt .who") == ["Ada"], "a press was ignored where the hunch had been"


def press_the_next_warning(tab, ready, rng):
    """The window is made taller, to put the button that shows the next card in that place."""
    tab.resize(844, 390)
    _, saved, card = ready[0]
    closing = open_and_let_go(tab, saved, card, "Escape")
    tab.resize(844, 610)
    spot = spot_in_both(closing, opening_button(tab, "Ada’s hope"), rng)
    for wishes in [[], ["Ines leaves home for good."]]:
        tab.click_at(*spot)
        assert tab.texts(".wish") == wishes, f"the next card showed {tab.texts('.wish')}"
        tab.wait(1)
    hide(tab)


def show_after_turning_back(tab):
    """The warning isn't a card, so it leaves no place to be wary of."""
    tab.resize(1366, 768)
    deal(tab, "leaves", "kept")
    look(tab, "Ben, draw your hope")
    tab.wait(2)
    spot = middle(opening_button(tab, "Ada, draw your hope"))
    tab.click_at(*middle(tab.box("dialog button", "Not now")))
    assert tab.texts(".back, dialog") == ["Ada, draw your hope", "Ben has drawn"]
    tab.wait(0.5)
    tab.click_at(*middle(tab.box(".back", "Ada")))
    tab.wait(0.8)
    tab.click_at(*spot)
    assert tab.texts(".wish") == ["Ines leaves home for good."], "the click was taken as stray"
    tab.wait(0.6)
    tab.click_at(1, 1)
    assert tab.texts(".prompt h2, dialog") == ["Ben, pick two to offer Ada"]


with open_tab() as tab:
    click_as_the_time_runs_out(tab)
    for window in [(1366, 768), (1280, 800), (1440, 790), (1536, 730)]:
        for pause in [0.6, 1]:
            click_twice_to_hide(tab, *window, pause)

    ready, rng, tried = ready_to_press(tab), random.Random(1), collections.Counter()
    for window in [(1366, 768), (390, 844), (667, 375), (342, 192)]:
        tab.resize(*window)
        press_where_it_was(tab, ready, rng, tried)
    assert len(tried) == len(ready) * len(WAYS_TO_GO), f"only these were tried: {tried}"
    press_elsewhere(tab, ready)
    press_awkwardly(tab, ready)
    press_where_a_hunch_was(tab, ready)
    press_the_next_warning(tab, ready, rng)
    show_after_turning_back(tab)
