#!/usr/bin/env python3
"""Makes the same moves with different hunches, and compares the page's whole markup after each click.

Until the reveal it has to be the same in every game, whether or not there are hunches. A private
card has to be the same in all the games where its player has the same hope and hunches, whatever
their friend holds or suspects."""

from support.chromium import open_tab
from support.game import begin_story, guess, ignore, looking, move
from support.screens import Comparison, Recording, first_difference, open_dialogs

# Which of the six hopes a player presses before each move, if any. Pressing one again clears it.
HABITS = {
    "never": {},
    "steady": {0: 0},
    "fickle": {1: 0, 2: 1, 4: 1, 5: 2, 7: 3, 9: 4, 11: 5},
}

# Each player's hope and habit. Counted by hand, 16 of their moves are made with the right hunch.
GAMES = [
    {"Ada": ("leaves", "never"), "Ben": ("kept", "never")},
    {"Ada": ("leaves", "steady"), "Ben": ("kept", "never")},
    {"Ada": ("leaves", "never"), "Ben": ("kept", "fickle")},
    {"Ada": ("leaves", "steady"), "Ben": ("love", "fickle")},
    {"Ada": ("leaves", "fickle"), "Ben": ("kept", "steady")},
    {"Ada": ("returns", "fickle"), "Ben": ("kept", "steady")},
    {"Ada": ("leaves", "fickle"), "Ben": ("sold", "never")},
    {"Ada": ("farewell", "steady"), "Ben": ("kept", "fickle")},
]

FILL_STORAGE = """{
  let filler = ""
  for (let size = 1 << 23; size >= 1; size >>= 1) {
    try { sessionStorage.setItem("filler", filler + "x".repeat(size)); filler += "x".repeat(size) } catch {}
  }
}"""


def consider(tab, name, place, note=ignore):
    with looking(tab, f"{name}’s hope", note):
        if place is not None:
            tab.click(".hunch button", nth=place)


def play(tab, game, note):
    for number in range(12):
        for name, (_, habit) in game.items():
            consider(tab, name, HABITS[habit].get(number), note)
        move(tab, [0] if number % 2 else [0, 2], note)
        if number == 7:
            tab.load()
            open_dialogs(tab, note)

    open_dialogs(tab, note)
    for name in game:
        guess(tab, name, 0, note)


with open_tab() as tab:
    comparison, right_hunches = Comparison(), 0
    for game in GAMES:
        begin_story(tab, game["Ada"][0], game["Ben"][0])
        recording = Recording(tab)
        play(tab, game, recording.note)
        comparison.add(recording, game)

        tab.click(text="Turn over the hopes")
        right_hunches += len(tab.texts(".string .right"))

    assert right_hunches == 16, f"{right_hunches} beads had the right hunch"

    # In storage that's filled to the last byte, a save that grew with a hunch would fail, and say so.
    screens = []
    for place in [None, 4]:
        begin_story(tab, "leaves", "kept")
        tab.evaluate(FILL_STORAGE)
        consider(tab, "Ben", place)
        move(tab, [0, 2])
        screens.append(tab.markup())
        tab.load()
        with looking(tab, "Ben’s hope"):
            assert len(tab.texts(".hunch [aria-pressed=true]")) == (place is not None)
        tab.evaluate("sessionStorage.clear()")

    assert screens[0] == screens[1], f"full storage shows a hunch:{first_difference(*screens)}"
