#!/usr/bin/env python3
"""Makes the same moves with different hunches, and compares the page's whole markup after each click.

Until the reveal it has to be the same in every game, whether or not there are hunches. A private
card has to be the same in all the games where its player has the same hope and hunches, whatever
their friend holds or suspects."""

from support.chromium import open_tab
from support.screens import first_difference, guess, move, open_dialogs

# Which of the six hopes a player presses before each move, if any. Pressing one again clears it.
HABITS = {
    "never": {},
    "steady": {0: 0},
    "fickle": {1: 0, 2: 1, 4: 1, 5: 2, 7: 3, 9: 4, 11: 5},
}

# Each player's hope and habit. Counted by hand, 16 of their moves are made with the right hunch.
GAMES = [
    {"Ada": ("leaves", "never"), "Ben": ("kept", "never")},
    {"Ada": ("leaves", "steady"), "Ben": ("kept", "never")},
    {"Ada": ("leaves", "never"), "Ben": ("kept", "fickle")},
    {"Ada": ("leaves", "steady"), "Ben": ("love", "fickle")},
    {"Ada": ("leaves", "fickle"), "Ben": ("kept", "steady")},
    {"Ada": ("returns", "fickle"), "Ben": ("kept", "steady")},
    {"Ada": ("leaves", "fickle"), "Ben": ("sold", "never")},
    {"Ada": ("farewell", "steady"), "Ben": ("kept", "fickle")},
]

FILL_STORAGE = """{
  let filler = ""
  for (let size = 1 << 23; size >= 1; size >>= 1) {
    try { sessionStorage.setItem("filler", filler + "x".repeat(size)); filler += "x".repeat(size) } catch {}
  }
}"""


def consider(tab, name, choice):
    tab.click(text=f"{name}’s hope")
    tab.wait(1)
    yield f"the warning before {name}'s card", None
    tab.click(text="Show my hope")
    if choice is not None:
        tab.click(".hunch button", nth=choice)
    yield f"{name}'s card", name
    tab.click(text="Hide my hope")
    yield f"the screen after {name}'s card", None


def play(tab, game):
    for number in range(12):
        for name, (_, habit) in game.items():
            yield from consider(tab, name, HABITS[habit].get(number))
        yield from move(tab, f"move {number}", [0] if number % 2 else [0, 2])
        if number == 7:
            tab.load()
            yield from open_dialogs(tab)

    yield from open_dialogs(tab)
    for name in game:
        yield from guess(tab, name, 0)


with open_tab() as tab:
    first_seen, right_hunches = {}, 0
    for game in GAMES:
        tab.begin_story(game["Ada"][0], game["Ben"][0])
        for step, (screen, looking) in enumerate(play(tab, game)):
            markup = tab.markup()
            key = (step, game.get(looking))
            earlier, expected = first_seen.setdefault(key, (game, markup))
            assert markup == expected, (
                f"{screen} tells {earlier} from {game}:{first_difference(expected, markup)}"
            )

        tab.click(text="Turn over the hopes")
        right_hunches += len(tab.texts(".string .right"))

    assert right_hunches == 16, f"{right_hunches} beads had the right hunch"

    # In storage that's filled to the last byte, a save that grew with a hunch would fail, and say so.
    screens = []
    for choice in [None, 4]:
        tab.begin_story("leaves", "kept")
        tab.evaluate(FILL_STORAGE)
        list(consider(tab, "Ben", choice))
        list(move(tab, "the opening offer", [0, 2]))
        screens.append(tab.markup())
        tab.load()
        tab.click(text="Ben’s hope")
        tab.wait(1)
        tab.click(text="Show my hope")
        assert len(tab.texts(".hunch [aria-pressed=true]")) == (choice is not None)
        tab.click(text="Hide my hope")
        tab.evaluate("sessionStorage.clear()")

    assert screens[0] == screens[1], f"full storage shows a hunch:{first_difference(*screens)}"
