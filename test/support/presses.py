"""Steps for the scripts that press places in the window, whatever is there."""

import json

from support.screens import guess, move

# The places among the options of each offer and choice in a story that ends in "Rice on the jetty".
WEDDING = [[3, 1], [1], [3, 1], [1], [0, 3], [0], [0, 1], [0], [0, 1], [0], [0, 1], [0]]


def game(tab):
    return json.loads(tab.saved())["playing"]


def middle(box):
    return box.x + box.width / 2, box.y + box.height / 2


def spot_in_both(one, other, rng):
    """A spot that's drawn from where two boxes overlap, or None. It keeps off their round corners."""
    left, right = max(one.left, other.left) + 8, min(one.right, other.right) - 8
    top, bottom = max(one.top, other.top) + 8, min(one.bottom, other.bottom) - 8
    if left < right and top < bottom:
        return rng.uniform(left, right), rng.uniform(top, bottom)


def finish_story(tab, adas, adas_guess):
    """Plays to the wedding, where Ada guesses the hope at this place on her card."""
    tab.begin_story(adas, "kept")
    for cards in WEDDING:
        list(move(tab, "a move", cards))
    assert tab.texts(".last-words h2") == ["Rice on the jetty"]
    list(guess(tab, "Ada", adas_guess))
    tab.wait(2)


def warn(tab, button):
    """Asks for a private card, and gives the place of the button that shows it."""
    tab.click(text=button)
    tab.wait(1)
    return tab.box("dialog .go")


def show(tab, button):
    """Opens a private card, and gives the place of the button that hides it."""
    warn(tab, button)
    tab.click(text="Show my")
    return tab.box("dialog .go")
