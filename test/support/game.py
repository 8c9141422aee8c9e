"""Plays the game in a tab, by its buttons' words. Ada is the first player, and Ben is the second.

A step that takes `note` calls it at each screen on the way, with a name for the screen, and with
its player if a private card is showing. screens.py uses that to record them."""

import contextlib
import json
import types

NAMES = ["Ada", "Ben"]

# The places among the options of each offer and choice in a story that ends in "Rice on the jetty".
WEDDING = [[3, 1], [1], [3, 1], [1], [0, 3], [0], [0, 1], [0], [0, 1], [0], [0, 1], [0]]


def ignore(screen, looking=None):
    pass


def saved_text(tab):
    return tab.evaluate("sessionStorage.getItem('sitting')")


def saved_game(tab):
    return json.loads(saved_text(tab))["playing"]


def store(tab, text):
    tab.evaluate(f"sessionStorage.setItem('sitting', {json.dumps(text)})")


def resume(tab, text):
    tab.evaluate("sessionStorage.clear()")
    store(tab, text)
    tab.load()


def deal(tab, adas, bens, book="tern_point"):
    """The hopes are fixed by way of a saved game."""
    playing = {
        "hopes": {"first": adas, "second": bens},
        "has_drawn": {"first": False, "second": False},
        "turns": [],
    }
    names = {"first": "Ada", "second": "Ben"}
    store(tab, json.dumps({"names": names, "book": book, "playing": playing}))
    tab.load()


def owner(button):
    """Each button that asks for a private card begins with its player's name."""
    return next(name for name in NAMES if button.startswith(name))


def ask(tab, button, note=ignore):
    """Asks for a private card, and waits until the warning is ready to show it."""
    tab.click(text=button)
    tab.wait(1)
    tab.finish_animations()
    note(f"the warning after “{button}”")


def show(tab, button, note=ignore):
    ask(tab, button, note)
    tab.click(text=f"I’m {owner(button)}. Show my {'guess' if 'guess' in button else 'hope'}")


def hide(tab):
    tab.click(text="Hide my")


@contextlib.contextmanager
def looking(tab, button, note=ignore):
    """Shows a private card for the length of a `with`, and notes it as that leaves it."""
    show(tab, button, note)
    yield
    note(f"the card from “{button}”", owner(button))
    hide(tab)
    note(f"the screen after the card from “{button}”")


def look(tab, button, note=ignore):
    with looking(tab, button, note):
        pass


def begin_story(tab, adas, bens, book="tern_point"):
    deal(tab, adas, bens, book)
    for name in NAMES:
        look(tab, f"{name}, draw your hope")
    tab.wait(1)


def mark(tab, places, note=ignore):
    for place in places:
        tab.click(".event", nth=place)
        note(f"the screen with event {place} marked")


def move(tab, places, note=ignore):
    """Offers or chooses the events at these places among the options."""
    mark(tab, places, note)
    tab.click(".move .go")
    note(f"the screen after playing {places}")


def guess(tab, name, place, note=ignore):
    [button] = [text for text in tab.texts(".guessers button") if owner(text) == name]
    with looking(tab, button, note):
        note(f"{name}'s guessing card, as it opens", name)
        tab.click(".choices button", nth=place)


def finish_story(tab, adas, adas_guess):
    """Plays to the wedding, where Ada guesses the hope at this place on her card."""
    begin_story(tab, adas, "kept")
    for places in WEDDING:
        move(tab, places)
    assert tab.texts(".last-words h2") == ["Rice on the jetty"]
    guess(tab, "Ada", adas_guess)
    tab.wait(2)


def saves_by_stage(tab, adas="leaves", adas_guess=0):
    """What's saved at each stage of a game in which Ben hopes that the house is kept."""
    saves = types.SimpleNamespace()
    deal(tab, adas, "kept")
    saves.dealt = saved_text(tab)
    look(tab, "Ada, draw your hope")
    saves.ada_has_drawn = saved_text(tab)
    look(tab, "Ben, draw your hope")
    saves.begun = saved_text(tab)
    mark(tab, [0, 1])
    saves.offer_marked = saved_text(tab)
    tab.click(text="Pass the string")
    mark(tab, [0])
    saves.choice_marked = saved_text(tab)
    finish_story(tab, adas, adas_guess)
    saves.ada_has_guessed = saved_text(tab)
    guess(tab, "Ben", 0)
    saves.both_have_guessed = saved_text(tab)
    return saves
