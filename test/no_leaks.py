#!/usr/bin/env python3
"""Makes the same moves under different deals, and compares the page's whole markup after each click.

Until the reveal it has to be the same under all of them, though the guesses differ too. While a
player is looking at a card of their own, it has to be the same under all the deals that give them
that hope, whatever their friend holds or has guessed."""

import itertools

from support.chromium import open_tab
from support.game import NAMES, deal, guess, look, move
from support.screens import Comparison, Recording, open_dialogs

QUESTIONS = [
    ["leaves", "stays", "returns"],
    ["kept", "sold", "shared"],
    ["love", "friendship", "farewell"],
]

# All 54 deals are drawn. To save time, 18 are played out, in which each player holds each hope
# twice, with a different one for their friend.
DEALS = [
    ({"Ada": adas[place], "Ben": bens[(place + shift) % 3]}, shift == 1)
    for adas, bens in itertools.permutations(QUESTIONS, 2)
    for place, shift in itertools.product(range(3), repeat=2)
]


# A player's guess goes by their own hope alone. The last is right in one of the two deals that are
# played out with that hope, and wrong in the other.
def choices(name, hope):
    [place] = [answers.index(hope) for answers in QUESTIONS if hope in answers]
    return [3 + place, (place + 1) % 3] if name == "Ada" else [place, 3 + (place - 1) % 3]


def play(tab, hopes, is_played_out, note):
    note("the opening")
    for name in NAMES:
        look(tab, f"{name}, draw your hope", note)
    if not is_played_out:
        return

    for turn in range(1, 7):
        move(tab, [0, 2], note)
        # By now some deals have lost their agreement, and others haven't.
        if turn == 5:
            open_dialogs(tab, note)
        move(tab, [turn % 2], note)

    open_dialogs(tab, note)
    for attempt, name in itertools.product(range(2), NAMES):
        guess(tab, name, choices(name, hopes[name])[attempt], note)
    tab.load()
    note("a reload after the guesses")
    open_dialogs(tab, note)


class WishRecording(Recording):
    """Also keeps the wish on each player's hope card, which mustn't change."""

    def __init__(self, tab):
        super().__init__(tab)
        self.wishes = {}

    def note(self, name, looking=None):
        super().note(name, looking)
        if looking and not self.tab.texts(".guess"):
            [wish] = self.tab.texts(".wish")
            assert self.wishes.setdefault(looking, wish) == wish, f"{name} changed to “{wish}”"


with open_tab() as tab:
    comparison, cards_drawn, right_guesses = Comparison(), set(), 0
    for hopes, is_played_out in DEALS:
        deal(tab, hopes["Ada"], hopes["Ben"])
        recording = WishRecording(tab)
        play(tab, hopes, is_played_out, recording.note)
        comparison.add(recording, hopes)

        cards = (recording.wishes["Ada"], recording.wishes["Ben"])
        cards_drawn.add(cards)
        if is_played_out:
            tab.click(text="Turn over the hopes")
            assert tuple(tab.texts(".wish")) == cards, f"{hopes} is revealed wrongly"
            right_guesses += sum("guessed it" in text for text in tab.texts(".outcome"))

    assert len(cards_drawn) == 54, "the page didn't get every deal"
    assert right_guesses == 18, f"{right_guesses} of the 36 guesses were right, and not half"
