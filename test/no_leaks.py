#!/usr/bin/env python3
"""Makes the same moves under different deals, and compares the page's whole markup after each click.

Until the reveal it has to be the same under all of them, though the guesses differ too. While a
player is looking at a card of their own, it has to be the same under all the deals that give them
that hope, whatever their friend holds or has guessed."""

import itertools

from support.chromium import open_tab
from support.screens import first_difference, guess, look, move, open_dialogs

QUESTIONS = [
    ["leaves", "stays", "returns"],
    ["kept", "sold", "shared"],
    ["love", "friendship", "farewell"],
]

# All 54 deals are drawn. To save time, 18 are played out, in which each player holds each hope
# twice, with a different one for their friend.
DEALS = [
    ({"Ada": adas[place], "Ben": bens[(place + shift) % 3]}, shift == 1)
    for adas, bens in itertools.permutations(QUESTIONS, 2)
    for place, shift in itertools.product(range(3), repeat=2)
]


# A player's guess goes by their own hope alone. The last is right in one of the two deals that are
# played out with that hope, and wrong in the other.
def choices(name, hope):
    [place] = [answers.index(hope) for answers in QUESTIONS if hope in answers]
    return [3 + place, (place + 1) % 3] if name == "Ada" else [place, 3 + (place - 1) % 3]


def play(tab, hopes, is_played_out):
    yield "the opening", None
    yield from look(tab, "{}, draw your hope")
    if not is_played_out:
        return

    for turn in range(1, 7):
        yield from move(tab, f"offer {turn}", [0, 2])
        # By now some deals have lost their agreement, and others haven't.
        if turn == 5:
            yield from open_dialogs(tab)
        yield from move(tab, f"choice {turn}", [turn % 2])

    yield from open_dialogs(tab)
    for attempt, name in itertools.product(range(2), ["Ada", "Ben"]):
        yield from guess(tab, name, choices(name, hopes[name])[attempt])
    tab.load()
    yield "a reload after the guesses", None
    yield from open_dialogs(tab)


with open_tab() as tab:
    first_seen, cards_drawn, right_guesses = {}, set(), 0
    for hopes, is_played_out in DEALS:
        tab.deal(hopes["Ada"], hopes["Ben"])
        wishes = {}
        for step, (screen, looking) in enumerate(play(tab, hopes, is_played_out)):
            markup = tab.markup()
            earlier, expected = first_seen.setdefault((step, hopes.get(looking)), (hopes, markup))
            assert markup == expected, (
                f"{screen} tells {earlier} from {hopes}:{first_difference(expected, markup)}"
            )
            if looking and not tab.texts(".guess"):
                [wish] = tab.texts(".wish")
                assert wishes.setdefault(looking, wish) == wish, f"{screen} changed under {hopes}"

        cards = (wishes["Ada"], wishes["Ben"])
        cards_drawn.add(cards)
        if is_played_out:
            tab.click(text="Turn over the hopes")
            assert tuple(tab.texts(".wish")) == cards, f"{hopes} is revealed wrongly"
            right_guesses += sum("guessed it" in text for text in tab.texts(".outcome"))

    assert len(cards_drawn) == 54, "the page didn't get every deal"
    assert right_guesses == 18, f"{right_guesses} of the 36 guesses were right, and not half"
