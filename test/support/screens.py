"""Steps through a game, for the scripts that compare its screens under different deals."""

import os


# Each of these steps yields a name for the screen, and whose card is showing, if anyone's is.
def look(tab, button):
    for name in ["Ada", "Ben"]:
        tab.click(text=button.format(name))
        tab.wait(1)
        yield f"the warning before {name}'s card", None
        tab.click(text=f"I’m {name}. Show my hope")
        yield f"{name}'s card", name
        tab.click(text="Hide my hope")
        yield f"the screen after {name}'s card", None


def guess(tab, name, choice):
    tab.click(".guessers button", text=name)
    tab.wait(1)
    yield f"the warning before {name}'s guess", None
    tab.click(text=f"I’m {name}. Show my guess")
    yield f"{name}'s guessing card", name
    tab.click(".choices button", nth=choice)
    yield f"{name}'s guess", name
    tab.click(text="Hide my guess")
    yield f"the screen after {name}'s guess", None


def open_dialogs(tab):
    for panel in ["Story so far", "How to play"]:
        tab.click(text=panel)
        yield panel, None
        tab.click("[aria-label=Close]")
    tab.click(text="New story")
    yield "New story", None
    tab.click(text="Keep playing")
    yield from look(tab, "{}’s hope")


def move(tab, name, cards):
    for card in cards:
        tab.click(".event", nth=card)
        yield f"a card marked for {name}", None
    tab.click(".move .go")
    yield f"the screen after {name}", None


def first_difference(one, other):
    start = max(0, len(os.path.commonprefix([one, other])) - 100)
    return f"\n  {one[start:start + 200]}\n  {other[start:start + 200]}"
