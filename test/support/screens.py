"""Records the markup of each screen that a game's steps pass, and compares one game's with
another's, for the scripts that look for leaks."""

import collections
import os

from support.game import NAMES, look

# `looking` is the player whose private card is showing, if anyone's is.
Screen = collections.namedtuple("Screen", "name looking markup")


class Recording:
    """Give its `note` to the steps of game.py."""

    def __init__(self, tab):
        self.tab, self.screens = tab, []

    def note(self, name, looking=None):
        self.screens.append(Screen(f"{name} (step {len(self.screens)})", looking, self.tab.markup()))


class Comparison:
    """Expects each step to look the same in every game, but that a private card may go by its own
    player's secrets."""

    def __init__(self, subject="these games"):
        self.subject, self.first_seen = subject, {}

    def add(self, recording, secrets):
        """`secrets` has, for each player, all that sets this game apart from the others."""
        for step, screen in enumerate(recording.screens):
            key = (step, secrets.get(screen.looking))
            earlier, expected = self.first_seen.setdefault(key, (secrets, screen.markup))
            assert screen.markup == expected, (
                f"in {self.subject}, {screen.name} tells {earlier} from {secrets}:"
                + first_difference(expected, screen.markup)
            )


def open_dialogs(tab, note):
    """Opens everything that the top bar has."""
    for panel in ["Story so far", "How to play"]:
        tab.click(text=panel)
        note(panel)
        tab.click("[aria-label=Close]")
    tab.click(text="New story")
    note("New story")
    tab.click(text="Keep playing")
    for name in NAMES:
        look(tab, f"{name}’s hope", note)


def first_difference(one, other):
    start = max(0, len(os.path.commonprefix([one, other])) - 100)
    return f"\n  {one[start:start + 200]}\n  {other[start:start + 200]}"
