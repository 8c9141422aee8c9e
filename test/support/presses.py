"""Finds places in the window, for the scripts that press them whatever is there."""

from support.game import ask, show


def middle(box):
    return box.x + box.width / 2, box.y + box.height / 2


def spot_in_both(one, other, rng):
    """A spot that's drawn from where two boxes overlap, or None. It keeps off their round corners."""
    left, right = max(one.left, other.left) + 8, min(one.right, other.right) - 8
    top, bottom = max(one.top, other.top) + 8, min(one.bottom, other.bottom) - 8
    if left < right and top < bottom:
        return rng.uniform(left, right), rng.uniform(top, bottom)


def opening_button(tab, button):
    """Asks for a private card, and gives the place of the button that shows it."""
    ask(tab, button)
    return tab.box("dialog .go")


def closing_button(tab, button):
    """Shows a private card, and gives the place of the button that hides it."""
    show(tab, button)
    return tab.box("dialog .go")


def scroll_card(tab, distance):
    tab.evaluate(f"document.querySelector('.scroller').scrollBy(0, {distance})")
