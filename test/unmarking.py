#!/usr/bin/env python3
"""A second tap where an event was marked unmarks it, and makes no move."""

import random

from support.chromium import open_tab
from support.game import begin_story
from support.presses import middle


def marked(tab):
    return tab.texts("[aria-pressed=true] .title")


def is_button_in_view(tab, height):
    button = tab.box(".move .go")
    return 0 <= button.top and button.bottom <= height


def at_the_foot(tab, title, height):
    """Scrolls until this event is the lowest thing that can be pressed. Gives a spot near its foot."""
    # The first scroll shows whether the move's button stands in the way.
    for _ in range(2):
        foot = min(height, tab.box(".move .go").top - 12)
        tab.evaluate(f"scrollBy(0, {tab.box('.event', title).bottom - foot})")
    event = tab.box(".event", title)
    assert event.bottom > height - 80, f"{title} isn't at the foot of the window"
    return event.x + event.width / 2, event.bottom - 35


def choose_at_the_foot(tab, width, height):
    tab.resize(width, height)
    begin_story(tab, "leaves", "kept")
    for title in ["A room to let", "A third letter", "Pass the string"]:
        tab.click(text=title)
    spot = at_the_foot(tab, "A room to let", height)
    for pause in [0.6, 3]:
        tab.tap(*spot)
        assert marked(tab) == ["A room to let"] and is_button_in_view(tab, height)
        tab.wait(pause)
        tab.tap(*spot)
        prompt = tab.texts(".prompt .eyebrow, .prompt h2")
        assert prompt == ["Turn 1 of 6", "Ada, your turn to hold it. Which happens?"], prompt
        assert marked(tab) == []

    tab.tap(*spot)
    tab.wait(1)
    tab.tap(*middle(tab.box(".move .go")))
    assert tab.texts(".latest h2") == ["A room to let"]


def offer_at_the_foot(tab, width, height):
    tab.resize(width, height)
    begin_story(tab, "leaves", "kept")
    tab.click(text="A man with a tape measure")
    spot = at_the_foot(tab, "An open return", height)
    tab.tap(*spot)
    assert len(marked(tab)) == 2 and is_button_in_view(tab, height)
    tab.wait(1)
    tab.tap(*spot)
    assert tab.texts(".prompt h2") == ["Ben, pick two to offer Ada"], "the string was passed"
    assert marked(tab) == ["A man with a tape measure"]


def tap_twice_all_over(tab, width, height, rng):
    """Whatever the scroll and the spot, a tap that completes a move's marks is undone by another."""
    tab.resize(width, height)
    begin_story(tab, "leaves", "kept")
    tab.click(".event")
    for move in ["an offer", "a choice"]:
        before, completed = tab.texts(".prompt h2") + marked(tab), 0
        while completed < 8:
            # A spot on or just beside an event that isn't marked, and usually near the window's foot.
            titles = tab.texts("[aria-pressed=false] .title")
            title = rng.choice(titles)
            event = tab.box(".event", title)
            down = rng.choice([rng.uniform(0, event.height), event.height + rng.uniform(-15, 15)])
            y = height - rng.uniform(1, rng.choice([100, 100, height - 1]))
            tab.evaluate(f"scrollBy(0, {event.y + down - y})")
            spot = (event.x + rng.uniform(0, event.width), tab.box(".event", title).y + down)
            if not 0 < spot[1] < height:
                continue

            where = f"{move} in a window {width} by {height}, at {spot}"
            # Otherwise Stet would take this and the last round's tap for a double tap, and drop it.
            tab.wait(1)
            tab.tap(*spot)
            if len(tab.texts("[aria-pressed=false] .title")) < len(titles):
                completed += 1
                assert width >= 672 or is_button_in_view(tab, height), f"no button for {where}"
            tab.wait(rng.choice([0.6, 3, 60]))
            tab.tap(*spot)
            after = tab.texts(".prompt h2") + marked(tab)
            assert after == before, f"two taps turned {before} into {after}, for {where}"

        tab.click(".event[aria-pressed=false]")
        tab.click(".move .go")


with open_tab() as tab:
    for phone in [(390, 844), (390, 664), (360, 640)]:
        choose_at_the_foot(tab, *phone)
        offer_at_the_foot(tab, *phone)

    rng = random.Random(1)
    for window in [(390, 844), (320, 568), (667, 375), (342, 192), (844, 390), (1366, 768)]:
        tap_twice_all_over(tab, *window, rng)
