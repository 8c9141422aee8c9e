#!/usr/bin/env python3
"""A private card says "More below" just when its last line is out of view. The words are covered
otherwise, and not removed, so this asks the browser what's on top at their place."""

from support.chromium import open_tab
from support.screens import move

SAYS_MORE = """{
  const words = document.querySelector(".more"), box = words.getBoundingClientRect()
  words.contains(document.elementFromPoint(box.x + box.width / 2, box.y + box.height * 0.8))
}"""

IS_COVERED = """{
  const words = document.querySelector(".more"), box = words.getBoundingClientRect()
  !words.contains(document.elementFromPoint(box.x + box.width / 2, box.y + 2))
}"""

IS_END_IN_VIEW = """document.querySelector(".granting, .guess .aside").getBoundingClientRect().bottom
  <= document.querySelector(".more").getBoundingClientRect().top + 1"""


def scroll_by(tab, distance):
    tab.evaluate(f"document.querySelector('.scroller').scrollBy(0, {distance})")


def check(tab, card, has_more):
    found = [tab.evaluate(question) for question in [SAYS_MORE, IS_COVERED, IS_END_IN_VIEW]]
    assert found == [has_more, not has_more, not has_more], f"{card} gives {found}"


def show(tab, button, card="hope"):
    tab.click(text=button)
    tab.wait(1)
    tab.click(text=f"Show my {card}")


with open_tab() as tab:
    tab.resize(320, 640)
    tab.deal("shared", "love", "circus")
    show(tab, "Ada, draw your hope")
    check(tab, "a long wish on a small phone", True)
    tab.resize(1280, 800)
    check(tab, "a long wish in a wide window", False)
    tab.click(text="Hide my hope")

    tab.resize(390, 844)
    tab.begin_story("leaves", "kept")
    show(tab, "Ada’s hope")
    tab.click(".hunch button", text="House shared")
    for distance, has_more in [(0, True), (40, True), (1000, False), (-40, True)]:
        scroll_by(tab, distance)
        check(tab, f"a hunch on a phone, scrolled by {distance}", has_more)
    tab.click(text="Hide my hope")

    for turn in range(1, 7):
        list(move(tab, f"offer {turn}", [0, 1]))
        list(move(tab, f"choice {turn}", [0]))
    show(tab, "Ada, make your guess", "guess")
    check(tab, "a guess on a phone", False)
    tab.resize(568, 320)
    check(tab, "a guess that fills a small phone on its side", False)
    tab.resize(667, 375)
    check(tab, "a guess on a phone that's on its side", True)
    tab.resize(342, 192)
    check(tab, "a guess at 400% zoom", True)
