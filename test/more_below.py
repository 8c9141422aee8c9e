#!/usr/bin/env python3
"""A private card says "More below" just when its last line is out of view. The words are covered
otherwise, and not removed, so this asks the browser what's on top at their place."""

from support.chromium import open_tab
from support.game import begin_story, deal, hide, move, show
from support.presses import scroll_card

SAYS_MORE = """{
  const words = document.querySelector(".more"), box = words.getBoundingClientRect()
  words.contains(document.elementFromPoint(box.x + box.width / 2, box.y + box.height * 0.8))
}"""

IS_COVERED = """{
  const words = document.querySelector(".more"), box = words.getBoundingClientRect()
  !words.contains(document.elementFromPoint(box.x + box.width / 2, box.y + 2))
}"""

IS_END_IN_VIEW = """document.querySelector(".granting, .guess .aside").getBoundingClientRect().bottom
  <= document.querySelector(".more").getBoundingClientRect().top + 1"""


def check(tab, card, has_more):
    found = [tab.evaluate(question) for question in [SAYS_MORE, IS_COVERED, IS_END_IN_VIEW]]
    assert found == [has_more, not has_more, not has_more], f"{card} gives {found}"


with open_tab() as tab:
    tab.resize(320, 640)
    deal(tab, "shared", "love", "circus")
    show(tab, "Ada, draw your hope")
    check(tab, "a long wish on a small phone", True)
    tab.resize(1280, 800)
    check(tab, "a long wish in a wide window", False)
    hide(tab)

    tab.resize(390, 844)
    begin_story(tab, "leaves", "kept")
    show(tab, "Ada’s hope")
    tab.click(".hunch button", text="House shared")
    for distance, has_more in [(0, True), (40, True), (1000, False), (-40, True)]:
        scroll_card(tab, distance)
        check(tab, f"a hunch on a phone, scrolled by {distance}", has_more)
    hide(tab)

    for places in [[0, 1], [0]] * 6:
        move(tab, places)
    show(tab, "Ada, make your guess")
    check(tab, "a guess on a phone", False)
    tab.resize(568, 320)
    check(tab, "a guess that fills a small phone on its side", False)
    tab.resize(667, 375)
    check(tab, "a guess on a phone that's on its side", True)
    tab.resize(342, 192)
    check(tab, "a guess at 400% zoom", True)
