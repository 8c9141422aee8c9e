#!/usr/bin/env python3
"""A high-contrast theme repaints the page, but not its drawings. So each drawing with words in it
has to keep the background that its colors were chosen for."""

from support.chromium import open_tab
from support.game import begin_story

BACKGROUNDS = """[...document.querySelectorAll("svg:has(text)")].map(drawing => {
  for (let element = drawing; element; element = element.parentElement) {
    const {backgroundColor, backgroundImage} = getComputedStyle(element)
    if (backgroundImage != "none") return backgroundImage
    if (!backgroundColor.startsWith("rgba")) return backgroundColor
  }
})"""

with open_tab() as tab:
    begin_story(tab, "leaves", "kept")
    expected = tab.evaluate(BACKGROUNDS)
    assert len(expected) == 2 and all(expected), f"the hands and the map are drawn on {expected}"
    tab.call("Emulation.setEmulatedMedia", features=[{"name": "forced-colors", "value": "active"}])
    found = tab.evaluate(BACKGROUNDS)
    assert found == expected, f"the drawings are on {found}, and not {expected}"
