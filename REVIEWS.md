# Reviews

## 2027-01-08, at 7896c93, after "Draw another"

**No bug found.**

### What was tried

All of it was on the released site, in Chromium.

- 150 random games of both tales, with new hopes, hunches and reloads. The cards, turns, verdict,
  review and beads all matched a model that was written apart from the code.
- "Draw another" twice over: by a double click, by Enter, after a reload with the card open, after
  Back from a later visit, and in storage that's full or blocked.
- Double clicks, double taps and a held Enter into the card.
- The hope card for all 18 hopes in 18 window sizes, before the story and with and without a hunch,
  and one game's cards in a high-contrast theme.
- Saves that were cut short, empty, older, or held the hope that was put back. A longest game with
  the longest names takes about 860 of the 1,200 characters that a save is padded to.
- Names that are equal, blank, markup, emoji or Hebrew.

### For the owner to decide

These were all seen, and none is counted as a bug. README.md names all but the second.

1. **Whoever draws second can lose "Draw another" by accident.** Ada draws, and Ben opens his card.
   If he clicks outside it, the window loses the focus, the page is reloaded or 30 seconds pass, the
   story begins and his chance is gone. Nothing on the card warns him. Ada could have looked again.
2. **A slow second tap can put back a hope that hasn't been read.** On a phone on its side, 844 by
   390, "Draw another" appears right under the finger that pressed "Show my hope", for 12 of the 18
   hopes. It does for some at 667 by 375, 375 by 553 and 320 by 568 too. With "Ines leaves", a second
   tap after 0.4 seconds was dropped, but one after 0.6 seconds drew another, which can't be undone.
   The card takes 0.5 seconds to turn over. The test of a double click uses only windows and hopes
   for which the button is somewhere else.
3. **After a failed save, a reload gives a second draw.** With writes made to fail, Ada put back
   "Ines leaves", and the page said that it couldn't save. After a reload she had "Ines leaves" and
   the button again. Storage that filled up after the deal didn't cause this.
4. **The new hope always answers the same question,** though the ticket says only "a different hope,
   at random". Someone who doesn't care where Ines ends up gets another hope about just that.
5. **Escape leaves the pointer on the hunch.** The six hopes are in a fixed order, so a friend who
   looks back can narrow it to two at most. The same goes for a card that times out.
6. **"More below" can be half covered as a card opens.** In a desktop window 412 by 915, with "Pia
   returns" and no hunch, neither those words nor the third ending's tags can be read until the card
   is scrolled. With a phone's scrollbars, at five sizes, no such card opened that way.
