# Reviews

## 2027-01-08, at 7896c93, after "Draw another"

**No bug found.**

### What was tried

All of it was on the released site, in Chromium.

- 150 random games of both tales, with new hopes, hunches and reloads. The cards, turns, verdict,
  review and beads all matched a model that was written apart from the code.
- "Draw another" twice over: by a double click, by Enter, after a reload with the card open, after
  Back from a later visit, and in storage that's full or blocked.
- Double clicks, double taps and a held Enter into the card.
- The hope card for all 18 hopes in 18 window sizes, before the story and with and without a hunch,
  and one game's cards in a high-contrast theme.
- Saves that were cut short, empty, older, or held the hope that was put back. A longest game with
  the longest names takes about 860 of the 1,200 characters that a save is padded to.
- Names that are equal, blank, markup, emoji or Hebrew.

### For the owner to decide

These were all seen, and none is counted as a bug. README.md names all but the second.

1. **Whoever draws second can lose "Draw another" by accident.** Ada draws, and Ben opens his card.
   If he clicks outside it, the window loses the focus, the page is reloaded or 30 seconds pass, the
   story begins and his chance is gone. Nothing on the card warns him. Ada could have looked again.
2. **A slow second tap can put back a hope that hasn't been read.** On a phone on its side, 844 by
   390, "Draw another" appears right under the finger that pressed "Show my hope", for 12 of the 18
   hopes. It does for some at 667 by 375, 375 by 553 and 320 by 568 too. With "Ines leaves", a second
   tap after 0.4 seconds was dropped, but one after 0.6 seconds drew another, which can't be undone.
   The card takes 0.5 seconds to turn over. The test of a double click uses only windows and hopes
   for which the button is somewhere else.
3. **After a failed save, a reload gives a second draw.** With writes made to fail, Ada put back
   "Ines leaves", and the page said that it couldn't save. After a reload she had "Ines leaves" and
   the button again. Storage that filled up after the deal didn't cause this.
4. **The new hope always answers the same question,** though the ticket says only "a different hope,
   at random". Someone who doesn't care where Ines ends up gets another hope about just that.
5. **Escape leaves the pointer on the hunch.** The six hopes are in a fixed order, so a friend who
   looks back can narrow it to two at most. The same goes for a card that times out.
6. **"More below" can be half covered as a card opens.** In a desktop window 412 by 915, with "Pia
   returns" and no hunch, neither those words nor the third ending's tags can be read until the card
   is scrolled. With a phone's scrollbars, at five sizes, no such card opened that way.

## 2027-01-08, at 6e6370d, a second look

**No bug found.** The last review dwelt on the private cards, so this one looked at the shared
screens, the ways out of a card, and the tales.

### What was tried

All of it was on the released site, in Chromium, with the real clock. Phones were emulated.

- What each event's card says of the strings and of the endings that it rules out, the hands, and the
  map's bright endings. In 186 positions, which cover every event of both tales, they matched a model
  that was written apart from the code.
- A whole game by keyboard alone, with Enter held down on every move.
- Second taps, late clicks and a tap outside a card, where they fall on a button that can't be undone.
- Whether a card leaves a trace: a frame after it's hidden, selected text, or a shared screen that
  was scrolled from inside it. It left none.
- Back, with a card, a panel or "Drop the string?" left open, and a copy of the tab.
- Names typed by an input method, cut short at an emoji, or with control characters.
- Text half as large again, windows as small as zooming to 200% and 400% makes them, and the gold
  ring at all 18 endings. The ring was clear of every title.

### For the owner to decide

These were all seen, and none is counted as a bug. README.md names the gaps behind 3, 4 and 5.

1. **On a phone, tapping a card to unmark it can play it.** At 390 by 844, scroll so that an offered
   event is at the foot of the screen, and tap it there. "Let it happen" appears under the finger. A
   second tap after 0.3 seconds was dropped, but one after about half a second, or longer, made the
   move, which can't be undone. It's the same at 390 by 664 and 360 by 640.
2. **"Hide my guess" can lie right over "Turn over the hopes".** It does at 1366 by 768, 1440 by 790
   and 1536 by 730. Ada has guessed, and Ben marks a guess and thinks it over. His card goes after 30
   seconds, with no warning, and a click meant for "Hide my guess" a moment later turns the hopes
   over and fixes both guesses. So did a second click after 0.65 seconds. A double click didn't.
3. **A story can contradict itself.** In the circus, Zelda "can never throw at him again" in
   "Enough", and two turns later her knives make a heart round him in "The outline". There Pia tears
   up her contract, and in the very next event, "Second billing", she's the toast of Paris. At Tern
   Point, Ines burns the prospectus in "Over the embers", and then sails off to map coasts in "Rice
   on the jetty". Nothing tells of the change of mind.
4. **The hopes can be seen, and then a guess still changed.** A copy of the tab turned the hopes over
   while the first tab went on waiting. And if the save at "Turn over the hopes" fails, which the page
   reports, a reload goes back to the guessing.
5. **Names that look alike get no number.** "Ada" with a Latin and with a Cyrillic A gave two cards
   that read the same, so only the color says who should look away.
6. **"Drop the string?" can outlive its story.** Leave it open, open the page again in the same tab
   by another address, drop the story there, and go Back. "Deal the hopes" then brings up the old
   question over the new deal, and "Drop it" drops that deal.
7. **Zoomed to 400%, a private card can hardly be read.** In a window 342 by 192, which is 1366 by
   768 at that zoom, it shows about 19 pixels of itself at a time, and still goes after 30 seconds.
8. **"New story" on the last screen doesn't ask first,** as it does on every other, and the review
   can't be got back.
9. **The released site works only at the top of its address.** Served from a folder, such as /game/,
   it opened blank. That's Stet's default, and README.md doesn't mention it.
