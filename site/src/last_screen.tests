// The last screen: the hopes turned over, the verdict and the review.
import test_tabs { css, open_tab }
import ./players { Both }
import ./steps { guess_and_reveal, play, resume, saved_at }

with test_tabs

test "at the circus, the review finds an offer that was made with no hunch" {
  set_time_limit(120s)
  tab = open_tab("/")
  resume(tab, saved_at(:drawing, hopes: Both { first: :returns, second: :love }, book: :circus))
  _ = steps.draw(tab, "Ben")
  steps.press_hunch(tab, "Ada", "A romance")
  play(tab, "The trick with the knife", "The whip-round")
  play(tab, "Everyone on the rope", "A night under a roof")
  play(tab, "Straight back up", "The front page")
  play(tab, "The whole deck", "An old suitcase")
  play(tab, "Patter", "No ringmaster")
  play(tab, "The hundredth year", "The company")
  guess_and_reveal(tab, "A friendship", "Pia returns")
  expect tab.texts(css(".reveal h2, .review h2, .cause, .misreading")) == [
    "Only Ada’s hope came true",
    "Turn 4 was the last when both hopes could still come true",
    "Ben offered “Patter” and “No ringmaster”, and held back “Twenty-one patches”, which could "
      + "have given you both what you hoped for.",
    "Ben had no hunch. Ada’s hope had shown in 4 of 4 moves.",
  ]
  expect tab.texts(css(".nearly li")) == ["Twenty-one patches", "Number twelve"]
  expect tab.texts(css(".string h3")) == ["Ada had it, and let it go", "Ben read Ada at the end"]
}
