// The last screen: the hopes turned over, the verdict and the review.
import test_tabs { css, open_tab }
import ./hopes { Hope }
import ./players { Both }
import ./steps {
  begin_with_hopes, finish_with_hopes, guess_and_reveal, guess_anything_and_reveal, play, resume,
  saved_at,
}

with test_tabs

test "the ending reveals each hope, whether it came true, and what the other guessed" {
  tab = finish_with_hopes(:sold, :love)
  guess_and_reveal(tab, "A romance", "Ines stays")
  tab.reload()
  expect tab.texts(css(".hope-card .eyebrow")) == ["Ada hoped", "Ben hoped"]
  expect tab.texts(css(".wish"))
    == ["The house is sold, and they are free of it.", "Marit and Abel marry at last."]
  expect tab.texts(css(".outcome .prose"))
    == ["It wasn’t to be. Ben guessed “Ines stays”.", "It came true. Ada guessed it."]
}

test "the verdict says whose hopes came true, when both guesses are right" {
  set_time_limit(120s)
  ((adas, bens_guess), (bens, adas_guess), verdict) = each(
    ((Hope.leaves, "Ines leaves"), (Hope.kept, "House kept"), "You held it together"),
    ((Hope.leaves, "Ines leaves"), (Hope.love, "A romance"), "You held it together"),
    ((Hope.leaves, "Ines leaves"), (Hope.sold, "House sold"), "Only Ada’s hope came true"),
    ((Hope.stays, "Ines stays"), (Hope.kept, "House kept"), "Only Ben’s hope came true"),
    ((Hope.stays, "Ines stays"), (Hope.sold, "House sold"), "It slipped through all your fingers"),
  )
  tab = finish_with_hopes(adas, bens)
  guess_and_reveal(tab, adas_guess, bens_guess)
  expect tab.texts(css(".reveal h2")) == [verdict]
}

test "right guesses don't win a story that missed the agreement" {
  tab = finish_with_hopes(:leaves, :sold)
  guess_and_reveal(tab, "House sold", "Ines leaves")
  expect tab.texts(css(".reveal h2, .review h2, .nearly li")) == [
    "Only Ada’s hope came true",
    "Turn 6 was the last when both hopes could still come true",
    "Four winds",
  ]
}

test "a wrong guess doesn't hold it together, though no agreement was missed" {
  set_time_limit(120s)
  (adas_guess, bens_guess) =
    each(("A romance", "A romance"), ("A romance", "Ines leaves"), ("House kept", "A romance"))
  tab = finish_with_hopes(:leaves, :kept)
  guess_and_reveal(tab, adas_guess, bens_guess)
  expect tab.texts(css(".reveal h2")) == ["Both hopes came true, with some luck"]
  expect tab.has_text(css(".cause"), "no agreement was missed")
}

// The story goes through scenes 4, 10, 11, 17, 26 and 35. These answers were traced on the map by
// hand.
test "the review names the last open turn, the move that lost it, and the way not taken" {
  set_time_limit(120s)
  (adas, bens, turn, move, nearly) = each(
    (Hope.leaves, Hope.sold, 6, "Ben chose “Rice on the jetty” over “Four winds”", "Four winds"),
    (
      Hope.stays,
      Hope.kept,
      5,
      "Ada chose “Asked again” over “The timetable”",
      "The timetable, The new pilot",
    ),
    (
      Hope.stays,
      Hope.love,
      5,
      "Ada offered “Rice on the jetty” and “Four winds”, and held back “The long table”",
      "The long table",
    ),
    (
      Hope.stays,
      Hope.sold,
      4,
      "Ben offered “Asked again” and “The timetable”, and held back “Over the embers”",
      "Over the embers, The boatyard",
    ),
    (
      Hope.returns,
      Hope.shared,
      3,
      "Ada chose “Father’s fiddle” over “A cottage for two”",
      "A cottage for two, The blue dress, A stone from the step, The open door",
    ),
  )
  tab = finish_with_hopes(adas, bens)
  guess_anything_and_reveal(tab)
  expect tab.texts(css(".review h2"))
    == ["Turn {turn} was the last when both hopes could still come true"]
  expect tab.texts(css(".ringed")) == ["{turn}"]
  expect tab.texts(css(".cause")) == ["{move}, which could have given you both what you hoped for."]
  expect tab.texts(css(".nearly li")).join(", ") == nearly
}

test "the review's map draws the missed step, and circles the agreement" {
  tab = finish_with_hopes(:leaves, :sold)
  guess_anything_and_reveal(tab)

  // The fork is straight up at 175, and the agreement is a ninth of a turn on, at 208.
  expect tab.attribute(css(".missed"), "d") == "M 0.0 -175.0 L 133.7 -159.3"
  expect tab.attribute(css(".agreement"), "transform") == "rotate(40)"
  expect (tab.attribute(css(".told"), "d") else "").ends_with(
    "L 0.0 -142.0 L 0.0 -175.0 L 0.0 -208.0"
  )
}

test "a story that grants both hopes has missed nothing" {
  tab = finish_with_hopes(:leaves, :kept)
  guess_anything_and_reveal(tab)
  expect tab.is_visible("Both hopes stayed in reach right up to turn 6")
  expect tab.has_text(css(".cause"), "no agreement was missed")
    and tab.count(css(".nearly, .missed")) == 0
}

test "the last screen tells the real ending and the missed one, each with its own beads" {
  tab = finish_with_hopes(:returns, :shared)
  guess_anything_and_reveal(tab)
  expect tab.has_text(css(".nearly .prose"), "They have kept her a peg.")
  expect tab.has_text(css(".journal section:last-child .prose"), "The roof has not leaked since.")
  for hope in ["leaves", "kept", "love", "returns", "shared", "farewell"] {
    expect tab.count(css(".ending.bright .bead.{hope}")) == 1
  }
}

test "the review says what the key bead means, even if the story never leaned that way" {
  tab = begin_with_hopes(:returns, :love)
  play(tab, "A third letter", "A room to let")
  play(tab, "Counting buckets", "One candle")
  play(tab, "The door off its hinges", "A cottage for two")
  play(tab, "The other debts", "The blue dress")
  play(tab, "A stone from the step", "Forty keys")
  play(tab, "Room on the sofa", "The open door")
  guess_anything_and_reveal(tab)
  expect tab.texts(css(".hope-tag")).has("House kept")
}

test "at the circus, the review finds an offer that was made with no hunch" {
  set_time_limit(120s)
  tab = open_tab("/")
  resume(tab, saved_at(:drawing, hopes: Both { first: :returns, second: :love }, book: :circus))
  _ = steps.draw(tab, "Ben")
  steps.press_hunch(tab, "Ada", "A romance")
  play(tab, "The trick with the knife", "The whip-round")
  play(tab, "Everyone on the rope", "A night under a roof")
  play(tab, "Straight back up", "The front page")
  play(tab, "The whole deck", "An old suitcase")
  play(tab, "Patter", "No ringmaster")
  play(tab, "The hundredth year", "The company")
  guess_and_reveal(tab, "A friendship", "Pia returns")
  expect tab.texts(css(".reveal h2, .review h2, .cause, .misreading")) == [
    "Only Ada’s hope came true",
    "Turn 4 was the last when both hopes could still come true",
    "Ben offered “Patter” and “No ringmaster”, and held back “Twenty-one patches”, which could "
      + "have given you both what you hoped for.",
    "Ben had no hunch. Ada’s hope had shown in 4 of 4 moves.",
  ]
  expect tab.texts(css(".nearly li")) == ["Twenty-one patches", "Number twelve"]
  expect tab.texts(css(".string h3")) == ["Ada had it, and let it go", "Ben read Ada at the end"]
}
