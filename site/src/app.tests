import test_tabs { BrowserTab, css, open_tab, wait }
import ./hopes { Hope }
import ./players { Both }
import ./steps {
  WayToGo, put_away, begin_story, begin_with_hopes, draw, finish_with_hopes, guess_and_reveal,
  guess_anything_and_reveal, mark, offer, play, reload_unchanged, show_hope, sit_down,
}

test "the opening's relationships are strung between four hands" with test_tabs {
  tab = open_tab("/")
  expect tab.count(css(".hand")) == 4
  expect tab.count(css(".loop.steady")) == 4
  expect tab.texts(css(".tag")) == ["close", "slack"]
}

test "each player draws a hope of their own, after the other is told to look away" with test_tabs {
  tab = sit_down()
  tab.click("Ben, draw your hope")
  expect tab.is_visible("Ada, look away") and tab.is_disabled("I’m Ben. Show my hope")
  expect tab.count(css(".wish")) == 0
  tab.click("Not now")
  bens = draw(tab, "Ben")
  expect tab.is_visible("Ben has drawn") and not tab.screen().contains(bens)
  expect draw(tab, "Ada") != bens
}

test "a hope that's left showing is put away" with test_tabs {
  tab = sit_down()
  tab.click("Ada, draw your hope")
  show_hope(tab, "Ada")
  expect tab.count(css(".wish")) == 1
  put_away(tab, WayToGo.all[each(0..WayToGo.all.size)])
  expect tab.count(css(".wish")) == 0
  tab.click("Ben, draw your hope")
  expect tab.count(css(".wish")) == 0
}

test "a player receives just the two events that were offered, and then offers the next two"
    with test_tabs {
  tab = begin_story()
  expect tab.texts(css(".prompt h2")) == ["Ben, pick two to offer Ada"]
  offer(tab, "A third letter", "A room to let")
  expect tab.texts(css(".prompt h2")) == ["Ada, your turn to hold it. Which happens?"]
  expect tab.texts(css(".event .title")) == ["A room to let", "A third letter"]
  expect tab.texts(css(".event .hope-tag"))
    == ["Ines leaves", "House shared", "Ines stays", "A romance"]
  expect tab.is_disabled("Let it happen")
  mark(tab, "A third letter")
  tab.double_click("Let it happen")
  expect tab.texts(css(".prompt h2")) == ["Ada, pick two to offer Ben"]
  expect tab.texts(css(".eyebrow")) == ["Ada chose", "Turn 1 of 6"]
  expect tab.texts(css(".event .title"))
    == ["Ines takes the wheel", "Counting buckets", "School on the stairs", "One candle"]
  offer(tab, "One candle", "Counting buckets")
  expect tab.texts(css(".prompt h2")) == ["Ben, your turn to hold it. Which happens?"]
  expect tab.texts(css(".eyebrow")) == ["Ada chose", "Turn 2 of 6"]
}

test "an offer needs exactly two cards" with test_tabs {
  tab = begin_story()
  mark(tab, "A room to let")
  expect tab.is_disabled("Pass the string to Ada")
  mark(tab, "An open return")
  mark(tab, "A third letter")
  expect tab.texts(css("[aria-pressed=true] .title")) == ["An open return", "A third letter"]
  mark(tab, "A third letter")
  expect tab.is_disabled("Pass the string to Ada")
}

test "marking an event tries it on the string, and unmarking it lets go" with test_tabs {
  tab = begin_story()
  offer(tab, "A man with a tape measure", "A room to let")
  before = tab.attribute(css(".cradle"), "aria-label")
  mark(tab, "A man with a tape measure")
  expect tab.attribute(css(".cradle"), "aria-label")
    == "Ines and Tomas: close. Ines and Marit: steady. Ines and Abel: steady. "
      + "Tomas and Marit: slack. Tomas and Abel: steady. Marit and Abel: frayed."
  expect tab.count(css(".loop.frayed")) == 1
  mark(tab, "A man with a tape measure")
  expect tab.attribute(css(".cradle"), "aria-label") == before
}

test "a card says what the hands then show, whichever card is marked meanwhile" with test_tabs {
  tab = begin_story()
  for (chosen, refused) in steps.wedding_story[..5] { play(tab, chosen, refused) }
  offer(tab, "Rice on the jetty", "Four winds")
  mark(tab, "Four winds")
  expect tab.texts(css(".tugs")) == [
    "Marit and Abel would be knotted, and Tomas and Abel close.",
    "Marit and Abel would be frayed, and Ines and Tomas frayed.",
  ]
  expect tab.texts(css(".tag")) == ["frayed", "frayed"]
}

test "from the third turn, a card names the endings that it rules out" with test_tabs {
  tab = begin_story()
  play(tab, "A third letter", "A room to let")
  expect tab.count(css(".closes")) == 0
  play(tab, "One candle", "Counting buckets")
  offer(tab, "Father’s fiddle", "The wrong chair")
  expect tab.texts(css(".closes")) == [
    "Rules out: Postcards in the hall · The open door",
    "Rules out: Room on the sofa · The boatyard",
  ]
}

test "a player can look at their own hope again on anyone's turn" with test_tabs {
  tab = sit_down()
  wishes = [draw(tab, "Ada"), draw(tab, "Ben")]
  for i, name in ["Ada", "Ben"] {
    steps.open_hope(tab, name)
    expect tab.texts(css(".wish")) == [wishes[i]]
    tab.click("Hide my hope")
  }
}

test "every later look begins by telling the friend to look away, and gives them time to"
    with test_tabs {
  tab = begin_story()
  for (name, friend) in [("Ben", "Ada"), ("Ada", "Ben"), ("Ada", "Ben")] {
    tab.click("{name}’s hope")
    wait(500ms)
    expect tab.is_visible("{friend}, look away") and tab.is_disabled("I’m {name}. Show my hope")
    wait(1m)
    expect tab.count(css(".wish")) == 0
    show_hope(tab, name)
    tab.click("Hide my hope")
  }
}

test "the map lights the endings that the options, or the marked one, can still reach"
    with test_tabs {
  tab = begin_story()
  expect tab.count(css(".ending.bright")) == 9
  play(tab, "A third letter", "A room to let")
  play(tab, "One candle", "Counting buckets")
  play(tab, "Father’s fiddle", "The wrong chair")
  play(tab, "A note in the lid", "Two fares")
  offer(tab, "Asked again", "The timetable")
  expect tab.texts(css(".ending.bright"))
    == ["Rice on the jetty", "Four winds", "The new pilot", "The long table"]
  mark(tab, "The timetable")
  expect tab.texts(css(".ending.bright")) == ["Rice on the jetty", "Four winds", "The new pilot"]
  expect tab.texts(css(".pin.marked")) == ["B"]
    and tab.texts(css("[aria-pressed=true] .letter")) == ["B"]
}

test "a reload keeps the story and whose turn it is, but not a hope that was showing"
    with test_tabs {
  tab = sit_down()
  wish = draw(tab, "Ada")
  _ = draw(tab, "Ben")
  play(tab, "A third letter", "A room to let")
  offer(tab, "One candle", "Counting buckets")
  before = tab.screen()
  for _ in 0..2 {
    steps.open_hope(tab, "Ada")
    expect tab.texts(css(".wish")) == [wish]
    tab.reload()
    expect tab.screen() == before
  }
}

test "a reload after every move changes nothing, and each player ends with the hope that they drew"
    with test_tabs {
  set_time_limit(120s)
  tab = sit_down()
  bens = draw(tab, "Ben")
  reload_unchanged(tab)
  adas = draw(tab, "Ada")
  for i, (chosen, refused) in steps.wedding_story {
    offer(tab, chosen, refused)
    reload_unchanged(tab)
    expect tab.texts(css(".prompt .who")) == [["Ada", "Ben"][i % 2]]
    mark(tab, chosen)
    tab.click("Let it happen")
    reload_unchanged(tab)
  }

  guess_anything_and_reveal(tab)
  reload_unchanged(tab)
  expect tab.texts(css(".wish")) == [adas, bens]
}

test "a saved game whose hopes can't both come true isn't loaded" with test_tabs {
  tab = open_tab("/")
  saved = steps.saved_at(:opening, hopes: Both { first: :leaves, second: :kept })
  steps.resume(tab, saved)
  expect not tab.is_visible("Deal the hopes")
  steps.resume(tab, saved.replace("kept", each("stays", "nonsense")))
  expect tab.is_visible("Deal the hopes")
}

test "until the hopes are turned over, the shared screen reads the same whatever was dealt"
    with test_tabs {
  set_time_limit(120s)
  one = begin_with_hopes(:leaves, :kept)
  other = begin_with_hopes(:farewell, :returns)
  for (chosen, refused) in steps.wedding_story {
    for tab in [one, other] { offer(tab, chosen, refused) }
    expect one.screen() == other.screen()
    for tab in [one, other] { mark(tab, chosen) }
    expect one.screen() == other.screen()
    for tab in [one, other] { tab.click("Let it happen") }
    expect one.screen() == other.screen()
    for tab in [one, other] { tab.click("Story so far") }
    expect one.screen() == other.screen()
    for tab in [one, other] { tab.click("Close") }
  }

  for tab in [one, other] { guess_anything_and_reveal(tab) }
  expect one.screen() != other.screen()
}

test "the ending reveals each hope, whether it came true, and what the other guessed"
    with test_tabs {
  tab = finish_with_hopes(:sold, :love)
  guess_and_reveal(tab, "A romance", "Ines stays")
  tab.reload()
  expect tab.texts(css(".hope-card .eyebrow")) == ["Ada hoped", "Ben hoped"]
  expect tab.texts(css(".wish"))
    == ["The house is sold, and they are free of it.", "Marit and Abel marry at last."]
  expect tab.texts(css(".outcome .prose"))
    == ["It wasn’t to be. Ben guessed “Ines stays”.", "It came true. Ada guessed it."]
}

test "the verdict says whose hopes came true, when both guesses are right" with test_tabs {
  set_time_limit(120s)
  ((adas, bens_guess), (bens, adas_guess), verdict) = each(
    ((Hope.leaves, "Ines leaves"), (Hope.kept, "House kept"), "You held it together"),
    ((Hope.leaves, "Ines leaves"), (Hope.love, "A romance"), "You held it together"),
    ((Hope.leaves, "Ines leaves"), (Hope.sold, "House sold"), "Only Ada’s hope came true"),
    ((Hope.stays, "Ines stays"), (Hope.kept, "House kept"), "Only Ben’s hope came true"),
    ((Hope.stays, "Ines stays"), (Hope.sold, "House sold"), "It slipped through all your fingers"),
  )
  tab = finish_with_hopes(adas, bens)
  guess_and_reveal(tab, adas_guess, bens_guess)
  expect tab.texts(css(".reveal h2")) == [verdict]
}

test "right guesses don't win a story that missed the agreement" with test_tabs {
  tab = finish_with_hopes(:leaves, :sold)
  guess_and_reveal(tab, "House sold", "Ines leaves")
  expect tab.texts(css(".reveal h2, .review h2, .nearly li")) == [
    "Only Ada’s hope came true",
    "Turn 6 was the last when both hopes could still come true",
    "Four winds",
  ]
}

test "a wrong guess doesn't hold it together, though no agreement was missed" with test_tabs {
  set_time_limit(120s)
  (adas_guess, bens_guess) =
    each(("A romance", "A romance"), ("A romance", "Ines leaves"), ("House kept", "A romance"))
  tab = finish_with_hopes(:leaves, :kept)
  guess_and_reveal(tab, adas_guess, bens_guess)
  expect tab.texts(css(".reveal h2")) == ["Both hopes came true, with some luck"]
  expect tab.has_text(css(".cause"), "no agreement was missed")
}

// The story goes through scenes 4, 10, 11, 17, 26 and 35. These answers were traced on the map by
// hand.
test "the review names the last open turn, the move that lost it, and the way not taken"
    with test_tabs {
  set_time_limit(120s)
  (adas, bens, turn, move, nearly) = each(
    (Hope.leaves, Hope.sold, 6, "Ben chose “Rice on the jetty” over “Four winds”", "Four winds"),
    (
      Hope.stays,
      Hope.kept,
      5,
      "Ada chose “Asked again” over “The timetable”",
      "The timetable, The new pilot",
    ),
    (
      Hope.stays,
      Hope.love,
      5,
      "Ada offered “Rice on the jetty” and “Four winds”, and held back “The long table”",
      "The long table",
    ),
    (
      Hope.stays,
      Hope.sold,
      4,
      "Ben offered “Asked again” and “The timetable”, and held back “Over the embers”",
      "Over the embers, The boatyard",
    ),
    (
      Hope.returns,
      Hope.shared,
      3,
      "Ada chose “Father’s fiddle” over “A cottage for two”",
      "A cottage for two, The blue dress, A stone from the step, The open door",
    ),
  )
  tab = finish_with_hopes(adas, bens)
  guess_anything_and_reveal(tab)
  expect tab.texts(css(".review h2"))
    == ["Turn {turn} was the last when both hopes could still come true"]
  expect tab.texts(css(".ringed")) == ["{turn}"]
  expect tab.texts(css(".cause")) == ["{move}, which could have given you both what you hoped for."]
  expect tab.texts(css(".nearly li")).join(", ") == nearly
}

test "the review's map draws the missed step, and circles the agreement" with test_tabs {
  tab = finish_with_hopes(:leaves, :sold)
  guess_anything_and_reveal(tab)

  // The fork is straight up at 175, and the agreement is a ninth of a turn on, at 208.
  expect tab.attribute(css(".missed"), "d") == "M 0.0 -175.0 L 133.7 -159.3"
  expect tab.attribute(css(".agreement"), "transform") == "rotate(40)"
  expect (tab.attribute(css(".told"), "d") else "").ends_with(
    "L 0.0 -142.0 L 0.0 -175.0 L 0.0 -208.0"
  )
}

test "a story that grants both hopes has missed nothing" with test_tabs {
  tab = finish_with_hopes(:leaves, :kept)
  guess_anything_and_reveal(tab)
  expect tab.is_visible("Both hopes stayed in reach right up to turn 6")
  expect tab.has_text(css(".cause"), "no agreement was missed")
    and tab.count(css(".nearly, .missed")) == 0
}

test "the story so far says what each player chose, turned down and held back" with test_tabs {
  tab = begin_story()
  play(tab, "A third letter", "A room to let")
  play(tab, "One candle", "Counting buckets")
  tab.click("Story so far")
  expect tab.texts(css(".journal h3")) == ["1. The letters", "2. The storm"]
  expect tab.texts(css(".clue")) == [
    "Ben held back A man with a tape measure",
    "Ben held back An open return",
    "Ada turned down A room to let",
    "Ada chose A third letter",
    "Ada held back Ines takes the wheel",
    "Ada held back School on the stairs",
    "Ben turned down Counting buckets",
    "Ben chose One candle",
  ]
}

test "the first screen and \"How to play\" both say what winning takes" with test_tabs {
  rule = "Winning takes both hopes coming true, and both guesses being right."
  expect open_tab("/").has_text(css(".rules"), rule)
  tab = begin_story()
  tab.click("How to play")
  expect tab.has_text(css("dialog .rules"), rule)
}

test "\"How to play\" explains hunches, and draws each of the five kinds of string" with test_tabs {
  tab = begin_story()
  tab.click("How to play")
  expect tab.has_text(css("dialog .rules"), "you may mark a hunch")
  kinds: List<Text> = ["frayed", "slack", "steady", "close", "knotted"]
  expect tab.texts(css(".string-key li")) == kinds
  for kind in kinds {
    expect tab.texts(css(".string-key li:has(.loop.{kind})")) == [kind]
  }
}

test "reading the rules halfway through an offer doesn't lose it" with test_tabs {
  tab = begin_story()
  mark(tab, "A room to let")
  tab.click("How to play")
  expect tab.is_visible("Read each other")
  tab.click("Close")
  expect tab.texts(css("[aria-pressed=true] .title")) == ["A room to let"]
}

test "dropping a story asks first, and keeps the names" with test_tabs {
  tab = begin_story()
  tab.click("New story")
  tab.click("Keep playing")
  expect tab.is_visible("Ben, pick two to offer Ada")
  tab.click("New story")
  tab.click("Drop it")
  tab.reload()
  expect tab.value("First player") == "Ada"
}

test "dealing again starts afresh, with the seats swapped" with test_tabs {
  tab = finish_with_hopes(:leaves, :kept)
  guess_anything_and_reveal(tab)
  tab.click("Swap seats and deal again")
  expect tab.count(css(".wish")) == 0
  _ = draw(tab, "Ada")
  _ = draw(tab, "Ben")
  expect tab.is_visible("Ada, pick two to offer Ben") and tab.is_visible("To begin")
}

// Twelve fair deals give a player three or fewer of the nine hopes about once in 6,000 times.
test "each player's hope varies from game to game, whether or not the page is loaded again"
    with test_tabs {
  reloads = each(false, true)
  tab = open_tab("/")
  var firsts = Set<Hope>(), seconds = Set<Hope>()
  for _ in 0..12 {
    if reloads { tab.reload() }
    tab.click("Deal the hopes")
    dealt = steps.saved_game(tab).hopes
    firsts.add(dealt.first)
    seconds.add(dealt.second)
    tab.click("New story")
    tab.click("Drop it")
  }

  expect firsts.size > 3 and seconds.size > 3
}

// Five hundred fair deals miss it about once in 10,000 times.
test "a new game can deal “Ines leaves” with “A romance”" with test_tabs {
  set_time_limit(120s)
  tab = open_tab("/")
  var is_dealt = false
  for _ in 0..500 {
    tab.click("Deal the hopes")
    is_dealt = steps.saved_game(tab).hopes == Both { first: :leaves, second: :love }
    if is_dealt { break }
    tab.click("New story")
    tab.click("Drop it")
  }

  expect is_dealt
}

test "no run of clicks and reloads breaks the page" with test_tabs {
  set_time_limit(120s)
  tab = if each(true, false) { begin_story() } else { finish_with_hopes(:stays, :sold) }
  tab.run_random_steps(80)
}

test "the tale that's picked is the one that's told, even after a reload" with test_tabs {
  tab = open_tab("/")
  tab.click(css("cite", text: "The Circus Varga"))
  tab.click("Deal the hopes")
  tab.reload()
  _ = draw(tab, "Player 1")
  _ = draw(tab, "Player 2")
  play(tab, "The whip-round", "The thirteenth knife")
  expect tab.texts(css(".latest h2")) == ["The whip-round"]
}

test "every screen fits a small phone, and each new prompt is scrolled into view" with test_tabs {
  set_time_limit(120s)
  tab = begin_with_hopes(:stays, :sold)
  tab.resize(360, 640)
  for (chosen, refused) in steps.wedding_story {
    expect not tab.overflows_horizontally(css("html"))
    play(tab, chosen, refused)
    expect 0.0 <= tab.bounding_box(css("h2:focus")).y < 640.0
  }

  expect not tab.overflows_horizontally(css("html"))
  guess_anything_and_reveal(tab)
  for button in ["Back to the tales", "Deal the hopes", "Ada, draw your hope"] {
    expect not tab.overflows_horizontally(css("html"))
    tab.click(button)
  }
}

test "each hand has its character's name, in the corner where their string ends" with test_tabs {
  tab = open_tab("/")
  expect tab.texts(css(".name[x^='-'][y^='-']")) == ["Ines the sister"]
  expect tab.texts(css(".name"))
    == ["Ines the sister", "Tomas the brother", "Marit their mother", "Abel the ferryman"]
}

test "a hope's card lists the three endings that grant it" with test_tabs {
  tab = begin_with_hopes(:leaves, :kept)
  steps.open_hope(tab, "Ben")
  expect tab.texts(css(".wish")) == ["The house stays in the family."]
  expect tab.texts(css(".granting cite"))
    == ["Rice on the jetty", "The new pilot", "The first apple"]
}

test "the last screen tells the real ending and the missed one, each with its own beads"
    with test_tabs {
  tab = finish_with_hopes(:returns, :shared)
  guess_anything_and_reveal(tab)
  expect tab.has_text(css(".nearly .prose"), "They have kept her a peg.")
  expect tab.has_text(css(".journal section:last-child .prose"), "The roof has not leaked since.")
  for hope in ["leaves", "kept", "love", "returns", "shared", "farewell"] {
    expect tab.count(css(".ending.bright .bead.{hope}")) == 1
  }
}

test "the review says what the key bead means, even if the story never leaned that way"
    with test_tabs {
  tab = begin_with_hopes(:returns, :love)
  play(tab, "A third letter", "A room to let")
  play(tab, "Counting buckets", "One candle")
  play(tab, "The door off its hinges", "A cottage for two")
  play(tab, "The other debts", "The blue dress")
  play(tab, "A stone from the step", "Forty keys")
  play(tab, "Room on the sofa", "The open door")
  guess_anything_and_reveal(tab)
  expect tab.texts(css(".hope-tag")).has("House kept")
}

test "wherever the map is, all nine beads are named, without help from the story's own tags"
    with test_tabs {
  tab = open_tab("/")
  steps.resume(tab, steps.saved_at(steps.Screen.all[each(0..steps.Screen.all.size)]))
  named = Set.of(tab.texts(css(":not(.leanings) > .hope-tag")))
  expect tab.count(css(".map")) == 0 or named.size == 9
}
