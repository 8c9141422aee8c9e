// "How you read each other", and what the review says of hunches, after the wedding.
import test_tabs { BrowserTab, css }
import ./hopes { Hope }
import ./steps { begin_with_hopes, guess_and_reveal, press_hunch }

with test_tabs

// A player presses a hunch just before a move. Move 0 is the opening offer, and turn n has the
// choice 2n - 1 and the offer 2n.
data Press { before_move: Int, name: Text, label: Text }

fn press(before_move: Int, name: Str, label: Str) -> Press { Press { before_move, name, label } }

fn play_the_wedding(adas: Hope, bens: Hope, presses: [Press], reloads: Bool = false) -> BrowserTab {
  tab = begin_with_hopes(adas, bens)
  for move in 0..12 {
    for one in presses {
      if one.before_move == move { press_hunch(tab, one.name, one.label) }
    }

    (chosen, refused) = steps.wedding_story[move / 2]
    steps.mark(tab, chosen)
    if move % 2 == 0 { steps.mark(tab, refused) }
    tab.click(css(".move .go"))
    if reloads { tab.reload() }
  }

  tab
}

const ada_reads_ben_in_turn_3 = [
  press(0, "Ben", "Ines leaves"), press(1, "Ada", "A romance"), press(6, "Ada", "House kept"),
]

test "each bead has the hunch held at its move, and what it showed, with or without reloads" {
  set_time_limit(120s)
  tab = play_the_wedding(:leaves, :kept, ada_reads_ben_in_turn_3, reloads: each(false, true))
  steps.open_guess(tab, "Ada")
  expect tab.has_text(css(".last-hunch"), "House kept")
    and tab.count(css("[aria-pressed=true]")) == 0
  tab.click("Hide my guess")
  expect tab.is_visible("Ada, make your guess") and not tab.is_visible("How you read each other")
  guess_and_reveal(tab, "House kept", "Ines leaves")
  expect tab.is_visible("You held it together") and tab.is_visible("How you read each other")
  expect tab.texts(css(".string h3")) == ["Ada read Ben from turn 3", "Ben read Ada from the start"]

  expect tab.texts(css(".first .when")) == [
    "Turn 1 · choice", "Turn 1 · offer", "Turn 3 · choice", "Turn 3 · offer", "Turn 5 · choice",
    "Turn 5 · offer",
  ]
  expect tab.texts(css(".first .showing")) == [
    "Passed it over", "Showed it", "No way to show it", "Showed it", "No way to show it",
    "Showed it",
  ]
  expect tab.texts(css(".first .held"))
    == List<Text>.filled(3, "“A romance”, wrong") + List<Text>.filled(3, "“House kept”, right")

  expect tab.texts(css(".second .when")) == [
    "The start · offer", "Turn 2 · choice", "Turn 2 · offer", "Turn 4 · choice", "Turn 4 · offer",
    "Turn 6 · choice",
  ]
  expect tab.texts(css(".second .showing")) == [
    "No way to show it", "No way to show it", "Passed it over", "Showed it", "No way to show it",
    "Showed it",
  ]
  expect tab.texts(css(".second .held")) == List.filled(6, "“Ines leaves”, right")
  expect tab.count(css(".string .right")) == 9 and tab.count(css(".misreading")) == 0
  steps.reload_unchanged(tab)
}

test "a hunch that's cleared before the last move reads the friend only at the end" {
  tab = play_the_wedding(
    :leaves,
    :kept,
    ada_reads_ben_in_turn_3[..] + [press(10, "Ada", "House kept")],
  )
  steps.open_guess(tab, "Ada")
  expect not tab.has_text(css("dialog"), "hunch")
  tab.click("Hide my guess")
  guess_and_reveal(tab, "House kept", "Ines leaves")
  expect tab.texts(css(".first .held"))[4..] == ["“House kept”, right", "No hunch"]
  expect tab.texts(css(".string.first h3")) == ["Ada read Ben at the end"]
}

test "a right hunch doesn't make up for a wrong guess" {
  tab = play_the_wedding(:leaves, :kept, ada_reads_ben_in_turn_3)
  guess_and_reveal(tab, "A romance", "Ines leaves")
  expect tab.texts(css(".reveal h2, .string.first h3"))
    == ["Both hopes came true, with some luck", "Ada had it, and let it go"]
}

test "a hunch that's marked after a player's last move is on none of their beads" {
  tab = play_the_wedding(:leaves, :kept, [press(11, "Ada", "House kept")])
  guess_and_reveal(tab, "A romance", "Ines leaves")
  expect tab.texts(css(".first .held")) == List.filled(6, "No hunch")
  expect tab.texts(css(".string.first h3")) == ["Ada never read Ben"]
}

test "a run begins at a move of the player's own, and again after a move that broke it" {
  tab = play_the_wedding(:leaves, :kept, [
    press(0, "Ada", "House kept"), press(0, "Ben", "Ines leaves"), press(4, "Ben", "A romance"),
    press(5, "Ben", "Ines leaves"),
  ])
  guess_and_reveal(tab, "House kept", "Ines leaves")
  expect tab.texts(css(".string h3")) == ["Ada read Ben from turn 1", "Ben read Ada from turn 4"]
}

test "the review gives the hunch at the losing offer, and not one that was marked just after it" {
  tab = play_the_wedding(:returns, :sold, [
    press(1, "Ada", "A romance"), press(7, "Ada", "House sold"),
  ])
  steps.guess_anything_and_reveal(tab)
  expect tab.texts(css(".review h2, .misreading")) == [
    "Turn 3 was the last when both hopes could still come true",
    "Ada’s hunch was “A romance”, which was wrong. Ben’s hope had shown in 1 of 3 moves.",
  ]
  expect tab.has_text(css(".cause"), "held back “Lighter by the boatload”")
  expect tab.texts(css(".first .showing")) == List.filled(6, "No way to show it")
}

test "the review says so when the losing choice was made with the right hunch" {
  tab = play_the_wedding(:leaves, :sold, [press(0, "Ben", "Ines leaves")])
  steps.guess_anything_and_reveal(tab)
  expect tab.texts(css(".review h2, .misreading")) == [
    "Turn 6 was the last when both hopes could still come true",
    "Ben’s hunch was right. Ada’s hope had shown in 3 of 6 moves.",
  ]
}
