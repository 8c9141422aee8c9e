// Saves from before the guesses counted, before hunches or before "Draw another", written out as
// the page wrote them then.
import test_tabs { BrowserTab, css, open_tab }
import ./steps {
  expect_both_cards_to_offer_another, expect_neither_card_to_offer_another, guess, open_guess,
  reload_unchanged, resume,
}

with test_tabs

// The wedding has been played. `revealed` has the guesses if the hopes were turned over, and
// `marked` has those on the shared screen, which the oldest saves left out.
fn open_old_save(revealed: Str?, marked: Str?, adas: Str = "leaves") -> BrowserTab {
  var saved = `{"names":{"first":"Ada","second":"Ben"},"book":"tern_point","playing":{`
    + `"hopes":{"first":"`
    + adas
    + `","second":"kept"},"has_drawn":{"first":true,"second":true},`
    + `"turns":[[{"left":2,"right":4},4],[{"left":8,"right":10},10],[{"left":11,"right":16},11],`
    + `[{"left":17,"right":18},17],[{"left":26,"right":27},26],[{"left":35,"right":36},35]]`
  if revealed is some(guesses) { saved += `,"guesses":` + guesses }
  saved += "}"
  if marked is some(guesses) { saved += `,"picks":{"cards":[],"guesses":` + guesses + "}" }
  tab = open_tab("/")
  resume(tab, saved + "}")
  tab
}

test "one that's turned over opens on its review, where a missing guess counts as wrong" {
  (guesses, verdict) = each(
    (`{}`, "Both hopes came true, with some luck"),
    (`{"first":"kept"}`, "Both hopes came true, with some luck"),
    (`{"second":"leaves"}`, "Both hopes came true, with some luck"),
    (`{"first":"kept","second":"leaves"}`, "You held it together"),
  )
  tab = open_old_save(guesses, if each(true, false) { guesses } else { none })
  expect tab.texts(css(".reveal h2")) == [verdict]
  expect tab.has_text(css(".cause"), "no agreement was missed")
  reload_unchanged(tab)
}

test "one with no guess marked waits for both" {
  tab = open_old_save(none, if each(true, false) { `{}` } else { none })
  expect tab.is_visible("Ada and Ben have yet to guess.") and tab.is_disabled("Turn over the hopes")
}

test "a guess that was marked on the shared screen is kept, hidden, and can be changed" {
  tab = open_old_save(none, `{"first":"sold"}`)
  reload_unchanged(tab)
  expect tab.is_visible("Ben has yet to guess.") and not tab.screen().contains("House sold")
  open_guess(tab, "Ada")
  expect tab.texts(css("[aria-pressed=true]")) == ["House sold"]
  tab.click("House kept")
  tab.reload()
  guess(tab, "Ben", "Ines leaves")
  steps.turn_over(tab)
  expect tab.texts(css(".reveal h2")) == ["You held it together"]
}

test "the shared screen doesn't say whether a marked guess answers the guesser's own question" {
  tab = open_old_save(none, `{"first":"stays"}`)
  expect tab.screen() == open_old_save(none, `{"first":"stays"}`, adas: "love").screen()
  open_guess(tab, "Ada")
  expect tab.has_text(css("dialog"), "Your guess is “Ines stays”.")
}

test "one from before hunches has none on any bead" {
  tab = open_old_save(`{"first":"kept","second":"returns"}`, `{}`, adas: "returns")
  expect tab.texts(css(".string .held")) == List.filled(12, "No hunch")
  expect tab.texts(css(".string h3")) == ["Ada read Ben at the end", "Ben read Ada at the end"]
  expect tab.texts(css(".review h2, .misreading")) == [
    "Turn 4 was the last when both hopes could still come true",
    "Ben had no hunch. Ada’s hope had shown in 0 of 4 moves.",
  ]
}

test "one from halfway through has no hunches so far, and takes them from there on" {
  tab = open_tab("/")
  resume(
    tab,
    `{"names":{"first":"Ada","second":"Ben"},"book":"tern_point","playing":{`
      + `"hopes":{"first":"leaves","second":"kept"},"has_drawn":{"first":true,"second":true},`
      + `"turns":[[{"left":2,"right":4},4],[{"left":8,"right":10},10]],`
      + `"offer":{"left":11,"right":16},"hidden_guesses":{}},"picks":{"cards":[11],"guesses":{}}}`,
  )

  steps.press_hunch(tab, "Ada", "House kept")
  tab.click("Let it happen")
  for (chosen, refused) in steps.wedding_story[3..] { steps.play(tab, chosen, refused) }
  steps.guess_anything_and_reveal(tab)
  expect tab.texts(css(".first .held"))
    == List<Text>.filled(2, "No hunch") + List<Text>.filled(4, "“House kept”, right")
  expect tab.texts(css(".second .held")) == List.filled(6, "No hunch")
}

test "in one from before \"Draw another\", nobody has put a hope back" {
  tab = open_tab("/")
  start = `{"names":{"first":"Ada","second":"Ben"},"book":"tern_point","playing":{`
    + `"hopes":{"first":"leaves","second":"kept"},"hidden_guesses":{},"hunches":{},`
  end = `},"picks":{"cards":[],"guesses":{}},"cards_put_away":2}`
  resume(
    tab,
    start + `"has_drawn":{"first":true,"second":false},"turns":[],"past_hunches":[]` + end,
  )
  expect_both_cards_to_offer_another(tab)
  resume(
    tab,
    start
      + `"has_drawn":{"first":true,"second":true},"turns":[[{"left":2,"right":4},4]],`
      + `"past_hunches":[null,null]`
      + end,
  )
  expect_neither_card_to_offer_another(tab)
}

test "one with no more than the names, the hopes and who has drawn opens at Tern Point" {
  (has_drawn, heading) =
    each(("false", "Ada, draw your hope"), ("true", "Ben, pick two to offer Ada"))
  tab = open_tab("/")
  resume(
    tab,
    `{"names":{"first":"Ada","second":"Ben"},"playing":{"hopes":{"first":"leaves","second":"kept"},`
      + `"has_drawn":{"first":`
      + has_drawn
      + `,"second":true},"turns":[]}}`,
  )
  expect tab.is_visible(heading) and tab.count(css(".page.tern_point")) == 1
}
