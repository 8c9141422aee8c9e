// The private card on which each player guesses the other's hope.
import test_tabs { BrowserTab, css, wait }
import ./steps { WayToGo, begin_with_hopes, guess, open_guess, put_away }

with test_tabs

// The wedding has been played. Ada hopes that Ines leaves, and Ben that the house is kept.
fn after_the_wedding() -> BrowserTab { begin_with_hopes(:leaves, :kept, at: :guessing) }

test "each player's card offers the six hopes that answer the other two questions" {
  tab = after_the_wedding()
  open_guess(tab, "Ben")
  expect tab.texts(css("dialog h2")) == ["What was Ada hoping for?"]
  expect tab.texts(css(".choices button"))
    == ["Ines leaves", "Ines stays", "Ines returns", "A romance", "A friendship", "A farewell"]
  tab.click("Hide my guess")
  open_guess(tab, "Ada")
  expect tab.texts(css(".choices button"))
    == ["House kept", "House sold", "House shared", "A romance", "A friendship", "A farewell"]
}

test "every guess begins by telling the friend to look away, and gives them time to" {
  tab = after_the_wedding()
  for (button, name, friend) in [
    ("Ben, make your guess", "Ben", "Ada"),
    ("Ada, make your guess", "Ada", "Ben"),
    ("Ada has guessed", "Ada", "Ben"),
  ] {
    tab.click(button)
    wait(500ms)
    expect tab.is_visible("{friend}, look away") and tab.is_disabled("I’m {name}. Show my guess")
    wait(1m)
    expect tab.count(css(".choices")) == 0
    tab.click("I’m {name}. Show my guess")
    tab.click("A romance")
    tab.click("Hide my guess")
  }
}

test "a guess that's left showing is put away, and kept" {
  tab = after_the_wedding()
  open_guess(tab, "Ada")
  wait(20s)
  tab.click("A farewell")
  expect tab.count(css(".choices")) == 1
  put_away(tab, WayToGo.all[each(0..WayToGo.all.size)], time_left: 10s)
  expect tab.count(css("dialog")) == 0 and not tab.screen().contains("A farewell")
  open_guess(tab, "Ben")
  expect tab.count(css("[aria-pressed=true]")) == 0
  tab.click("Hide my guess")
  open_guess(tab, "Ada")
  expect tab.texts(css("[aria-pressed=true]")) == ["A farewell"]
}

test "a guess stays hidden through a reload, and can be changed" {
  (tab, twin) = (after_the_wedding(), after_the_wedding())
  guess(tab, "Ada", "A romance")
  guess(twin, "Ada", "House sold")
  for _ in 0..2 {
    expect tab.screen() == twin.screen() and tab.count(css("dialog")) == 0
    expect tab.texts(css(".guessers button")) == ["Ada has guessed", "Ben, make your guess"]
    expect tab.is_visible("Ben has yet to guess.") and tab.is_disabled("Turn over the hopes")
    for one in [tab, twin] { one.reload() }
  }

  open_guess(tab, "Ada")
  expect tab.texts(css("[aria-pressed=true]")) == ["A romance"]
  tab.click("House kept")
  expect tab.texts(css("[aria-pressed=true]")) == ["House kept"]
  tab.click("Hide my guess")
  guess(tab, "Ben", "Ines leaves")
  steps.turn_over(tab)
  expect tab.texts(css(".reveal h2")) == ["You held it together"]
}

test "the hopes wait for both guesses, in either order, and the screen says for whose" {
  (earlier, later) = each(("Ada", "Ben"), ("Ben", "Ada"))
  tab = after_the_wedding()
  open_guess(tab, earlier)
  tab.click("Hide my guess")
  expect tab.is_visible("Ada and Ben have yet to guess.") and tab.is_disabled("Turn over the hopes")
  guess(tab, earlier, "A romance")
  expect tab.is_visible("{later} has yet to guess.") and tab.is_disabled("Turn over the hopes")
  guess(tab, later, "A romance")
  expect not tab.screen().contains("yet to guess") and not tab.is_disabled("Turn over the hopes")
}

test "a double click into the card changes no guess, and one out of it turns nothing over" {
  tab = after_the_wedding()
  guess(tab, "Ada", "House kept")
  guess(tab, "Ben", "Ines leaves")
  tab.click("Ada has guessed")
  wait(1s)
  tab.double_click("I’m Ada. Show my guess")
  expect tab.texts(css("[aria-pressed=true]")) == ["House kept"]
  wait(1s)
  tab.double_click("Hide my guess")
  expect tab.count(css("dialog")) == 0 and tab.is_visible("Turn over the hopes")
}
