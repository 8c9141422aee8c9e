// Nothing that the players have entered is lost while their tab is open.
import test_tabs { css, open_tab }
import ./hopes { Hope }
import ./players { Both }
import ./steps {
  Screen, draw, guess_anything_and_reveal, mark, offer, play, reload_unchanged, resume, saved_at,
  sit_down,
}

with test_tabs

test "a reload before the deal keeps the names and the tale" {
  tab = open_tab("/")
  tab.type("First player", "Ada")
  tab.click(css("cite", text: "The Circus Varga"))
  tab.reload()
  expect tab.value("First player") == "Ada"
  expect tab.texts(css("[aria-pressed=true] cite")) == ["The Circus Varga"]
}

test "a reload keeps half an offer" {
  tab = steps.begin_story()
  mark(tab, "A room to let")
  tab.reload()
  expect tab.texts(css("[aria-pressed=true] .title")) == ["A room to let"]
}

test "a reload keeps the story and whose turn it is, but not a hope that was showing" {
  tab = sit_down()
  wish = draw(tab, "Ada")
  _ = draw(tab, "Ben")
  play(tab, "A third letter", "A room to let")
  offer(tab, "One candle", "Counting buckets")
  before = tab.screen()
  for _ in 0..2 {
    steps.open_hope(tab, "Ada")
    expect tab.texts(css(".wish")) == [wish]
    tab.reload()
    expect tab.screen() == before
  }
}

test "a reload after every move changes nothing, and each player ends with the hope that they drew" {
  set_time_limit(120s)
  tab = sit_down()
  bens = draw(tab, "Ben")
  reload_unchanged(tab)
  adas = draw(tab, "Ada")
  for i, (chosen, refused) in steps.wedding_story {
    offer(tab, chosen, refused)
    reload_unchanged(tab)
    expect tab.texts(css(".prompt .who")) == [["Ada", "Ben"][i % 2]]
    mark(tab, chosen)
    tab.click("Let it happen")
    reload_unchanged(tab)
  }

  guess_anything_and_reveal(tab)
  reload_unchanged(tab)
  expect tab.texts(css(".wish")) == [adas, bens]
}

test "a guess that's made before a reload still counts" {
  tab = steps.finish_with_hopes(:sold, :love)
  steps.guess(tab, "Ada", "A romance")
  tab.reload()
  steps.guess(tab, "Ben", "Ines stays")
  tab.reload()
  steps.turn_over(tab)
  expect tab.texts(css(".outcome .prose"))
    == ["It wasn’t to be. Ben guessed “Ines stays”.", "It came true. Ada guessed it."]
}

// Ada has put back "Ines leaves". Ben has marked a hunch and made an offer, and Ada has marked an
// event.
const stored_text = `{"names":{"first":"Ada","second":"Ben"},"book":"tern_point","playing":{`
  + `"hopes":{"first":"stays","second":"kept"},"has_drawn":{"first":true,"second":true},`
  + `"turns":[],"offer":{"left":2,"right":4},"hidden_guesses":{},"hunches":{"second":"love"},`
  + `"past_hunches":["love"],"put_back":{"first":"leaves"}},`
  + `"picks":{"cards":[4],"guesses":{}},"cards_put_away":3}`

test "a game is stored as just this text, padded with spaces" {
  set_time_limit(120s)
  tab = steps.begin_with_hopes(:leaves, :kept, at: :dealt)
  dealt = tab.stored(:session, "sitting") else panic("the sitting is saved")

  // Half of the draws give Ada "Ines returns" instead.
  while steps.saved_game(tab).hopes.first != :stays {
    resume(tab, dealt)
    tab.click("Ada, draw your hope")
    steps.show_hope(tab, "Ada")
    tab.click("Draw another")
    tab.click("Hide my hope")
  }

  _ = draw(tab, "Ben")
  steps.press_hunch(tab, "Ben", "A romance")
  offer(tab, "A room to let", "A third letter")
  mark(tab, "A third letter")
  expect tab.stored(:session, "sitting") == stored_text.pad_end(1200)
}

test "a tab that's given that text opens the same game" {
  tab = open_tab("/")
  resume(tab, stored_text.pad_end(1200))
  expect tab.texts(css(".prompt h2, [aria-pressed=true] .title"))
    == ["Ada, your turn to hold it. Which happens?", "A third letter"]
  steps.open_hope(tab, "Ada")
  expect tab.texts(css(".hope-card .hope-tag")) == ["Ines stays"]
  expect not tab.screen().contains("put back")
  tab.click("Hide my hope")
  steps.open_hope(tab, "Ben")
  expect tab.texts(css("dialog [aria-pressed=true]")) == ["A romance"]
}

// The controls are found by Tab, so one that's added later is tried too.
test "whichever control is used, on whichever screen, a reload changes nothing" {
  set_time_limit(120s)
  saved = saved_at(Screen.all[each(0..Screen.all.size)])
  tab = open_tab("/")
  resume(tab, saved)
  for control in 0..=tab.count(css(":enabled")) {
    resume(tab, saved)
    for _ in 0..=control { tab.press("tab") }
    for key in ["x", "space", "escape"] { tab.press(key) }
    reload_unchanged(tab)
  }
}

test "a new deal keeps no marked card or guess from the last one" {
  set_time_limit(120s)
  tab = open_tab("/")
  screen = each(Screen.offering, Screen.guessing)
  resume(tab, saved_at(screen))
  if screen == :guessing {
    steps.guess(tab, "Ada", "A romance")
  } else {
    tab.click(css(".event:first-child"))
  }

  expect tab.count(css("[aria-pressed=true], .guessed")) == 1
  for button in ["New story", "Drop it", "Deal the hopes"] { tab.click(button) }
  for name in ["Ada", "Ben"] { _ = draw(tab, name) }
  expect tab.count(css("[aria-pressed=true]")) == 0 and tab.count(css(".ending.bright")) == 9
  for (chosen, refused) in steps.wedding_story { play(tab, chosen, refused) }
  expect tab.count(css("[aria-pressed=true], .guessed")) == 0
}

// A page test can't wake a page with Back, as test/going_back.py does. A write to local storage
// under the same key stands in for that, since both make the page read what's saved again.
test "a page that wakes on any screen shows what was saved last, and doesn't save over it" {
  set_time_limit(120s)
  left_on = Screen.all[each(0..Screen.all.size)]
  tab = open_tab("/")
  for screen in Screen.all {
    resume(tab, saved_at(screen, names: Both { first: "Cy", second: "Di" }, book: :circus))
    if screen is :offering | :choosing { tab.click(css(".event:last-child")) }
    if screen == :guessing { steps.guess(tab, "Di", "A romance") }
    (saved, expected) = (tab.stored(:session, "sitting"), tab.screen())

    resume(tab, saved_at(left_on))
    tab.store(:session, "sitting", saved)
    tab.store(:local, "sitting", screen.name)
    expect tab.screen() == expected and tab.stored(:session, "sitting") == saved
  }
}

test "if the storage is full, the players are told, and can still play" {
  tab = open_tab("/")
  tab.set_storage_full(true)
  tab.type("First player", "Ada")
  expect tab.screen().contains("couldn't be saved")
  tab.click("Deal the hopes")
  for name in ["Ada", "Player 2"] { _ = draw(tab, name) }
  play(tab, "A third letter", "A room to let")
  tab.hide()
  tab.show()
  tab.store(:local, "sitting", "read again")
  expect tab.texts(css(".prompt h2")) == ["Ada, pick two to offer Player 2"]
}

// The notice is on the shared screen, and a hunch or a hope that's put back is one more thing to
// save.
test "whether a failed save is reported doesn't depend on what was done on a private card" {
  set_time_limit(120s)
  (screen, card, button) = each(
    (Screen.opening, "Ada’s hope", "A romance"),
    (Screen.dealt, "Ada has drawn", "Draw another"),
  )
  was_dismissed = each(false, true)
  var screens = List<Text>()
  for is_pressed in [false, true] {
    tab = steps.begin_with_hopes(:leaves, :kept, at: screen)
    tab.set_storage_full(true)
    if screen == :dealt {
      _ = draw(tab, "Ada")
    } else if was_dismissed {
      mark(tab, "A room to let")
    }

    if was_dismissed { tab.click("Dismiss") }
    tab.click(card)
    steps.show_hope(tab, "Ada")
    if is_pressed { tab.click(button) }
    tab.click("Hide my hope")
    screens.push(tab.screen())
  }

  expect screens[0] == screens[1]
}

test "a save takes the same room whatever its secrets, so they can't be what fills the storage" {
  set_time_limit(120s)

  // No name that can be typed is longer than this in JSON.
  name = "\u{1}".repeat(16)
  names = Both { first: name, second: name }
  longest = Both { first: Hope.returns, second: :friendship }
  put_back = Both<Hope?> { first: :leaves, second: :farewell }
  tab = open_tab("/")
  var sizes = Set<Int>()
  for saved in [
    saved_at(:guessed, names: names),
    saved_at(:guessed, names: names, hunch: :love),
    saved_at(:guessed, names: names, hunch: :friendship),
    saved_at(:guessed, names: names, hopes: longest, hunch: :friendship),
    saved_at(:guessed, names: names, hopes: longest, hunch: :friendship, put_back: put_back),
  ] {
    resume(tab, saved)
    tab.click("Turn over the hopes")
    sizes.add((tab.stored(:session, "sitting") else panic("the sitting is saved")).size)
  }

  expect sizes.size == 1
}
