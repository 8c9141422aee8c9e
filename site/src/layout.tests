// Where things are on the screen. These run in Chromium.
import test_tabs { BoundingBox, BrowserTab, css, open_tab, wait }
import ./hopes { Hope }
import ./players { Both, shown_name }
import ./shelf { Book }
import ./steps { Screen, begin_with_hopes, guess_anything_and_reveal, play, resume, saved_at }

with test_tabs

test "every screen fits a small phone, and each new prompt is scrolled into view" {
  set_time_limit(120s)
  tab = begin_with_hopes(:stays, :sold)
  tab.resize(360, 640)
  for (chosen, refused) in steps.wedding_story {
    expect not tab.overflows_horizontally(css("html"))
    play(tab, chosen, refused)
    expect 0.0 <= tab.bounding_box(css("h2:focus")).y < 640.0
  }

  expect not tab.overflows_horizontally(css("html"))
  guess_anything_and_reveal(tab)
  for button in ["Back to the tales", "Deal the hopes", "Ada, draw your hope"] {
    expect not tab.overflows_horizontally(css("html"))
    tab.click(button)
  }
}

test "every screen and dialog fits a narrow window, with short names and with the widest" {
  set_time_limit(120s)
  widest = Both { first: "W".repeat(16), second: "W".repeat(16) }
  (book, names, width, height): (Book, Both<Text>, Int, Int) = each(
    (:tern_point, widest, 320, 568),
    (:tern_point, widest, 700, 568),
    (:circus, widest, 320, 568),
    (:circus, widest, 700, 568),
    (:tern_point, Both { first: "Ada", second: "Ben" }, 320, 568),
    (:tern_point, Both { first: "Ada", second: "MOHAMMEDMAHMOUD" }, 360, 640),
  )
  (first, second) = (shown_name(names, :first), shown_name(names, :second))
  tab = open_tab("/")
  tab.resize(width, height)
  for screen in Screen.all {
    resume(tab, saved_at(screen, names: names, book: book))
    expect not tab.overflows_horizontally(css("html"))
    if screen != :guessing { continue }
    for button in ["Story so far", "How to play", "New story", "{first}’s hope"] {
      tab.press("escape")
      tab.click(button)
      expect not tab.overflows_horizontally(css("dialog"))
    }

    steps.show_hope(tab, first)
    wait(1s)
    expect not tab.overflows_horizontally(css("dialog, .secret"))
    tab.press("escape")
    for player in [first, second] {
      steps.open_guess(tab, player)
      expect not tab.overflows_horizontally(css("dialog, .secret"))
      tab.press("escape")
    }
  }
}

// The pointer is still on this button when the friend looks back.
fn place_of_hide_button(tab: BrowserTab, book: Book, hope: Hope) -> BoundingBox {
  hopes = Both { first: hope, second: Hope.all[(Int(hope) + 3) % 9] }
  resume(tab, saved_at(:offering, hopes: hopes, book: book))
  steps.open_hope(tab, "Ada")
  wait(1s)
  place = tab.bounding_box("Hide my hope")
  tab.click("Hide my hope")
  place
}

test "the button that hides a hope is in the same place whatever the hope is" {
  set_time_limit(120s)
  book = Book.all[each(0..Book.all.size)]
  (width, height) = each((1280, 800), (320, 800))
  tab = open_tab("/")
  tab.resize(width, height)
  places = Hope.all.map(hope => place_of_hide_button(tab, book, hope))
  expect places.all(place => place == places[0])
}

test "the button that hides a guess is in the same place whatever was dealt, suspected or guessed" {
  set_time_limit(120s)
  book = Book.all[each(0..Book.all.size)]
  (width, height) = each((1280, 800), (320, 568))
  tab = open_tab("/")
  tab.resize(width, height)
  var places = List<BoundingBox>()

  // What the card offers goes by the question that the hope answers.
  for (first, second) in [(Hope.leaves, Hope.kept), (:sold, :friendship), (:farewell, :returns)] {
    hunch = if first == :leaves { none } else { some(second) }
    resume(tab, saved_at(:guessing, hopes: Both { first, second }, book: book, hunch: hunch))
    steps.open_guess(tab, "Ada")
    wait(1s)
    places.push(tab.bounding_box("Hide my guess"))
    for choice in 1..=6 {
      tab.click(css(".choices button:nth-child({choice})"))
      places.push(tab.bounding_box("Hide my guess"))
      expect not tab.overflows_horizontally(css("dialog, .secret"))
    }

    tab.click("Hide my guess")
  }

  expect places.all(place => place == places[0])
}

test "no hunch moves the button that hides a hope, or makes the card too wide" {
  set_time_limit(120s)
  (book, width, height) =
    each((Book.tern_point, 320, 568), (Book.circus, 320, 568), (Book.circus, 1280, 800))
  tab = open_tab("/")
  tab.resize(width, height)

  // The card that's first drawn has no hunches on it.
  resume(tab, saved_at(:drawing, book: book))
  tab.click("Ben, draw your hope")
  steps.show_hope(tab, "Ben")
  wait(1s)
  place = tab.bounding_box("Hide my hope")
  tab.click("Hide my hope")
  for screen in [Screen.offering, Screen.choosing] {
    resume(tab, saved_at(screen, book: book))
    for name in ["Ada", "Ben"] {
      steps.open_hope(tab, name)
      wait(1s)
      for choice in [1, 2, 3, 4, 5, 6, 6] {
        tab.click(css(".hunch button:nth-child({choice})"))
        expect tab.bounding_box("Hide my hope") == place
        expect not tab.overflows_horizontally(css("dialog, .secret, .hunch"))
      }

      tab.click("Hide my hope")
    }
  }
}

// Whether this is within the part of a private card that shows without scrolling.
fn is_in_view(tab: BrowserTab, box: BoundingBox) -> Bool {
  tab.bounding_box(css(".scroller")).y <= box.y
    and box.y + box.height <= tab.bounding_box(css(".more")).y
}

test "\"Draw another\" is in view whatever the hope, and doesn't move the button that hides it" {
  set_time_limit(120s)
  book = Book.all[each(0..Book.all.size)]
  (width, height) = each((320, 640), (1280, 800))
  tab = open_tab("/")
  tab.resize(width, height)
  var places = List<BoundingBox>()
  for hope in Hope.all {
    hopes = Both { first: hope, second: Hope.all[(Int(hope) + 3) % 9] }
    resume(tab, saved_at(:drawing, hopes: hopes, book: book))
    tab.click("Ada has drawn")
    steps.show_hope(tab, "Ada")
    wait(1s)
    expect is_in_view(tab, tab.bounding_box("Draw another"))
    places.push(tab.bounding_box("Hide my hope"))
    tab.click("Draw another")
    wait(1s)
    expect is_in_view(tab, tab.bounding_box(css(".another p")))
    expect not tab.overflows_horizontally(css("dialog, .secret"))
    places.push(tab.bounding_box("Hide my hope"))
    tab.click("Hide my hope")
  }

  expect places.all(place => place == places[0])
}

test "the strings of beads fit, with the longest hunch and the widest names" {
  set_time_limit(120s)
  name = "W".repeat(16)
  tab = open_tab("/")
  resume(
    tab,
    saved_at(:revealed, names: Both { first: name, second: name }, book: :circus, hunch: :shared),
  )
  for width in [320, 600, 1000] {
    tab.resize(width, 568)
    expect not tab.overflows_horizontally(css("html, .string, .string li"))
  }
}

test "on the narrowest phone, an event's card has its strings, and the icons of what it rules out" {
  set_time_limit(120s)
  tab = begin_with_hopes(:leaves, :kept)
  tab.resize(320, 568)
  play(tab, "A third letter", "A room to let")
  expect tab.texts(css(".event:last-child .title, .event:last-child .tugs"))
    == ["One candle", "Marit and Abel would be close, and Ines and Tomas steady."]
  for (chosen, refused) in steps.wedding_story[1..3] { play(tab, chosen, refused) }
  expect tab.texts(css(".event:first-child .title, .event:first-child .closed"))
    == ["A note in the lid", "The first apple", "Room on the sofa"]
  for (place, hopes, labels) in [
    ("first", ".returns + .kept + .friendship", "Ines returns, House kept, A friendship"),
    ("last", ".returns + .sold + .love", "Ines returns, House sold, A romance"),
  ] {
    icons = ".event:first-child .closed:{place}-child .icons"
    expect tab.count(css("{icons} svg")) == 3 and tab.is_visible(css("{icons} {hopes} svg"))
    expect tab.attribute(css(icons), "aria-label") == labels
  }

  expect not tab.overflows_horizontally(css("html, .event"))
}

test "the last turn's tags line up alike in every row of the story so far" {
  set_time_limit(120s)
  tab = open_tab("/")
  resume(tab, saved_at(:guessing, book: Book.all[each(0..Book.all.size)]))
  tab.click("Story so far")
  wait(1s)
  for width in [320, 390, 800, 1280] {
    tab.resize(width, 800)
    places = [1, 2, 3].map(row => {
      whole = tab.bounding_box(css(".endings li:nth-child({row})"))
      tag = tab.bounding_box(css(".endings li:nth-child({row}) .hope-tag:last-child"))
      (tag.x.round(), (tag.y - whole.y).round())
    })

    expect places.all(place => place == places[0]) and not tab.overflows_horizontally(css("dialog"))
  }
}

test "going back to the tales shows the tales, on a phone" {
  tab = open_tab("/")
  tab.resize(360, 640)
  resume(tab, saved_at(:revealed))
  wait(2s)
  tab.click("Back to the tales")
  expect 0.0 <= tab.bounding_box(css(".shelf")).y < 640.0
}

test "every way to another screen gives its heading the focus, and brings it into view" {
  set_time_limit(120s)
  (screen, buttons): (Screen, List<Text>) = each(
    (:home, ["Deal the hopes"]),
    (:drawing, ["Ben, draw your hope", "I’m Ben. Show my hope", "Hide my hope"]),
    (:choosing, ["New story", "Drop it"]),
    (:guessed, ["Turn over the hopes"]),
    (:revealed, ["Swap seats and deal again"]),
    (:revealed, ["Back to the tales"]),
    (:revealed, ["New story"]),
  )
  tab = open_tab("/")
  tab.resize(360, 640)
  resume(tab, saved_at(screen))
  for button in buttons {
    tab.click(button)
    wait(1s)
  }

  expect 0.0 <= tab.bounding_box(css("h1:focus, h2:focus")).y < 640.0
}
