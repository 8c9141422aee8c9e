// Putting a hope back, and drawing another. Ada is dealt "Ines leaves", and Ben "House kept".
import test_tabs { BrowserTab, css, wait }
import ./hopes { Hope }
import ./steps {
  WayToGo, draw, expect_both_cards_to_offer_another, expect_neither_card_to_offer_another,
  open_early_hope, open_hope, put_away, resume,
}

with test_tabs

const put_back_line = "You put back “Ines leaves”."

fn dealt_tab() -> BrowserTab { steps.begin_with_hopes(:leaves, :kept, at: :dealt) }

// The wish, its label and its three endings.
fn hope_shown(tab: BrowserTab) -> Text {
  tab.texts(css("dialog .wish, dialog .hope-card .hope-tag, .granting cite")).join(" / ")
}

const adas_others: List<Text> = [
  "Ines makes her life on the island. / Ines stays / The new pilot / The boatyard / The long table",
  "Ines goes away, and finds her way back. / Ines returns / The first apple / The open door / "
    + "Room on the sofa",
]

// The button, or the line that it gives way to.
fn chance(tab: BrowserTab) -> List<Text> { tab.texts(css(".another")) }

test "drawing another changes the card, and nothing that the friend sees" {
  (tab, twin) = (dealt_tab(), dealt_tab())
  open_early_hope(tab, "Ada")
  tab.click("Draw another")
  expect adas_others.has(hope_shown(tab)) and chance(tab) == [put_back_line]
  expect tab.texts(css("dialog button")) == ["Hide my hope"]
  tab.click("Hide my hope")
  _ = draw(twin, "Ada")
  expect tab.screen() == twin.screen()

  for either in [tab, twin] { open_early_hope(either, "Ben") }
  expect tab.screen() == twin.screen() and chance(tab) == ["Draw another"]
  expect tab.texts(css(".hope-card .hope-tag")) == ["House kept"]
}

test "a card that's opened again can draw another, while the friend has yet to draw" {
  tab = dealt_tab()
  _ = draw(tab, "Ada")
  open_early_hope(tab, "Ada")
  tab.click("Draw another")
  expect adas_others.has(hope_shown(tab)) and chance(tab) == [put_back_line]
}

test "once both have drawn, neither card has the button" {
  tab = dealt_tab()
  for name in ["Ada", "Ben"] { _ = draw(tab, name) }
  expect_neither_card_to_offer_another(tab)
}

test "a reload keeps the new hope and its line, and the line goes when the story begins" {
  (tab, twin) = (dealt_tab(), dealt_tab())
  for either in [tab, twin] { open_early_hope(either, "Ada") }
  tab.click("Draw another")
  second = hope_shown(tab)
  for either in [tab, twin] { either.reload() }
  expect tab.count(css("dialog")) == 0 and tab.screen() == twin.screen()
  for _ in 0..2 {
    open_early_hope(tab, "Ada")
    expect hope_shown(tab) == second and chance(tab) == [put_back_line]
    tab.click("Hide my hope")
  }

  _ = draw(tab, "Ben")
  expect_neither_card_to_offer_another(tab)
  open_hope(tab, "Ada")
  expect hope_shown(tab) == second
}

test "the story goes just as if the new hope had been dealt, and a rematch brings the button back" {
  set_time_limit(120s)
  tab = dealt_tab()
  _ = draw(tab, "Ada")
  open_early_hope(tab, "Ben")
  tab.click("Draw another")
  expect chance(tab) == ["You put back “House kept”."]
  wish = tab.texts(css(".wish"))[0]
  tab.click("Hide my hope")
  expect tab.is_visible("Ben, pick two to offer Ada")

  second = steps.saved_game(tab).hopes.second
  expect second is :sold | :shared
  twin = steps.begin_with_hopes(:leaves, second)
  for name in ["Ada", "Ben"] {
    for either in [tab, twin] { open_hope(either, name) }
    for either in [tab, twin] { either.click("A romance") }
    expect tab.screen() == twin.screen()
    for either in [tab, twin] { either.click("Hide my hope") }
  }

  for either in [tab, twin] {
    for (chosen, refused) in steps.wedding_story { steps.play(either, chosen, refused) }
    steps.guess_anything_and_reveal(either)
  }

  expect tab.texts(css(".wish")) == ["Ines leaves home for good.", wish]
  expect tab.screen() == twin.screen() and not tab.screen().contains("put back")

  tab.click("Swap seats and deal again")
  expect_both_cards_to_offer_another(tab)
}

// Twenty fair draws are all the same about once in 500,000 times.
test "the new hope is either of the other two answers to its question" {
  set_time_limit(120s)
  tab = dealt_tab()
  saved = tab.stored(:session, "sitting") else panic("the sitting is saved")
  var seen = Set<Text>()
  for _ in 0..20 {
    resume(tab, saved)
    open_early_hope(tab, "Ada")
    tab.click("Draw another")
    seen.add(hope_shown(tab))
    tab.click("Hide my hope")
  }

  expect seen == Set.of(adas_others)
}

test "a card is put away as ever after drawing another, which buys no time" {
  (tab, twin) = (dealt_tab(), dealt_tab())
  _ = draw(twin, "Ada")
  open_early_hope(tab, "Ada")
  wait(20s)
  tab.click("Draw another")
  expect tab.is_focused(css(".scroller"))
  put_away(tab, WayToGo.all[each(0..WayToGo.all.size)], time_left: 10s)
  expect tab.screen() == twin.screen()
}

// It can't be undone, and it appears about where the button that shows the card was.
test "a double click into the card doesn't draw another" {
  set_time_limit(120s)
  (width, height) = each((320, 640), (390, 844), (1280, 800))
  tab = steps.begin_with_hopes(each(Hope.leaves, Hope.returns), :kept, at: :dealt)
  tab.resize(width, height)
  tab.click("Ada, draw your hope")
  wait(1s)
  tab.double_click("I’m Ada. Show my hope")
  expect chance(tab) == ["Draw another"]
}
