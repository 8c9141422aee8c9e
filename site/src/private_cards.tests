// Showing a hope to its player alone, and putting it away.
import test_tabs { css, wait }
import ./steps {
  WayToGo, begin_story, begin_with_hopes, draw, guess_anything_and_reveal, mark, offer, put_away,
  show_hope, sit_down,
}

with test_tabs

test "each player draws a hope of their own, after the other is told to look away" {
  tab = sit_down()
  tab.click("Ben, draw your hope")
  expect tab.is_visible("Ada, look away") and tab.is_disabled("I’m Ben. Show my hope")
  expect tab.count(css(".wish")) == 0
  tab.click("Not now")
  bens = draw(tab, "Ben")
  expect tab.is_visible("Ben has drawn") and not tab.screen().contains(bens)
  expect draw(tab, "Ada") != bens
}

test "a hope's card lists the three endings that grant it" {
  tab = begin_with_hopes(:leaves, :kept)
  steps.open_hope(tab, "Ben")
  expect tab.texts(css(".wish")) == ["The house stays in the family."]
  expect tab.texts(css(".granting cite"))
    == ["Rice on the jetty", "The new pilot", "The first apple"]
}

test "a hope that's left showing is put away" {
  tab = sit_down()
  tab.click("Ada, draw your hope")
  show_hope(tab, "Ada")
  expect tab.count(css(".wish")) == 1
  put_away(tab, WayToGo.all[each(0..WayToGo.all.size)])
  expect tab.count(css(".wish")) == 0
  tab.click("Ben, draw your hope")
  expect tab.count(css(".wish")) == 0
}

test "a player can look at their own hope again on anyone's turn" {
  tab = sit_down()
  wishes = [draw(tab, "Ada"), draw(tab, "Ben")]
  for i, name in ["Ada", "Ben"] {
    steps.open_hope(tab, name)
    expect tab.texts(css(".wish")) == [wishes[i]]
    tab.click("Hide my hope")
  }
}

test "every later look begins by telling the friend to look away, and gives them time to" {
  tab = begin_story()
  for (name, friend) in [("Ben", "Ada"), ("Ada", "Ben"), ("Ada", "Ben")] {
    tab.click("{name}’s hope")
    wait(500ms)
    expect tab.is_visible("{friend}, look away") and tab.is_disabled("I’m {name}. Show my hope")
    wait(1m)
    expect tab.count(css(".wish")) == 0
    show_hope(tab, name)
    tab.click("Hide my hope")
  }
}

test "until the hopes are turned over, the shared screen reads the same whatever was dealt" {
  set_time_limit(120s)
  one = begin_with_hopes(:leaves, :kept)
  other = begin_with_hopes(:farewell, :returns)
  for (chosen, refused) in steps.wedding_story {
    for tab in [one, other] { offer(tab, chosen, refused) }
    expect one.screen() == other.screen()
    for tab in [one, other] { mark(tab, chosen) }
    expect one.screen() == other.screen()
    for tab in [one, other] { tab.click("Let it happen") }
    expect one.screen() == other.screen()
    for tab in [one, other] { tab.click("Story so far") }
    expect one.screen() == other.screen()
    for tab in [one, other] { tab.click("Close") }
  }

  for tab in [one, other] { guess_anything_and_reveal(tab) }
  expect one.screen() != other.screen()
}
