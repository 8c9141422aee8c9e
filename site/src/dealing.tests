// Beginning a story, dropping one, and dealing again.
import test_tabs { css, open_tab }
import ./hopes { Hope }
import ./players { Both }
import ./steps {
  begin_story, draw, finish_with_hopes, guess_anything_and_reveal, play, resume, saved_at,
}

with test_tabs

// Twelve fair deals give a player three or fewer of the nine hopes about once in 6,000 times.
test "each player's hope varies from game to game, whether or not the page is loaded again" {
  reloads = each(false, true)
  tab = open_tab("/")
  var firsts = Set<Hope>(), seconds = Set<Hope>()
  for _ in 0..12 {
    if reloads { tab.reload() }
    tab.click("Deal the hopes")
    dealt = steps.saved_game(tab).hopes
    firsts.add(dealt.first)
    seconds.add(dealt.second)
    tab.click("New story")
    tab.click("Drop it")
  }

  expect firsts.size > 3 and seconds.size > 3
}

// Five hundred fair deals miss it about once in 10,000 times.
test "a new game can deal “Ines leaves” with “A romance”" {
  set_time_limit(120s)
  tab = open_tab("/")
  var is_dealt = false
  for _ in 0..500 {
    tab.click("Deal the hopes")
    is_dealt = steps.saved_game(tab).hopes == Both { first: :leaves, second: :love }
    if is_dealt { break }
    tab.click("New story")
    tab.click("Drop it")
  }

  expect is_dealt
}

test "the tale that's picked is the one that's told, even after a reload" {
  tab = open_tab("/")
  tab.click(css("cite", text: "The Circus Varga"))
  tab.click("Deal the hopes")
  tab.reload()
  _ = draw(tab, "Player 1")
  _ = draw(tab, "Player 2")
  play(tab, "The whip-round", "The thirteenth knife")
  expect tab.texts(css(".latest h2")) == ["The whip-round"]
}

test "dropping a story asks first, and keeps the names" {
  tab = begin_story()
  tab.click("New story")
  tab.click("Keep playing")
  expect tab.is_visible("Ben, pick two to offer Ada")
  tab.click("New story")
  tab.click("Drop it")
  tab.reload()
  expect tab.value("First player") == "Ada"
}

test "dealing again starts afresh, with the seats swapped" {
  tab = finish_with_hopes(:leaves, :kept)
  guess_anything_and_reveal(tab)
  tab.click("Swap seats and deal again")
  expect tab.count(css(".wish")) == 0
  _ = draw(tab, "Ada")
  _ = draw(tab, "Ben")
  expect tab.is_visible("Ada, pick two to offer Ben") and tab.is_visible("To begin")
}

test "swapping seats keeps the tale, and each player keeps the name that they were shown" {
  (first, second, shown) =
    each(("", "", ["Player 2", "Player 1"]), ("Sam", "sam", ["sam 2", "Sam 1"]))
  tab = open_tab("/")
  resume(tab, saved_at(:revealed, names: Both { first, second }, book: :circus))
  tab.click("Swap seats and deal again")
  expect tab.texts(css(".drawing .eyebrow")) == ["The Circus Varga"]
  expect tab.texts(css(".back")) == shown.map(name => "{name}, draw your hope")
}

test "\"New story\" on the last screen doesn't ask, and keeps the names and the tale" {
  tab = open_tab("/")
  resume(tab, saved_at(:revealed, book: :circus))
  tab.click("New story")
  expect tab.is_visible("Deal the hopes") and tab.count(css("dialog")) == 0
  tab.reload()
  expect tab.value("First player") == "Ada" and tab.value("Second player") == "Ben"
  expect tab.texts(css("[aria-pressed=true] cite")) == ["The Circus Varga"]
  expect not tab.is_visible("Your last story couldn't be opened.")
}
