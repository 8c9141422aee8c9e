// A saved story that can't be opened is never dropped without a word.
import test_tabs { BrowserTab, css, open_tab, wait }
import ./hopes { Hope }
import ./players { Both }
import ./steps { Screen, resume, saved_at }

with test_tabs

const message = "Your last story couldn't be opened."

test "a saved game whose hopes can't both come true isn't loaded" {
  tab = open_tab("/")
  saved = saved_at(:opening, hopes: Both { first: :leaves, second: :kept })
  resume(tab, saved)
  expect not tab.is_visible("Deal the hopes")
  resume(tab, saved.replace("kept", each("stays", "nonsense")))
  expect tab.is_visible("Deal the hopes")
}

test "hopes that make no deal, or a save that's cut short, are reported until the next deal" {
  whole = saved_at(:choosing)
  no_deal = saved_at(:choosing, hopes: Both { first: :leaves, second: :stays })
  tab = open_tab("/")
  resume(tab, if each(true, false) { no_deal } else { whole.first_bytes(whole.size / 2) })
  expect tab.is_visible(message)
  for button in ["Deal the hopes", "New story", "Drop it"] { tab.click(button) }
  expect tab.is_visible("Deal the hopes") and not tab.is_visible(message)
}

// The page reads what's saved as it loads, and when Back wakes it, for which a write to local
// storage stands in, as in keeping.tests.
fn come_back_to(tab: BrowserTab, saved: Str, is_woken: Bool) {
  if not is_woken { return resume(tab, saved) }
  tab.store(:session, "sitting", saved)
  tab.store(:local, "sitting", saved)
}

// The save cut short at every 25th byte, and with each digit or one of its words changed.
fn damaged(whole: Str) -> List<Text> {
  var saves = List<Text>()
  for at in 0..whole.size {
    if at % 25 == 0 { saves.push(whole.first_bytes(at)) }
    if whole[at].is_digit() { saves.push("{whole[..at]}9{whole[at + 1..]}") }
  }

  for (word, other) in [
    ("kept", "leaves"),
    ("kept", "nonsense"),
    ("true", "false"),
    ("tern_point", "nonsense"),
    ("turns", "nonsense"),
  ] {
    saves.push(whole.replace(word, other))
  }

  saves
}

test "however a story's save is damaged, either it opens or the first screen says that it didn't" {
  set_time_limit(120s)
  is_woken = each(false, true)
  tab = open_tab("/")
  for saved in damaged(saved_at(:choosing)) {
    come_back_to(tab, saved, is_woken)
    expect tab.is_visible(message) == tab.is_visible("Deal the hopes")
    tab.reload()
    expect not tab.is_visible(message)
  }
}

test "a page that wakes to refused saves reports them, and a reload then doesn't" {
  no_deal = saved_at(:choosing, hopes: Both { first: :leaves, second: :stays })
  refused = if each(true, false) { no_deal } else { "cut short" }
  tab = open_tab("/")
  if each(true, false) { resume(tab, saved_at(:offering)) }
  for saved in [refused, refused + " "] {
    come_back_to(tab, saved, true)
    expect tab.is_visible(message)
  }

  tab.reload()
  expect not tab.is_visible(message)
}

test "text that can't be read is set aside before it's written over" {
  tab = open_tab("/")
  come_back_to(tab, "cut short", each(false, true))
  expect tab.stored(:session, "sitting.unread") == "cut short"
}

test "a refused save that can't be written over doesn't end the next story" {
  tab = open_tab("/")
  tab.store(:session, "sitting", "cut short", is_heard: false)
  tab.set_storage_full(true)
  tab.reload()
  expect tab.is_visible(message)
  tab.click("Deal the hopes")
  tab.store(:local, "sitting", "read again")
  for button in ["New story", "Drop it"] { tab.click(button) }
  expect tab.is_visible("Deal the hopes") and not tab.is_visible(message)
}

test "the message is all that's new on the first screen, and it stays until a deal or a reload" {
  tab = open_tab("/")
  resume(tab, saved_at(:home))
  usual = tab.texts(css("p"))
  hopes = Both { first: Hope.leaves, second: :stays }
  come_back_to(tab, saved_at(:choosing, hopes: hopes), each(false, true))
  expect tab.texts(css("p")).filter(text => not usual.has(text)) == [message]
  tab.type("First player", "Cy")
  tab.click(css("cite", text: "The Circus Varga"))
  tab.hide()
  tab.show()
  wait(1h)
  expect tab.is_visible(message)
  tab.reload()
  expect not tab.is_visible(message) and tab.value("First player") == "Cy"
}

test "a first visit shows no message, and nor does leaving any story that opened" {
  set_time_limit(120s)
  is_woken = each(false, true)
  tab = open_tab("/")
  expect not tab.is_visible(message)
  for screen in Screen.all {
    resume(tab, "cut short")
    expect tab.is_visible(message)
    come_back_to(tab, saved_at(screen), is_woken)
    if screen != :home { tab.click("New story") }
    if screen is not :home | :revealed { tab.click("Drop it") }
    expect tab.is_visible("Deal the hopes") and not tab.is_visible(message)
  }
}
