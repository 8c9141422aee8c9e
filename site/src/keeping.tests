// Nothing that the players have entered is lost while their tab is open.
import test_tabs { css, open_tab }
import ./steps

with test_tabs

test "a reload before the deal keeps the names and the tale" {
  tab = open_tab("/")
  tab.type("First player", "Ada")
  tab.click(css("cite", text: "The Circus Varga"))
  tab.reload()
  expect tab.value("First player") == "Ada"
  expect tab.texts(css("[aria-pressed=true] cite")) == ["The Circus Varga"]
}

test "a reload keeps half an offer" {
  tab = steps.begin_story()
  steps.mark(tab, "A room to let")
  tab.reload()
  expect tab.texts(css("[aria-pressed=true] .title")) == ["A room to let"]
}

test "a guess that's made before a reload still counts" {
  tab = steps.finish_with_hopes("sold", "love")
  tab.click(css("fieldset.first button", text: "A romance"))
  tab.reload()
  tab.click("Turn over the hopes")
  expect tab.texts(css(".outcome .prose")) == ["It wasn’t to be.", "It came true. Ada guessed it."]
}
