// Steps that the page tests share. Ada is the first player, and Ben is the second.
import test_tabs { BrowserTab, css, open_tab, wait }

pub fn sit_down() -> BrowserTab {
  tab = open_tab("/")
  tab.type("First player", "Ada")
  tab.type("Second player", "Ben")
  tab.click("Deal the hopes")
  tab
}

pub fn show_hope(tab: BrowserTab, name: Str) {
  wait(1s)
  tab.click("I’m {name}. Show my hope")
}

// Returns the wish that the player saw.
pub fn draw(tab: BrowserTab, name: Str) -> Text {
  tab.click("{name}, draw your hope")
  show_hope(tab, name)
  wish = tab.texts(css(".wish")).join(" and ")
  tab.click("Hide my hope")
  wish
}
