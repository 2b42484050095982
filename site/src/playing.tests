// Steps and readings that the page tests share.
import test_tabs { BrowserTab, css }

// Selects a match, and then presses each of the buttons.
pub fn note(tab: BrowserTab, match_name: Str, buttons: [Str]) {
  tab.click(match_name)
  for button in buttons { tab.click(button) }
}

// What the grid shows in one team's row and another's column.
pub fn cell(tab: BrowserTab, team: Int, rival: Int) -> Text {
  tab.texts(css("#match-{team}-{rival} > span")).join(" ").trim()
}
