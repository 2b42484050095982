import test_tabs { BrowserTab, css, open_tab }
import ../playing { fill_in, first_answer }

with test_tabs

fn scene(tab: BrowserTab) -> Text { tab.name_of(css(".stadium svg")) }

test "a robot gets up when its scores are in, and the champion lifts the cup" {
  tab = open_tab("/")
  expect scene(tab) == "no teams are back up" and tab.count(css(".dazed")) == 5
  fill_in(tab, first_answer[..3])
  expect scene(tab) == "one team is back up" and tab.count(css(".team-0 .awake")) == 1
  expect tab.count(css(".trophy")) == 0
  fill_in(tab, first_answer[3..])
  expect tab.count(css(".dazed")) == 0
  expect tab.count(css(".trophy")) == 1 and tab.count(css(".team-2 .trophy")) == 1
}

test "the scorekeeper stays down while a score is wrong" {
  tab = open_tab("/")
  fill_in(tab, first_answer[..5] + [("Cogs", 5, 0, "Diodes")])
  expect scene(tab) == "four teams are back up"
  expect tab.count(css(".dazed")) == 1 and tab.count(css(".trophy")) == 0
}
