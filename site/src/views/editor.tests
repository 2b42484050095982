import test_tabs { css, open_tab }
import ../playing { cell, click_all, note }

with test_tabs

test "a winner can be noted before the score, and both cells of the match agree" {
  tab = open_tab("/")
  expect cell(tab, 2, 0) == "?–?"
  note(tab, "Cogs v Axles", ["Cogs won"])
  expect cell(tab, 2, 0) == "won ?–?" and cell(tab, 0, 2) == "lost ?–?"
  note(tab, "Axles v Cogs", ["Cogs scored 3", "Axles scored 1"])
  expect cell(tab, 2, 0) == "won 3–1" and cell(tab, 0, 2) == "lost 1–3"
  expect cell(tab, 0, 1) == "?–?"
}

test "a choice is taken back by pressing it again, or by a choice that contradicts it" {
  tab = open_tab("/")
  note(tab, "Axles v Bolts", ["Draw", "Axles scored 2"])
  expect cell(tab, 0, 1) == "drew 2–2"
  tab.click("Draw")
  expect cell(tab, 0, 1) == "2–?"
  tab.click("Bolts scored 0")
  expect cell(tab, 0, 1) == "won 2–0"
  tab.click("Bolts won")
  expect cell(tab, 0, 1) == "lost ?–?"
}

test "taking a choice back forgets what was crossed off in its row, until Undo" {
  tab = open_tab("/")
  for goals in 3..=5 { tab.right_click("Axles scored {goals}") }

  expect cell(tab, 0, 1) == "≤2–?"
  tab.click("Axles scored 1")
  expect cell(tab, 0, 1) == "1–?"
  tab.click("Axles scored 1")
  expect cell(tab, 0, 1) == "?–?"
  click_all(tab, ["Undo", "Undo"])
  expect cell(tab, 0, 1) == "≤2–?"
}

test "marks can be ruled out and back in, but never the last one" {
  tab = open_tab("/")
  note(tab, "Axles v Bolts", ["Rule out", "Axles won"])
  expect cell(tab, 0, 1) == "no win ?–?" and cell(tab, 1, 0) == "no loss ?–?"
  tab.click("Bolts won")
  tab.click("Draw")
  expect cell(tab, 0, 1) == "drew ?–?"
  tab.click("Bolts scored 0")
  expect cell(tab, 0, 1) == "drew 1+–1+"
  tab.click("Axles won")
  expect cell(tab, 0, 1) == "no loss 1+–1+"
}

test "the buttons show what's chosen, what's crossed off and what follows" {
  tab = open_tab("/")
  tab.right_click("Draw")
  expect cell(tab, 0, 1) == "no draw ?–?" and tab.texts(css(".crossed")) == ["Draw"]
  tab.click("Bolts scored 0")
  expect tab.name_of(css(`.mark[aria-pressed="true"]`)) == "Bolts scored 0"
  expect tab.texts(css(".outcomes .implied")) == ["Axles won"]
  expect tab.texts(css(".outcomes .unlikely")) == ["Draw", "Bolts won"]
}

test "a phone repeats the two teams' rows beside the buttons" {
  set_time_limit(2m)
  tab = open_tab("/")
  tab.resize(390, 800)
  tab.click("Diodes v Axles")
  expect tab.texts(css(".reminder")) == [
    "They won one match, drew one match and let in five goals.",
    "They scored two goals and let in seven goals.",
  ]
}
