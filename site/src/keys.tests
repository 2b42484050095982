// What each key does in the grid, when it's pressed and when it's held.
import test_tabs { css, open_tab }
import ./playing { Gesture, cell, fill_in, first_answer, hold, is_grid_empty, press_all }

test "the arrows skip the diagonal and stop at the edge" with test_tabs {
  tab = open_tab("/")
  var visited = List<Text>()
  for key in ["left", "down", "right", "right", "down", "down", "left", "down"] {
    tab.press(key)
    visited.extend(tab.texts(css("#editor-title")))
  }

  expect visited == [
    "Axles v Bolts", "Cogs v Bolts", "Cogs v Diodes", "Cogs v Diodes",
    "Cogs v Diodes", "Cogs v Diodes", "Cogs v Bolts", "Diodes v Bolts",
  ]
  expect tab.is_focused("Diodes v Bolts")
}

test "two digits type a score, over whatever was there" with test_tabs {
  tab = open_tab("/")
  press_all(tab, "l 2 1")
  expect cell(tab, 0, 1) == "won 2–1"
  press_all(tab, "2 2 9")
  expect cell(tab, 0, 1) == "drew 2–2"
  tab.press("backspace")
  expect cell(tab, 0, 1) == "?–?"
  tab.press("ctrl+z")
  expect cell(tab, 0, 1) == "drew 2–2"
}

test "a score that's half typed ends at an arrow or a click" with test_tabs {
  tab = open_tab("/")
  press_all(tab, "3 right 1")
  expect cell(tab, 0, 1) == "3–?" and cell(tab, 0, 2) == "1–?"
  tab.click("Clear")
  tab.press("4")
  expect cell(tab, 0, 2) == "4–?"
}

test "letters note outcomes, rule them out, and take hints" with test_tabs {
  tab = open_tab("/")
  press_all(tab, "x w x right l h h h")
  expect cell(tab, 0, 1) == "no win ?–?" and cell(tab, 0, 2) == "lost ?–?"
  expect cell(tab, 2, 1) == "won ?–?"
}

test "keys do nothing behind the help, or to a solved grid" with test_tabs {
  tab = open_tab("/")
  tab.click("How to play")
  tab.press("d")
  tab.press("escape")
  expect cell(tab, 0, 1) == "?–?"
  fill_in(tab, first_answer)
  press_all(tab, "5 backspace h")
  expect cell(tab, 2, 3) == "won 4–0" and tab.is_visible("Full time")
}

test "the arrows reach every cell of every league" {
  count = TeamCount(each(3..=6))
  var reached: List<Pairing> = [Pairing { team: 0, rival: 1 }]
  var at = 0
  while at < reached.size {
    for (down, across) in [(-1, 0), (1, 0), (0, -1), (0, 1)] {
      next = neighbor(reached[at], down, across, count)
      if not reached.has(next) { reached.push(next) }
    }

    at += 1
  }

  expect reached.size == count * (count - 1)
}

test "a right click ends a score that's half typed" with test_tabs {
  tab = open_tab("/")
  tab.press("3")
  tab.right_click("Draw")
  tab.press("2")
  tab.press("1")
  expect cell(tab, 0, 1) == "won 2–1"
}

const interruptions: List<(Gesture, Text)> = [
  (:click, "Axles v Bolts"), (:click, "Draw"), (:click, "Rule out"), (:click, "Undo"),
  (:right_click, "Draw"), (:right_click, "Axles scored 0"), (:right_click, "Bolts scored 0"),
  (:key, "w"), (:key, "x"), (:key, "left"), (:key, "backspace"), (:key, "ctrl+z"),
]

test "after any click or key that interrupts a score, two digits are a whole score" with test_tabs {
  tab = open_tab("/")
  tab.press("3")
  (gesture, target) = each(interruptions)

  // Digits only type a score once Rule out is off again.
  times = if target is "Rule out" | "x" { 2 } else { 1 }
  for _ in 0..times { gesture.make(tab, target) }

  press_all(tab, "2 1")
  expect cell(tab, 0, 1) == "won 2–1"
}

test "with Rule out on, a digit crosses off goals, or brings them back" with test_tabs {
  tab = open_tab("/")
  press_all(tab, "x 0 5")
  expect cell(tab, 0, 1) == "1..4–?"
  expect tab.texts(css(".crossed")) == ["0", "5"]
  tab.press("5")
  expect cell(tab, 0, 1) == "1+–?"
  tab.click("Undo")
  expect cell(tab, 0, 1) == "1..4–?"
}

test "a digit that rules out doesn't begin a score, or cross off the last one" with test_tabs {
  tab = open_tab("/")
  press_all(tab, "x 3 x 2 1")
  expect cell(tab, 0, 1) == "won 2–1"
  press_all(tab, "x 2")
  expect cell(tab, 0, 1) == "won 2–1"
  tab.press("1")
  expect cell(tab, 0, 1) == "no loss 1/2–1"
}

test "a digit that rules out doesn't end a score that was half typed" with test_tabs {
  tab = open_tab("/")
  press_all(tab, "3 x 1")
  expect cell(tab, 0, 1) == "1/3–?"
}

test "Rule out stays on through a hint, and doesn't change what the hint or Delete does"
    with test_tabs {
  tab = open_tab("/")
  tab.click("Axles v Bolts")
  press_all(tab, "x h h h")
  expect tab.attribute("Cogs v Axles", "aria-pressed") == "true" and cell(tab, 2, 0) == "won ?–?"
  expect tab.attribute("Rule out", "aria-pressed") == "true"
  tab.press("5")
  expect cell(tab, 2, 0) == "won 1..4–≤3"
  tab.press("delete")
  expect is_grid_empty(tab)
}

test "the help says what a digit does under Rule out" with test_tabs {
  tab = open_tab("/")
  tab.click("How to play")
  expect tab.texts(css(".help > p")).last()
    == "The arrows move round the grid, and two digits type a score. While Rule out is on, each digit crosses off that many goals for the row's team, or brings them back. For the other team's goals, pick the match's other cell."
}

// Each key that stands for a button of Cogs v Bolts.
const mark_keys: List<(Text, Text)> = [("w", "Cogs won"), ("d", "Draw"), ("l", "Bolts won")]
  + all_goals.map(goals => ("{goals}", "Cogs scored {goals}"))

// Every mark is pressed twice, so that it's both crossed off and brought back where it can be.
test "with Rule out on, every key does just what its button does" with test_tabs {
  set_time_limit(2m)
  opening = each("", "3", "2 1", "w", "d 0")
  (typed, clicked) = (open_tab("/"), open_tab("/", browser: "other"))
  for tab in [typed, clicked] {
    tab.click("Cogs v Bolts")
    press_all(tab, "{opening} x")
  }

  for (key, button) in mark_keys + mark_keys.reversed() {
    typed.press(key)
    clicked.click(button)
    expect cell(typed, 2, 1) == cell(clicked, 2, 1)
    expect typed.texts(css(".crossed")) == clicked.texts(css(".crossed"))
    expect typed.stored(:local, "robot-league.county.1")
      == clicked.stored(:local, "robot-league.county.1")
  }
}

test "holding H gives the first stage of one hint" with test_tabs {
  tab = open_tab("/")
  hold(tab, "h", 60)
  expect tab.is_visible("Explain") and tab.is_disabled("Start again")
  fill_in(tab, first_answer)
  expect tab.has_text(css(".full-time"), "with one hint,")
}

test "holding Enter on the referee's button gives the first stage of one hint" with test_tabs {
  tab = open_tab("/")
  tab.focus("Give me a hint")
  hold(tab, "enter", 60)
  expect tab.is_visible("Explain") and tab.is_disabled("Start again")
}

test "a digit that's held is the first half of a score" with test_tabs {
  tab = open_tab("/")
  hold(tab, "3", each(1, 60))
  expect cell(tab, 0, 1) == "3–?"
  tab.press("1")
  expect cell(tab, 0, 1) == "won 3–1"
}

test "holding W doesn't take its own choice back" with test_tabs {
  tab = open_tab("/")
  hold(tab, "w", each(1, 60))
  expect cell(tab, 0, 1) == "won ?–?"
}

test "holding an arrow goes on to the edge" with test_tabs {
  tab = open_tab("/")
  hold(tab, "right", 60)
  expect tab.texts(css("#editor-title")) == ["Axles v Diodes"]
}

const repeating_keys: List<Text> = ["up", "down", "left", "right", "ctrl+z", "ctrl+shift+z"]

// The opening leaves two steps to undo, two to redo, and room for an arrow to move twice.
test "every key that's held acts once, except that the arrows, Undo and Redo repeat"
    with test_tabs {
  set_time_limit(2m)
  key = each(all_commands.map(it => it.keys.replace("mod", "ctrl")))
  (held, pressed) = (open_tab("/"), open_tab("/", browser: "other"))
  for tab in [held, pressed] {
    tab.click(if key == "up" or key == "left" { "Diodes v Cogs" } else { "Axles v Bolts" })
    press_all(tab, "2 1 4 0 ctrl+z ctrl+z")
  }

  hold(held, key, 1)
  press_all(pressed, if repeating_keys.has(key) { "{key} {key}" } else { key })
  expect held.screen() == pressed.screen()

  // These show up a score that's half typed in just one tab, or an extra step to undo.
  for next in ["5", "ctrl+z", "ctrl+z"] {
    for tab in [held, pressed] { tab.press(next) }

    expect held.screen() == pressed.screen()
  }
}

test "a key that stands for a right click crosses off once, however long it's held" with test_tabs {
  set_time_limit(2m)
  tab = open_tab("/")
  tab.focus("Draw")
  hold(tab, each("ContextMenu", "shift+f10"), 1)
  expect cell(tab, 0, 1) == "no draw ?–?"
}
