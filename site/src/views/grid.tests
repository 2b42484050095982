import test_tabs { css, open_tab }
import ../playing { cell, note }
import ../rules/samples { all_notes }
import ../rules/score { all_goals, all_scores }
import ../words/reader { read_goals, read_outcomes }

test "both cells of a match show a gap in the goals that are left" with test_tabs {
  tab = open_tab("/")
  for goals in [1, 4, 5] { tab.right_click("Axles scored {goals}") }

  expect cell(tab, 0, 1) == "0/2/3–?" and cell(tab, 1, 0) == "?–0/2/3"
  tab.right_click("Axles scored 1")
  expect cell(tab, 0, 1) == "≤3–?"
}

test "a number that's crossed off in a draw goes from both sides" with test_tabs {
  tab = open_tab("/")
  note(tab, "Axles v Bolts", ["Draw", "Rule out", "Axles scored 1"])
  expect cell(tab, 0, 1) == "drew 0/2/3/4/5–0/2/3/4/5"
}

test "a hint that only crosses off a number in the middle changes the grid" with test_tabs {
  set_time_limit(2m)
  tab = open_tab("/?league=national&number=15")
  for _ in 0..22 * 3 { tab.press("h") }

  for _ in 23..=24 {
    before = tab.texts(css(".cell"))
    for stage in ["Give me a hint", "Explain", "Write it in"] { tab.click(stage) }

    expect tab.texts(css(".cell")) != before
  }
}

// A cell's second side is the first side of the flipped note, which is among these too.
test "every note's cell shows exactly the outcomes and the goals that are left" {
  set_time_limit(2m)
  for written in all_notes() {
    (scores, shown) = (written.scores(), written.tightened())
    outcomes = read_outcomes(outcome_label(shown))
    expect outcomes == Outcome.all.filter(it => scores.any(score => score.outcome() == it))

    left = all_goals.filter(it => scores.any(score => score.scored == it))
    implied = all_goals.filter(it => {
      all_scores.any(score => score.scored == it and outcomes.has(score.outcome()))
    })

    label = goals_label(shown)
    expect (label == "?") == (left == implied)
    expect label == "?" or read_goals(label) == left

    // Only a number that's sure looks like one, and only goals with a gap need a long list.
    expect (label.to_int() is not none) == (left.size == 1)
    has_gap = left[left.size - 1] - left[0] >= left.size
    expect label.has('/') == (left.size == 2 or has_gap)
  }
}
