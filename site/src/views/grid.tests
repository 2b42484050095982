import test_tabs { BoundingBox, BrowserTab, css, open_tab }
import ../playing { cell, follow_hints, note, press_all }
import ../rules/league { League }
import ../rules/samples { all_notes }
import ../rules/score { all_goals, all_scores }
import ../words/reader { read_goals, read_outcomes }

test "both cells of a match show a gap in the goals that are left" with test_tabs {
  tab = open_tab("/")
  for goals in [1, 4, 5] { tab.right_click("Axles scored {goals}") }

  expect cell(tab, 0, 1) == "0/2/3–?" and cell(tab, 1, 0) == "?–0/2/3"
  tab.right_click("Axles scored 1")
  expect cell(tab, 0, 1) == "≤3–?"
}

test "a number that's crossed off in a draw goes from both sides" with test_tabs {
  tab = open_tab("/")
  note(tab, "Axles v Bolts", ["Draw", "Rule out", "Axles scored 1"])
  expect cell(tab, 0, 1) == "drew 0/2/3/4/5–0/2/3/4/5"
}

test "a hint that only crosses off a number in the middle changes the grid" with test_tabs {
  set_time_limit(2m)
  tab = open_tab("/?league=national&number=15")
  press_all(tab, "h h h ".repeat(22))
  for _ in 23..=24 {
    before = tab.texts(css(".cell"))
    follow_hints(tab, 1)
    expect tab.texts(css(".cell")) != before
  }
}

// A cell's second side is the first side of the flipped note, which is among these too.
test "every note's cell shows exactly the outcomes and the goals that are left" {
  set_time_limit(2m)
  for written in all_notes() {
    (scores, shown) = (written.scores(), written.tightened())
    outcomes = read_outcomes(outcome_label(shown))
    expect outcomes == Outcome.all.filter(it => scores.any(score => score.outcome() == it))

    left = all_goals.filter(it => scores.any(score => score.scored == it))
    implied = all_goals.filter(it => {
      all_scores.any(score => score.scored == it and outcomes.has(score.outcome()))
    })

    label = goals_label(shown)
    expect (label == "?") == (left == implied)
    expect label == "?" or read_goals(label) == left

    // Only a number that's sure looks like one, and only goals with a gap need a long list.
    expect (label.to_int() is not none) == (left.size == 1)
    has_gap = left[left.size - 1] - left[0] >= left.size
    expect label.has('/') == (left.size == 2 or has_gap)
  }
}

fn is_inside(part: BoundingBox, whole: BoundingBox) -> Bool {
  whole.x <= part.x
    and part.x + part.width <= whole.x + whole.width
    and whole.y <= part.y
    and part.y + part.height <= whole.y + whole.height
}

// Each part of both cells is within its cell and clear of the others, with lines 9 pixels or
// taller.
fn expect_to_fit(tab: BrowserTab) {
  expect not tab.overflows_horizontally(css("html, .cell"))
  for id in ["#match-0-1", "#match-1-0"] {
    whole = tab.bounding_box(css(id))
    parts = tab.bounding_boxes(css("{id} .outcome:not(:empty), {id} .score span"))
    expect is_inside(tab.bounding_box(css("{id} .score")), whole)
    for at, part in parts {
      expect is_inside(part, whole) and part.height >= 9.0
      expect not parts[..at].any(it => it.overlaps(part))
    }
  }
}

test "four numbers a side fit a cell of six teams on a small phone" with test_tabs {
  set_time_limit(2m)
  tab = open_tab("/?league=world&number=1")
  tab.resize(360, 800)
  for mark in ["Axles scored 2", "Axles scored 5", "Bolts scored 2", "Bolts scored 5"] {
    tab.right_click(mark)
  }

  expect cell(tab, 0, 1) == "0/1/3/4–0/1/3/4"
  expect_to_fit(tab)
}

// The keys that write each of the fullest cells. After X they cross off, and Down, Left and Up
// reach the match's other cell.
const fullest: List<(Text, Text)> = [
  ("no draw 0/1/3/4/5–0/1/2/4/5", "x d 2 down left up 3"),
  ("no draw 2–0/1/3/4/5", "2 x d"),
  ("no draw 1..4–1..4", "x d 0 5 down left up 0 5"),
]

test "the fullest cells fit in every league, on a phone, a tablet and a laptop" with test_tabs {
  set_time_limit(2m)
  (league, (text, keys)) = (each(League.all), each(fullest))
  tab = open_tab("/?league={league.name}&number=1")
  press_all(tab, keys)
  expect cell(tab, 0, 1) == text
  for width in [360, 780, 1130] {
    tab.resize(width, 800)
    expect_to_fit(tab)
  }
}

test "the help explains each form that a cell's goals can take" with test_tabs {
  tab = open_tab("/")
  tab.click("How to play")
  expect tab.has_text(
    css(".help"),
    "as in 2+, ≤3 or 1..4. A slash means “or”, so 0/2/3 is 0, 2 or 3 goals. A “?” means that no more is known than the outcome implies.",
  )
}
