// Steps and readings that the page tests share.
import test_tabs { BrowserTab, css, open_blank_tab }

// Where County League 1 is saved.
pub const county_key = "robot-league.county.1"

// Opens County League 1 in Chromium, which is where a test goes once it has measured something. In
// the simulated browser nothing ever moves, so no press could miss.
pub fn open_window(
  width: Int,
  height: Int,
  has_touch: Bool = false,
  browser: Str = "tab",
) -> BrowserTab {
  tab = open_blank_tab(browser: browser)
  if has_touch { tab.add_touch_screen() }
  tab.visit("/")
  tab.resize(width, height)
  _ = tab.bounding_box(css("main"))
  tab
}

// Presses each of some keys, such as "x 3 ctrl+z".
pub fn press_all(tab: BrowserTab, keys: Str) {
  for key in keys.words() { tab.press(key) }
}

pub fn click_all(tab: BrowserTab, targets: [Str]) {
  for target in targets { tab.click(target) }
}

// One thing that a player does. Its target is an element, or for `key` the key to press.
pub type Gesture = click | right_click | tap | focus | key

pub fn Gesture.make(self, tab: BrowserTab, target: Str) {
  match self {
    :click => tab.click(target)
    :right_click => tab.right_click(target)
    :tap => tab.tap(target)
    :focus => tab.focus(target)
    :key => tab.press(target)
  }
}

// Selects a match, and then presses each of the buttons.
pub fn note(tab: BrowserTab, match_name: Str, buttons: [Str]) {
  tab.click(match_name)
  click_all(tab, buttons)
}

// Keeps a key such as "h" or "ctrl+z" down until it has repeated this many times.
pub fn hold(tab: BrowserTab, chord: Str, repeats: Int) {
  keys = chord.split('+').list()
  for key in keys { tab.key_down(key) }
  for _ in 0..repeats { tab.key_repeat(keys[keys.size - 1]) }
  for key in keys.reversed() { tab.key_up(key) }
}

// What the grid shows in one team's row and another's column.
pub fn cell(tab: BrowserTab, team: Int, rival: Int) -> Text {
  tab.texts(css("#match-{team}-{rival} > span")).join(" ").trim()
}

// Types a figure in a space such as "Bolts' Won".
pub fn write(tab: BrowserTab, space: Str, figure: Str) {
  tab.type(space, figure)
  tab.press("enter")
}

// A team's row of the damaged table, with a dot for each empty space.
pub fn row(tab: BrowserTab, team: Int) -> Text {
  figures = tab.texts(css(".printout tbody tr:nth-child({team + 1}) td"))[1..]
  figures.map(it => if it.is_empty() { "." } else { it }).join(" ")
}

pub fn refusals(tab: BrowserTab) -> List<Text> { tab.texts(css(".refusal")) }

pub fn is_grid_empty(tab: BrowserTab) -> Bool { tab.texts(css(".cell")).all(it => it == "?–?") }

pub fn standings(tab: BrowserTab) -> List<Text> {
  tab.texts(css(".standings td")).chunks(7).map(row => row.join(" "))
}

// The scores of County League puzzle 1, worked out by hand from its table and commentary.
pub const first_answer: List<(Text, Int, Int, Text)> = [
  ("Axles", 0, 2, "Bolts"),
  ("Axles", 1, 3, "Cogs"),
  ("Axles", 1, 2, "Diodes"),
  ("Bolts", 0, 2, "Cogs"),
  ("Bolts", 0, 0, "Diodes"),
  ("Cogs", 4, 0, "Diodes"),
]

pub fn fill_in(tab: BrowserTab, scores: [(Text, Int, Int, Text)]) {
  for (team, scored, conceded, rival) in scores {
    note(tab, "{team} v {rival}", ["{team} scored {scored}", "{rival} scored {conceded}"])
  }
}

// Asks for a hint, which has to be about a mistake in the grid, and takes the slip back.
pub fn take_back(tab: BrowserTab) { click_all(tab, ["Give me a hint", "Take it back"]) }

// Takes this many steps from the referee, each through all three of its stages.
pub fn follow_hints(tab: BrowserTab, count: Int) {
  for _ in 0..count { click_all(tab, ["Give me a hint", "Explain", "Write it in"]) }
}

pub fn expect_mistake_in(tab: BrowserTab, match_name: Str) {
  expect tab.texts(css(".advice p"))
    == ["Peep! Something that you've noted for {match_name} isn't right."]
  expect tab.texts(css(".referee .primary")) == ["Take it back"]
}
