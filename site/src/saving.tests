// What's saved, and what happens when a puzzle is open in two tabs.
import test_tabs { BrowserTab, open_tab }
import ./playing { cell, note }

with test_tabs

const county_key = "robot-league.county.1"

// Gives `tab` what a tab in another browser has saved, as if the two shared their storage and `tab`
// had been frozen meanwhile.
fn miss_writes(tab: BrowserTab, other: BrowserTab) {
  tab.store(:local, county_key, other.stored(:local, county_key), is_heard: false)
}

test "a tab that was frozen doesn't wipe out what was noted meanwhile" {
  (frozen, other) = (open_tab("/"), open_tab("/", browser: "other"))
  note(other, "Cogs v Diodes", ["Cogs won"])
  miss_writes(frozen, other)
  note(frozen, "Axles v Bolts", ["Draw"])
  expect cell(frozen, 2, 3) == "won ?–?" and cell(frozen, 0, 1) == "drew ?–?"
  expect frozen.is_disabled("Undo")
}
