// What's saved, what happens when it can't be, and that earlier releases' saves still open.
import test_tabs { css, open_blank_tab, open_tab }
import ./playing { cell, county_key, fill_in, first_answer, note, row, take_back, write }

with test_tabs

test "notes belong to their puzzle, and outlast a reload" {
  tab = open_tab("/?league=world&number=1")
  note(tab, "Engines v Fuses", ["Draw"])
  tab.click("Give me a hint")
  tab.click("Garage Cup")
  expect tab.is_disabled("Undo") and tab.is_visible("Give me a hint") and cell(tab, 0, 1) == "?–?"
  tab.back()
  tab.reload()
  expect cell(tab, 5, 4) == "drew ?–?"
}

test "saved notes that can't be read give an empty grid" {
  tab = open_tab("/")
  tab.store(:local, "robot-league.county.1", `{"sheet":7}`)
  tab.reload()
  note(tab, "Axles v Bolts", ["Draw"])
  expect cell(tab, 0, 1) == "drew ?–?"
}

test "the puzzle can still be played when the browser won't save it" {
  tab = open_tab("/")
  tab.set_storage_full(true)
  note(tab, "Axles v Bolts", ["Draw", "Axles scored 1"])
  expect cell(tab, 0, 1) == "drew 1–1"
}

test "notes that couldn't be saved aren't taken for another tab's, and are saved once they can be" {
  tab = open_tab("/")
  note(tab, "Cogs v Diodes", ["Cogs won"])
  tab.set_storage_full(true)
  note(tab, "Cogs v Diodes", ["Cogs scored 4", "Diodes scored 1", "Undo"])
  tab.set_storage_full(false)
  note(tab, "Axles v Bolts", ["Draw"])
  tab.reload()
  expect cell(tab, 2, 3) == "won 4–≤3" and cell(tab, 0, 1) == "drew ?–?"
}

// The pinned saves are literal text, so that they can't change along with the code that reads them.
fn blank_notes() -> List<Text> {
  List<Text>.filled(
    15,
    `{"can_win":true,"can_draw":true,"can_lose":true,"scored":63,"conceded":63}`,
  )
}

// No claim says which match a saved note belongs to, or from whose side it's seen.
test "a grid that an earlier release saved keeps its matches, sides and goals" {
  var notes = blank_notes()
  notes[0] = `{"can_win":false,"can_draw":false,"can_lose":true,"scored":63,"conceded":63}`
  notes[2] = `{"can_win":true,"can_draw":true,"can_lose":true,"scored":8,"conceded":2}`
  notes[3] = `{"can_win":true,"can_draw":true,"can_lose":false,"scored":63,"conceded":63}`
  notes[13] = `{"can_win":false,"can_draw":true,"can_lose":false,"scored":6,"conceded":63}`
  saved = `{"sheet":{"notes":[` + notes.join(",") + `]},"hints_taken":2}`
  tab = open_blank_tab()
  tab.store(:local, "robot-league.world.7", saved)
  tab.visit("/?league=world&number=7")
  expect [cell(tab, 0, 1), cell(tab, 1, 2), cell(tab, 0, 3), cell(tab, 3, 5), cell(tab, 0, 2)]
    == ["lost ?–?", "won 3–1", "no loss ?–?", "drew 1/2–1/2", "?–?"]
}

fn saved_before_figures() -> Text {
  var notes = blank_notes()
  notes[0] = `{"can_win":false,"can_draw":false,"can_lose":true,"scored":63,"conceded":63}`
  `"sheet":{"notes":[` + notes.join(",") + `]},"hints_taken":2`
}

test "a grid that was saved before there were figures opens with its notes and hints" {
  tab = open_blank_tab()
  tab.store(:local, county_key, "\{{saved_before_figures()}}")
  tab.visit("/")
  expect cell(tab, 0, 1) == "lost ?–?" and tab.count(css(".mine b")) == 0
  write(tab, "Bolts' Won", "1")
  fill_in(tab, first_answer)
  expect tab.has_text(css(".full-time"), "with two hints,")
}

// No claim says which space a saved figure belongs to.
test "figures that an earlier release saved keep their teams and columns" {
  written =
    "null,".repeat(7) + "1,2,3,null,null,-4,null," + "null,".repeat(10) + "6" + ",null".repeat(17)
  tab = open_blank_tab()
  tab.store(
    :local,
    county_key,
    `{"figures":{"written":[` + written + "]}," + saved_before_figures() + "}",
  )
  tab.visit("/")
  expect row(tab, 1) == "1 2 3 2 2 −4 4" and row(tab, 3) == "1 1 . 6 5 . ."
}

test "a right note that an earlier release saved comes back after a slip" {
  tab = open_blank_tab()
  tab.store(:local, county_key, "\{{saved_before_figures()}}")
  tab.visit("/")
  note(tab, "Axles v Bolts", ["Draw"])
  take_back(tab)
  expect cell(tab, 0, 1) == "lost ?–?"
}

// No claim says which match a saved slip belongs to, or from whose side it's seen.
test "a slip that was saved keeps its match, side and goals" {
  var notes = blank_notes()
  notes[1] = `{"can_win":false,"can_draw":false,"can_lose":true,"scored":2,"conceded":63}`
  slips = `"slips":{"before":{"notes":[` + notes.join(",") + "]}}"
  notes[1] = `{"can_win":false,"can_draw":false,"can_lose":true,"scored":2,"conceded":4}`
  tab = open_blank_tab()
  tab.store(:local, county_key, `{"sheet":{"notes":[` + notes.join(",") + "]}," + slips + "}")
  tab.visit("/")
  expect cell(tab, 2, 0) == "won 2–1"
  take_back(tab)
  expect cell(tab, 2, 0) == "won 2+–1"
}

test "bookmarks that an earlier release saved keep their leagues and their order" {
  tab = open_blank_tab()
  tab.store(
    :local,
    "robot-league.bookmarks",
    `{"puzzles":[{"league":"garage","number":7},{"league":"county","number":3}]}`,
  )
  tab.visit("/")
  expect tab.address() == "/?league=garage&number=7"
  tab.click("County League")
  expect tab.address() == "/?league=county&number=3"
}
