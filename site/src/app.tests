import test_tabs { css, open_tab }
import ./playing { cell, note, press_all }

with test_tabs

test "the page shows what survives of the table, and the commentary" {
  tab = open_tab("/")
  expect tab.texts(css(".printout th"))
    == ["Team", "Won", "Drew", "Lost", "For", "Agst", "Diff", "Pts"]
  expect tab.texts(css(".printout td")).chunks(8).map(row => row.join("|"))
    == ["Axles||||2|7||", "Bolts||||2|2||4", "Cogs|3|||9|1||", "Diodes|1|1|||5||"]
  expect tab.count(css(".stain")) == 9
  expect tab.texts(css("q")) == [
    "There was just one scoreless match. I may have powered down.",
    "The Bolts kept exactly two clean sheets. Lying across the goal does work.",
  ]
}

test "the commentator tells each joke once" {
  tab = open_tab("/?league=world&number=5")
  expect tab.texts(css("q")) == [
    "The Cogs let in a goal in every match.",
    "The Diodes failed to score in exactly four matches. Has anyone shown them the goal?",
    "The Cogs failed to score in exactly three matches.",
    "The Axles kept just one clean sheet. Lying across the goal does work.",
    "The Bolts failed to score in exactly three matches.",
    "Just one match finished 3–2, one way or the other.",
  ]
}

test "each league has its own size, and remembers its own puzzle" {
  tab = open_tab("/")
  expect tab.address() == "/?league=county&number=1" and not tab.is_visible("Previous puzzle")
  tab.click("Next puzzle")
  expect tab.title() == "County League 2 · The Robot League Table"
    and tab.is_visible("Previous puzzle")
  tab.click("World Series")
  expect tab.address() == "/?league=world&number=1" and tab.count(css(".cell")) == 30
  tab.click("County League")
  expect tab.address() == "/?league=county&number=2" and tab.count(css(".cell")) == 12
  tab.click("Garage Cup")
  tab.visit("/")
  expect tab.address() == "/?league=garage&number=1" and tab.count(css(".cell")) == 6
}

test "a friend who is sent the address gets the same puzzle, without the notes" {
  mine = open_tab("/?league=national&number=77")
  note(mine, "Axles v Bolts", ["Draw"])
  theirs = open_tab(mine.address(), browser: "friend")
  expect theirs.texts(css(".entry, q")) == mine.texts(css(".entry, q"))
  expect cell(theirs, 0, 1) == "?–?"
}

test "notes belong to their puzzle, and outlast a reload" {
  tab = open_tab("/?league=world&number=1")
  note(tab, "Engines v Fuses", ["Draw"])
  tab.click("Give me a hint")
  tab.click("Garage Cup")
  expect tab.is_disabled("Undo") and tab.is_visible("Give me a hint") and cell(tab, 0, 1) == "?–?"
  tab.back()
  tab.reload()
  expect cell(tab, 5, 4) == "drew ?–?"
}

test "two tabs share a grid, and neither can undo the other's work" {
  (first, second) = (open_tab("/"), open_tab("/"))
  note(first, "Axles v Bolts", ["Bolts won"])
  first.click("Give me a hint")
  note(second, "Cogs v Diodes", ["Cogs won"])
  expect cell(first, 2, 3) == "won ?–?" and cell(second, 1, 0) == "won ?–?"
  expect first.is_disabled("Undo") and first.is_visible("Give me a hint")
}

test "saved notes that can't be read give an empty grid" {
  tab = open_tab("/")
  tab.store(:local, "robot-league.county.1", `{"sheet":7}`)
  tab.reload()
  note(tab, "Axles v Bolts", ["Draw"])
  expect cell(tab, 0, 1) == "drew ?–?"
}

test "a mangled address says so, and still leads to a puzzle" {
  tab = open_tab(each("/?league=moon", "/?league=county&number=0", "/?number=x", "/nowhere"))
  expect tab.is_visible("There's no such puzzle")
  tab.click("Back to the league")
  expect tab.address() == "/?league=county&number=1"
}

test "a damaged link opens no puzzle, and doesn't change where I left off" {
  set_time_limit(2m)
  tab = open_tab("/?league=world&number=3")
  for address in [
    "/?league=world&number=7.",
    "/?league=World&number=7",
    "/?league=world&number=0",
    "/?league=world&number=1000000",
    "/?league=world&number=",
    "/index.html?league=moon",
  ] {
    tab.visit(address)
    expect tab.is_visible("There's no such puzzle")
    tab.click("Back to the league")
    expect tab.title() == "World Series 3 · The Robot League Table"
  }

  tab.visit("/?league=world")
  expect tab.title() == "World Series 3 · The Robot League Table"
  tab.visit("/?league=world&number=7&from=mail")
  expect tab.title() == "World Series 7 · The Robot League Table"
}

test "the largest league fits a small phone, a tablet and a laptop" {
  set_time_limit(2m)
  tab = open_tab("/?league=world&number=999999")
  for width in [340, 780, 1130] {
    tab.resize(width, 800)
    expect not tab.overflows_horizontally(css("html"))
  }
}

test "a phone repeats the two teams' rows beside the buttons" {
  set_time_limit(2m)
  tab = open_tab("/")
  tab.resize(390, 800)
  tab.click("Diodes v Axles")
  expect tab.texts(css(".reminder")) == [
    "They won one match, drew one match and let in five goals.",
    "They scored two goals and let in seven goals.",
  ]
}

test "random clicking never breaks the page" {
  set_time_limit(2m)
  tab = open_tab("/?league=garage&number=1")
  tab.run_random_steps(60)
}

test "the puzzle can still be played when the browser won't save it" {
  tab = open_tab("/")
  tab.set_storage_full(true)
  note(tab, "Axles v Bolts", ["Draw", "Axles scored 1"])
  expect cell(tab, 0, 1) == "drew 1–1"
}

test "the page's own file opens the puzzle that it names, or else the latest" {
  tab = open_tab("/")
  press_all(tab, "2 1")
  tab.click("Garage Cup")
  tab.visit("/index.html?league=county&number=1")
  expect tab.title() == "County League 1 · The Robot League Table" and cell(tab, 0, 1) == "won 2–1"
  tab.click("Next puzzle")
  tab.visit("/index.html")
  expect tab.title() == "County League 2 · The Robot League Table"
  tab.press("d")
  expect cell(tab, 0, 1) == "drew ?–?"
}

test "any other unknown address has no puzzle" {
  tab = open_tab(each("/nonsense", "/other.html", "/index.html/more", "/more/index.html"))
  expect tab.is_visible("There's no such puzzle")
}

test "the page's own file does what / does, whatever follows it" {
  set_time_limit(2m)
  query =
    each("", "?league=garage", "?number=3", "?number=4&league=garage", "?league=moon&number=0")
  latest = "/?league=garage&number=7"
  (file, root) = (open_tab(latest), open_tab(latest, browser: "other"))
  file.visit("/index.html{query}")
  root.visit("/{query}")
  expect file.screen() == root.screen() and file.address() == root.address()

  // Back isn't caught by an address that only leads forward again.
  file.back()
  expect file.address() == latest
}
