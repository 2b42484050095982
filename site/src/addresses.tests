// Which puzzle an address opens, and how the page remembers where you left off.
import test_tabs { css, open_tab }
import ./playing { cell, note, press_all }

with test_tabs

test "each league has its own size, and remembers its own puzzle" {
  tab = open_tab("/")
  expect tab.address() == "/?league=county&number=1" and not tab.is_visible("Previous puzzle")
  tab.click("Next puzzle")
  expect tab.title() == "County League 2 · The Robot League Table"
    and tab.is_visible("Previous puzzle")
  tab.click("World Series")
  expect tab.address() == "/?league=world&number=1" and tab.count(css(".cell")) == 30
  tab.click("County League")
  expect tab.address() == "/?league=county&number=2" and tab.count(css(".cell")) == 12
  tab.click("Garage Cup")
  tab.visit("/")
  expect tab.address() == "/?league=garage&number=1" and tab.count(css(".cell")) == 6
}

test "a friend who is sent the address gets the same puzzle, without the notes" {
  mine = open_tab("/?league=national&number=77")
  note(mine, "Axles v Bolts", ["Draw"])
  theirs = open_tab(mine.address(), browser: "friend")
  expect theirs.texts(css(".entry, q")) == mine.texts(css(".entry, q"))
  expect cell(theirs, 0, 1) == "?–?"
}

// What a part of a query names.
type Named<T> = left_out | good(T) | damaged

const leagues: List<(Text, Named<Text>)> = [
  ("", :left_out),
  ("league=garage", :good("Garage Cup")),
  ("league=%63ounty", :good("County League")),
  ("league", :damaged),
  ("league=", :damaged),
  ("league=County", :damaged),
  ("league=county.", :damaged),
  ("league=count", :damaged),
  ("league=county%20", :damaged),
  ("league=1", :damaged),
  ("league=county&league=moon", :damaged),
]

const numbers: List<(Text, Named<Int>)> = [
  ("", :left_out),
  ("number=1", :good(1)),
  ("number=007", :good(7)),
  ("number=999999", :good(999_999)),
  ("number=7&number=8", :good(7)),
  ("number", :damaged),
  ("number=0", :damaged),
  ("number=-7", :damaged),
  ("number=7)", :damaged),
  ("number=7.0", :damaged),
  ("number=1e1", :damaged),
  ("number=7%", :damaged),
  ("number=7%20", :damaged),
  ("number=1000000", :damaged),
  ("number=18446744073709551623", :damaged),
  ("number=7&number=x", :damaged),
]

// Everything else that an address may have, which changes nothing.
const surroundings: List<(Text, Text)> = [
  ("/?", ""), ("/index.html?", "&from=mail"), ("/?numbers=x&", "&x=%zz#&number=x"),
]

test "an address opens just the puzzle that it names, or says there's none and keeps my place" {
  set_time_limit(2m)
  at = each(0..leagues.size)
  (league_part, league) = leagues[at]
  tab = open_tab("/?league=garage&number=5")
  tab.visit("/?league=county&number=3")
  bookmarks = tab.stored(:local, "robot-league.bookmarks")
  for index, (number_part, number) in numbers {
    if league is :damaged and number is :damaged { continue }
    (before, after) = surroundings[(at + index) % surroundings.size]
    tab.store(:local, "robot-league.bookmarks", bookmarks, is_heard: false)
    tab.visit("{before}{league_part}&{number_part}{after}")
    if league is :damaged or number is :damaged {
      expect tab.texts(css("h1")) == ["There's no such puzzle"]
      expect tab.stored(:local, "robot-league.bookmarks") == bookmarks
    } else {
      title = if league is :good(named) { named } else { "County League" }
      latest = if title == "Garage Cup" { 5 } else { 3 }
      opened = if number is :good(named) { named } else { latest }
      expect tab.title() == "{title} {opened} · The Robot League Table"
    }
  }
}

test "a mangled address says so, and still leads to a puzzle" {
  tab = open_tab(each("/?league=moon", "/?league=county&number=0", "/?number=x", "/nowhere"))
  expect tab.is_visible("There's no such puzzle")
  tab.click("Back to the league")
  expect tab.address() == "/?league=county&number=1"
}

test "a damaged link opens no puzzle, and doesn't change where I left off" {
  set_time_limit(2m)
  tab = open_tab("/?league=world&number=3")
  for address in [
    "/?league=world&number=7.",
    "/?league=World&number=7",
    "/?league=world&number=0",
    "/?league=world&number=1000000",
    "/?league=world&number=",
    "/index.html?league=moon",
  ] {
    tab.visit(address)
    expect tab.is_visible("There's no such puzzle")
    tab.click("Back to the league")
    expect tab.title() == "World Series 3 · The Robot League Table"
  }

  tab.visit("/?league=world")
  expect tab.title() == "World Series 3 · The Robot League Table"
  tab.visit("/?league=world&number=7&from=mail")
  expect tab.title() == "World Series 7 · The Robot League Table"
}

test "a path other than / and /index.html has no puzzle" {
  tab = open_tab(each("/nonsense", "/other.html", "/index.html/more", "/more/index.html"))
  expect tab.is_visible("There's no such puzzle")
}

test "Back returns to an address that has no puzzle, and Forward to the league" {
  address = each("/?league=world&number=7.", "/nowhere")
  tab = open_tab("/?league=garage&number=5")
  tab.visit(address)
  tab.click("Back to the league")
  tab.back()
  expect tab.address() == address and tab.is_visible("There's no such puzzle")
  tab.forward()
  expect tab.title() == "Garage Cup 5 · The Robot League Table"
}

test "the page's own file opens the puzzle that it names, or else the latest" {
  tab = open_tab("/")
  press_all(tab, "2 1")
  tab.click("Garage Cup")
  tab.visit("/index.html?league=county&number=1")
  expect tab.title() == "County League 1 · The Robot League Table" and cell(tab, 0, 1) == "won 2–1"
  tab.click("Next puzzle")
  tab.visit("/index.html")
  expect tab.title() == "County League 2 · The Robot League Table"
  tab.press("d")
  expect cell(tab, 0, 1) == "drew ?–?"
}

test "the page's own file does what / does, whatever follows it" {
  set_time_limit(2m)
  query =
    each("", "?league=garage", "?number=3", "?number=4&league=garage", "?league=moon&number=0")
  latest = "/?league=garage&number=7"
  (file, root) = (open_tab(latest), open_tab(latest, browser: "other"))
  file.visit("/index.html{query}")
  root.visit("/{query}")
  expect file.screen() == root.screen() and file.address() == root.address()

  // Back isn't caught by an address that only leads forward again.
  file.back()
  expect file.address() == latest
}
