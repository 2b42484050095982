// An address never opens a puzzle other than the one that it names.
import test_tabs { css, open_tab }

with test_tabs

// What a part of a query names.
type Named<T> = left_out | good(T) | damaged

const leagues: List<(Text, Named<Text>)> = [
  ("", :left_out),
  ("league=garage", :good("Garage Cup")),
  ("league=%63ounty", :good("County League")),
  ("league", :damaged),
  ("league=", :damaged),
  ("league=County", :damaged),
  ("league=county.", :damaged),
  ("league=count", :damaged),
  ("league=county%20", :damaged),
  ("league=1", :damaged),
  ("league=county&league=moon", :damaged),
]

const numbers: List<(Text, Named<Int>)> = [
  ("", :left_out),
  ("number=1", :good(1)),
  ("number=007", :good(7)),
  ("number=999999", :good(999_999)),
  ("number=7&number=8", :good(7)),
  ("number", :damaged),
  ("number=0", :damaged),
  ("number=-7", :damaged),
  ("number=7)", :damaged),
  ("number=7.0", :damaged),
  ("number=1e1", :damaged),
  ("number=7%", :damaged),
  ("number=7%20", :damaged),
  ("number=1000000", :damaged),
  ("number=18446744073709551623", :damaged),
  ("number=7&number=x", :damaged),
]

// Everything else that an address may have, which changes nothing.
const surroundings: List<(Text, Text)> = [
  ("/?", ""), ("/index.html?", "&from=mail"), ("/?numbers=x&", "&x=%zz#&number=x"),
]

test "an address opens just the puzzle that it names, or says there's none and keeps my place" {
  set_time_limit(2m)
  at = each(0..leagues.size)
  (league_part, league) = leagues[at]
  tab = open_tab("/?league=garage&number=5")
  tab.visit("/?league=county&number=3")
  bookmarks = tab.stored(:local, "robot-league.bookmarks")
  for index, (number_part, number) in numbers {
    if league is :damaged and number is :damaged { continue }
    (before, after) = surroundings[(at + index) % surroundings.size]
    tab.store(:local, "robot-league.bookmarks", bookmarks, is_heard: false)
    tab.visit("{before}{league_part}&{number_part}{after}")
    if league is :damaged or number is :damaged {
      expect tab.texts(css("h1")) == ["There's no such puzzle"]
      expect tab.stored(:local, "robot-league.bookmarks") == bookmarks
    } else {
      title = if league is :good(named) { named } else { "County League" }
      latest = if title == "Garage Cup" { 5 } else { 3 }
      opened = if number is :good(named) { named } else { latest }
      expect tab.title() == "{title} {opened} · The Robot League Table"
    }
  }
}

test "Back returns to an address that has no puzzle, and Forward to the league" {
  address = each("/?league=world&number=7.", "/nowhere")
  tab = open_tab("/?league=garage&number=5")
  tab.visit(address)
  tab.click("Back to the league")
  tab.back()
  expect tab.address() == address and tab.is_visible("There's no such puzzle")
  tab.forward()
  expect tab.title() == "Garage Cup 5 · The Robot League Table"
}
