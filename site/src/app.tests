// The page as a whole. Its subjects each have a file of tests, which README.md lists.
import test_tabs { css, open_tab }

with test_tabs

test "the largest league fits a small phone, a tablet and a laptop" {
  set_time_limit(2m)
  tab = open_tab("/?league=world&number=999999")
  for width in [340, 780, 1130] {
    tab.resize(width, 800)
    expect not tab.overflows_horizontally(css("html"))
  }
}

test "random clicking never breaks the page" {
  set_time_limit(2m)
  tab = open_tab("/?league=garage&number=1")
  tab.run_random_steps(60)
}
