import ./samples { entry, space }

test "a figure is written, changed and rubbed out, but not out of range or over a survivor" {
  evidence = Evidence { team_count: 4, entries: [entry(1, :points, 4)], commentary: [] }
  (won, points) = (space(1, :won), space(1, :points))
  var figures = Figures.blank()
  expect figures.write(evidence, won, 3) and figures.write(evidence, won, 0)
  expect not figures.write(evidence, won, 4) and not figures.write(evidence, won, -1)
  expect not figures.write(evidence, points, 3)
  expect spaces(4).filter_map(it => figures.shown(evidence, it)) == [0, 4]
  figures.rub_out(won)
  expect figures == Figures.blank()
}
