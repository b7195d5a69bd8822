fn said_of(replicates: List<List<Int>>) -> Text {
  report = of(Harvest { replicates, is_blocked: false })
  "{report.headline}. {report.reason}"
}

test "a report gives the lead and the noise for an average plot" {
  expect said_of([[700, 600, 500, 400], [720, 620, 520, 420]])
    == "Amber wins. Amber leads by 10.0 bushels, beyond the noise of 3.9."
  expect said_of([[600, 610, 500, 400], [620, 630, 520, 420]])
    == "No clear winner. Bluejay leads by 1.0 bushels, within the noise of 3.9."
}

test "a close call is given to two places" {
  // The variance is 100, so the noise is 2.306 times the root of 600, or 56 over three plots.
  expect said_of([[619, 600, 500, 400], [629, 610, 510, 410], [639, 620, 520, 420]])
    == "Amber wins. Amber leads by 1.90 bushels, beyond the noise of 1.87."
}

test "a report explains a tie, and a trial that's too small" {
  expect said_of([[7, 7, 1, 1], [7, 7, 1, 1]])
    == "No clear winner. The top wheats yielded the same."
  expect said_of([]) == "No clear winner. It takes two plots of each wheat to measure the noise."
}
