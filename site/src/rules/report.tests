fn said_of(replicates: List<List<Int>>) -> Text {
  report = of(Harvest { replicates, is_blocked: false })
  "{report.headline}. {report.reason}"
}

test "a report gives the lead and the noise for an average plot" {
  expect said_of([[700, 600, 500, 400], [720, 620, 520, 420]])
    == "Amber wins. Amber leads by 10.0 bushels, beyond the noise of 3.9."
  expect said_of([[600, 610, 500, 400], [620, 630, 520, 420]])
    == "No clear winner. Bluejay leads by 1.0 bushels, within the noise of 3.9."
}

test "a close call is given to two places" {
  // The variance is 100, so the noise is 2.306 times the root of 600, or 56 over three plots.
  expect said_of([[619, 600, 500, 400], [629, 610, 510, 410], [639, 620, 520, 420]])
    == "Amber wins. Amber leads by 1.90 bushels, beyond the noise of 1.87."
}

test "a slim lead is given to two places" {
  expect said_of([[601, 600, 500, 400], [610, 610, 510, 410], [620, 620, 520, 420]])
    == "No clear winner. Amber leads by 0.03 bushels, within the noise of 1.83."
}

test "a report explains a tie, and a trial that's too small" {
  expect said_of([[7, 7, 1, 1], [7, 7, 1, 1]])
    == "No clear winner. The top wheats yielded the same."
  expect said_of([]) == "No clear winner. It takes two plots of each wheat to measure the noise."
}

test "at face value, any lead will do" {
  ahead = Harvest { replicates: [[600, 610, 500, 400], [620, 630, 520, 420]], is_blocked: false }
  expect at_face_value(ahead)
    == Report { headline: "Bluejay is on top", reason: "It leads by 1.0 bushels." }
  expect at_face_value(Harvest { replicates: [[1, 7, 1, 7]], is_blocked: false })
    == Report { headline: "A tie", reason: "The top wheats yielded the same." }
}

test "the figures bear out the headline, however close the call" (
  yields: [u8; 32],
  is_blocked: Bool,
) {
  set_time_limit(120s)
  (repeats, past_noise, leader) = (each(2..=8), each(-1..=1), Wheat.all[each(0..4)])
  var replicates =
    List.filled_by(repeats, row => yields[row * 4..row * 4 + 4].map(amount => Int(amount)))
  start = Harvest { replicates, is_blocked }
  noise = start.noise() else panic("there are two plots each")

  // Adding the same to each of a wheat's plots brings its lead up to the noise, which stays as it
  // was.
  rival = Wheat.all.filter(wheat => wheat != leader).map(wheat => start.total(wheat)).sorted()[2]
  bonus = (rival + noise - start.total(leader)).floor_div(repeats) + past_noise
  for edit row in replicates { row[Int(leader)] += bonus }
  lead = start.total(leader) + bonus * repeats - rival
  if lead <= 0 { return }

  report = of(Harvest { replicates, is_blocked })
  numbers = report.reason.split(' ')
    .list()
    .filter_map(word => (word.strip_suffix(".") else word).to_float())
  [gap, margin] = numbers else panic("{report.reason} should have two figures")
  expect gap.is_near(F64(lead) / F64(repeats * 10), 0.0501)
  expect margin.is_near(F64(noise) / F64(repeats * 10), 0.0501)
  if past_noise > 0 {
    expect report.headline == "{leader.title} wins"
      and report.reason.contains("beyond")
      and gap > margin
  } else {
    expect report.headline == "No clear winner"
      and report.reason.contains("within")
      and gap <= margin
  }
}

test "a wheat that's said to lead is given a lead above zero, and near the true one" {
  (repeats, lead) = (each(2..=8), each(1..=12))
  var replicates: List<List<Int>> = List.filled_by(repeats, row => List.filled(4, 600 + row * 10))
  replicates[0][each(0..4)] += lead
  harvest = Harvest { replicates, is_blocked: each(false, true) }
  for said in [of(harvest), at_face_value(harvest)] {
    gap = said.reason.cut_text("leads by ").1?.cut(' ').0.to_float() else panic("it has a lead")
    expect gap > 0.0 and gap.is_near(F64(lead) / F64(repeats * 10), 0.0501)
  }
}
