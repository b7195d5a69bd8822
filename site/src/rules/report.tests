fn said_of(replicates: List<List<Int>>) -> Text {
  report = of(Harvest { replicates, is_blocked: false })
  "{report.headline}. {report.reason}"
}

fn twice(replicates: List<List<Int>>) -> List<List<Int>> { replicates + replicates }

test "a report gives the lead and the noise for an average plot" {
  expect said_of(twice([[700, 600, 500, 400], [720, 620, 520, 420]]))
    == "Amber wins. Amber leads by 10.0 bushels, beyond the noise of 1.8."
  expect said_of(twice([[600, 610, 500, 400], [620, 630, 520, 420]]))
    == "No clear winner. Bluejay leads by 1.0 bushels, within the noise of 1.8."
}

test "a close call is given to two places" {
  // The variance is 33.3, so the noise is 2.179 times the root of 267, or 35 over four plots.
  expect said_of(twice([[609, 600, 500, 400], [619, 610, 510, 410]]))
    == "Amber wins. Amber leads by 0.90 bushels, beyond the noise of 0.88."
}

test "a slim lead is given to two places" {
  var replicates = twice([[600, 600, 500, 400], [610, 610, 510, 410]])
  replicates[0][0] += 1
  expect said_of(replicates)
    == "No clear winner. Amber leads by 0.03 bushels, within the noise of 0.88."
}

test "a report explains a tie" {
  expect said_of(List.filled(4, [7, 7, 1, 1]))
    == "No clear winner. The top wheats yielded the same."
}

test "a report explains a trial that's too small, whether it has a leader or a tie" {
  expect said_of(List.filled(each(0..4), [each(7, 900), 7, 1, 1]))
    == "No clear winner. It takes four blocks to name a winner."
}

test "at face value, any lead will do" {
  ahead = Harvest { replicates: [[600, 610, 500, 400], [620, 630, 520, 420]], is_blocked: false }
  expect at_face_value(ahead)
    == Report { headline: "Bluejay is on top", reason: "It leads by 1.0 bushels." }
  expect at_face_value(Harvest { replicates: [[1, 7, 1, 7]], is_blocked: false })
    == Report { headline: "A tie", reason: "The top wheats yielded the same." }
}

test "the figures bear out the headline, however close the call" (
  yields: [u8; 32],
  is_blocked: Bool,
) {
  set_time_limit(120s)
  (repeats, past_noise, leader) = (each(4..=8), each(-1..=1), Wheat.all[each(0..4)])
  var replicates =
    List.filled_by(repeats, row => yields[row * 4..row * 4 + 4].map(amount => Int(amount)))
  start = Harvest { replicates, is_blocked }
  noise = start.noise() else panic("there are four plots each")

  // Adding the same to each of a wheat's plots brings its lead up to the noise, which stays as it
  // was.
  rival = Wheat.all.filter(wheat => wheat != leader).map(wheat => start.total(wheat)).sorted()[2]
  bonus = (rival + noise - start.total(leader)).floor_div(repeats) + past_noise
  for edit row in replicates { row[Int(leader)] += bonus }
  lead = start.total(leader) + bonus * repeats - rival
  if lead <= 0 { return }

  report = of(Harvest { replicates, is_blocked })
  numbers = report.reason.split(' ')
    .list()
    .filter_map(word => (word.strip_suffix(".") else word).to_float())
  [gap, margin] = numbers else panic("{report.reason} should have two figures")
  expect gap.is_near(F64(lead) / F64(repeats * 10), 0.0501)
  expect margin.is_near(F64(noise) / F64(repeats * 10), 0.0501)
  if past_noise > 0 {
    expect report.headline == "{leader.title} wins"
      and report.reason.contains("beyond")
      and gap > margin
  } else {
    expect report.headline == "No clear winner"
      and report.reason.contains("within")
      and gap <= margin
  }
}

test "a wheat that's said to lead is given a lead above zero, and near the true one" {
  (repeats, lead) = (each(2..=8), each(1..=12))
  var replicates: List<List<Int>> = List.filled_by(repeats, row => List.filled(4, 600 + row * 10))
  replicates[0][each(0..4)] += lead
  harvest = Harvest { replicates, is_blocked: each(false, true) }
  var reports: List<Report> = [at_face_value(harvest)]
  if repeats >= 4 { reports.push(of(harvest)) }
  for said in reports {
    gap = said.reason.cut_text("leads by ").1?.cut(' ').0.to_float() else panic("it has a lead")
    expect gap > 0.0 and gap.is_near(F64(lead) / F64(repeats * 10), 0.0501)
  }
}
