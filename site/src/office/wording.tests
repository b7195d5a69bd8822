fn said_of(replicates: List<List<Int>>, unit: Unit = :bushels) -> Text {
  said = of(Harvest { replicates, is_blocked: false }, unit)
  "{said.headline}. {said.reason}"
}

fn twice(replicates: List<List<Int>>) -> List<List<Int>> { replicates + replicates }

test "the wording gives the lead and the noise for an average plot" {
  expect said_of(twice([[700, 600, 500, 400], [720, 620, 520, 420]]))
    == "Amber wins. Amber leads by 10.0 bushels, beyond the noise of 1.8."
  expect said_of(twice([[600, 610, 500, 400], [620, 630, 520, 420]]))
    == "No clear winner. Bluejay leads by 1.0 bushels, within the noise of 1.8."
}

test "a close call is given to two places" {
  // The variance is 33.3, so the noise is 2.179 times the root of 267, or 35 over four plots.
  expect said_of(twice([[609, 600, 500, 400], [619, 610, 510, 410]]))
    == "Amber wins. Amber leads by 0.90 bushels, beyond the noise of 0.88."
}

test "a slim lead is given to two places" {
  var replicates = twice([[600, 600, 500, 400], [610, 610, 510, 410]])
  replicates[0][0] += 1
  expect said_of(replicates)
    == "No clear winner. Amber leads by 0.03 bushels, within the noise of 0.88."
}

test "the wording explains a tie" {
  expect said_of(List.filled(4, [7, 7, 1, 1]))
    == "No clear winner. The top wheats yielded the same."
}

test "the wording explains a trial that's too small, whether it has a leader or a tie" {
  expect said_of(List.filled(each(0..4), [each(7, 900), 7, 1, 1]))
    == "No clear winner. It takes four blocks to name a winner."
}

test "with no clear winner, the wording names the wheats that are still in the running" {
  (yields, running) = each(
    ([600, 610, 500, 400], "Still in the running: Amber and Bluejay."),
    ([400, 600, 500, 600], "Still in the running: Bluejay and Damson."),
    ([595, 400, 600, 605], "Still in the running: Amber, Cricket and Damson."),
    ([600, 601, 602, 603], "All four are still in the running."),
  )

  harvest = Harvest { replicates: twice([yields, yields.map(one => one + 20)]), is_blocked: false }
  expect of(harvest, each(:bushels, :tonnes)).running == running
}

test "at face value, any lead will do" {
  ahead = Harvest { replicates: [[600, 610, 500, 400], [620, 630, 520, 420]], is_blocked: false }
  (unit, places, reason) = each(
    (Unit.bushels, 1, "It leads by 1.0 bushels."),
    (Unit.tonnes, 2, "It leads by 0.07 tonnes."),
  )

  expect at_face_value(ahead, unit)
    == Wording { headline: "Bluejay is on top", reason, unit, places }
  expect at_face_value(Harvest { replicates: [[1, 7, 1, 7]], is_blocked: false }, unit)
    == Wording { headline: "A tie", reason: "The top wheats yielded the same.", unit, places }
}

// An average by long division, with the half rounded up. It shares no code with the wording.
fn divided(tenths: Int, plots: Int, unit: Unit, places: Int) -> Int {
  millionths = tenths * (if unit == :tonnes { 6725 } else { 100_000 })
  longer = millionths.floor_div(plots).floor_div(10.pow(5 - places))
  longer.floor_div(10) + (if longer.floor_mod(10) >= 5 { 1 } else { 0 })
}

fn with_point(digits: Int, places: Int) -> Text {
  "{digits / 10.pow(places)}.{(digits % 10.pow(places)).zero_pad(places)}"
}

fn side_of(amount: Int, line: Int) -> Int { (amount - line).clamp(-1, 1) }

// The figures that a wording should have, worked out slowly from the rule in README.md.
fn expect_figures(harvest: Harvest, unit: Unit, said: Wording, noise: Int?) {
  plots = harvest.replicates.size
  totals = [0, 1, 2, 3].map(at => harvest.replicates.sum(row => row[at]))
  true_gaps = totals.map(total => totals.sorted()[3] - total)
  has_lead = true_gaps.sorted()[1] > 0
  level = true_gaps.find_where(gap => gap == noise)
  (fewest, most, word) = if unit == :tonnes { (2, 4, "tonnes") } else { (1, 3, "bushels") }
  for places in (if level is none { fewest } else { fewest + 1 })..=most {
    averages = totals.map(total => divided(total, plots, unit, places))
    gaps = averages.map(printed => averages.sorted()[3] - printed)
    lead = gaps.sorted()[1]
    if has_lead and lead == 0 { continue }
    if noise is some(width) {
      margin = if level is some(at) { gaps[at] } else { divided(width, plots, unit, places) }
      if gaps.map(gap => side_of(gap, margin)) != true_gaps.map(gap => side_of(gap, width)) {
        continue
      }

      expect said.margin == margin
      expect said.stars == Wheat.all.filter(wheat => gaps[Int(wheat)] <= margin)
      expect (said.running is none) == (said.stars.size == 1)
      expect said.reason.ends_with("the noise of {with_point(margin, places)}.") == has_lead
    }

    expect said.reason.contains("leads by {with_point(lead, places)} {word}") == has_lead
    expect said.places == places
    expect Wheat.all.map(wheat => average_of(harvest, wheat, said.unit, said.places)) == averages
    return
  }

  panic("{most} places are always enough")
}

test "the figures bear out the headline, however close the call" (
  yields: [u8; 32],
  is_blocked: Bool,
) {
  set_time_limit(120s)
  (repeats, past_noise, leader) = (each(4..=8), each(-1..=1), Wheat.all[each(0..4)])
  var replicates =
    List.filled_by(repeats, row => yields[row * 4..row * 4 + 4].map(amount => Int(amount)))
  start = Harvest { replicates, is_blocked }
  noise = start.noise() else panic("there are four plots each")

  // Adding the same to each of a wheat's plots brings its lead up to the noise, which stays as it
  // was.
  rival = Wheat.all.filter(wheat => wheat != leader).map(wheat => start.total(wheat)).sorted()[2]
  bonus = (rival + noise - start.total(leader)).floor_div(repeats) + past_noise
  for edit row in replicates { row[Int(leader)] += bonus }
  lead = start.total(leader) + bonus * repeats - rival
  if lead <= 0 { return }

  harvest = Harvest { replicates, is_blocked }
  (unit, rate, half_place) = each((Unit.bushels, 1.0, 0.0501), (Unit.tonnes, 0.06725, 0.00501))
  said = of(harvest, unit)
  expect_figures(harvest, unit, said, noise)
  numbers =
    said.reason.split(' ').list().filter_map(word => (word.strip_suffix(".") else word).to_float())
  [gap, margin] = numbers else panic("{said.reason} should have two figures")
  expect margin.is_near(F64(noise) / F64(repeats * 10) * rate, half_place)
  if past_noise > 0 {
    expect said.headline == "{leader.title} wins"
      and said.reason.contains("beyond")
      and gap > margin
  } else {
    expect said.headline == "No clear winner" and said.reason.contains("within") and gap <= margin
  }
}

test "a wheat that's said to lead is given a lead above zero, however the averages round" {
  (repeats, lead) = (each(1..=8), each(1..=12))
  var replicates: List<List<Int>> = List.filled_by(repeats, row => List.filled(4, 600 + row * 10))
  replicates[0] = List.filled(4, each(600, 603))
  replicates[0][each(0..4)] += lead
  harvest = Harvest { replicates, is_blocked: each(false, true) }
  for unit in Unit.all {
    expect_figures(harvest, unit, at_face_value(harvest, unit), none)
    if harvest.noise() is some(noise) { expect_figures(harvest, unit, of(harvest, unit), noise) }
  }
}

// A harvest with these totals. Nearly all of its noise comes from the plots' own ups and downs.
fn with_totals(totals: [Int], plots: Int, swing: Int = 0) -> Harvest {
  replicates = List.filled_by(plots, row => {
    ups = if row == 0 { swing } else if row == 1 { -swing } else { 0 }
    totals.map(total => (total + row).floor_div(plots) + ups)
  })

  Harvest { replicates, is_blocked: false }
}

test "the figures bear out each wheat's gap, however near the noise, and after a tie too" {
  set_time_limit(120s)
  (plots, swing, top) = (each(4, 7, 8, 21, 40), each(131, 258), each(5000..5004))
  noise = with_totals([top, top, top, top], plots, swing: swing).noise() else panic("there's one")
  behind = [each(0, 1, noise), noise + each(-2..=2), noise + each(-1, 0, 1, 90)]
  harvest =
    with_totals([top - behind[2], top - behind[0], top, top - behind[1]], plots, swing: swing)
  for unit in Unit.all {
    expect_figures(harvest, unit, of(harvest, unit), harvest.noise())
  }
}

// The places, the lead and the noise that are printed for eight plots of each wheat.
fn printed(totals: [Int], noise: Size, unit: Unit = :bushels) -> (Int, Int, Int) {
  harvest = with_totals(totals, 8)
  places = places_for(harvest, noise, unit)
  lead = gap_to_top(harvest, harvest.second_total(), unit, places)
  (places, lead, margin_of(harvest, noise, unit, places))
}

test "a call that's too close for two places gets three" {
  // The averages are 60.7125 and 60.125, and the noise is 0.575.
  expect printed([4857, 4810, 4000, 4000], 46) == (3, 588, 575)
}

test "a lead that equals the noise takes two places, and the noise is the same figure" {
  // The lead and the noise are both 0.575, which by itself would round to 0.58.
  expect printed([4856, 4810, 4000, 4000], 46) == (2, 57, 57)
}

test "a gap that equals the noise takes three places if two would put another level with it" {
  // Over 20 plots, totals of 12,000 and 11,999 both average 60.00.
  harvest = with_totals([12_100, 12_000, 11_999, 11_000], 20)
  expect places_for(harvest, 100, :bushels) == 3 and margin_of(harvest, 100, :bushels, 3) == 500
}

test "a tie keeps one place, unless a gap needs more" {
  expect printed([4856, 4856, 4000, 4000], 46) == (1, 0, 6)
  expect printed([4856, 4856, 4810, 4000], 46) == (2, 0, 57)

  // With no noise at all, the tie itself is a gap that equals it.
  tied = Harvest { replicates: List.filled(4, [7, 7, 1, 1]), is_blocked: true }
  expect of(tied, :bushels).places == 2 and at_face_value(tied, :bushels).places == 1
}

test "below four blocks no lead is stated, so the averages keep one place" {
  few = Harvest { replicates: [[8, 7, 1, 1], [7, 7, 1, 1], [7, 7, 1, 1]], is_blocked: true }
  expect of(few, :bushels).places == 1 and at_face_value(few, :bushels).places == 2
  expect of(few, :tonnes).places == 2 and at_face_value(few, :tonnes).places == 3
}

test "in tonnes, the lead is the difference of the averages as they're printed in tonnes" {
  // The averages are 4.77475 and 4.10225, and the noise is 0.1193.
  expect said_of(twice([[700, 600, 500, 400], [720, 620, 520, 420]]), unit: :tonnes)
    == "Amber wins. Amber leads by 0.67 tonnes, beyond the noise of 0.12."

  // These are 4.0754 and 4.0149, so their true gap would round to 0.06.
  expect printed([4848, 4776, 4000, 4000], 20, unit: :tonnes) == (2, 7, 2)
}

test "in tonnes, a close call takes three places, and four if need be" {
  // The averages are 4.08292 and 4.04005, and the noise is 0.03867.
  expect printed([4857, 4806, 4000, 4000], 46, unit: :tonnes) == (3, 43, 39)

  // These are 4.08208 and 4.04257, so three places would give a winner 0.039 against 0.039.
  expect printed([4856, 4809, 4000, 4000], 46, unit: :tonnes) == (4, 395, 387)
}

test "in tonnes, a lead that equals the noise takes three places, and the noise is the same figure" {
  // The averages are 4.08039 and 4.04173. By itself, the noise of 0.03867 would round to 0.039.
  expect printed([4854, 4808, 4000, 4000], 46, unit: :tonnes) == (3, 38, 38)
}
