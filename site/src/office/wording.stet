// Puts a verdict into words. Like the verdict itself, this sees only the harvest.
pub module

import ./figures { Places, average, most_places, usual_places, written }
import ./unit { Unit }
import ./verdict { Harvest }
import ./wheat { Wheat, wheat_count }

// A verdict in words. The averages that are shown with it take its unit and decimal places.
// `margin` is the noise as it's printed, in whole numbers of the last place.
pub data Wording {
  headline: Text,
  reason: Text,
  running: Text? = none,
  stars: List<Wheat> = [],
  unit: Unit,
  places: Places,
  margin: Int? = none,
}

pub fn of(harvest: Harvest, unit: Unit) -> Wording {
  claim result.unit == unit
  claim every wheat: Wheat {
    (result.headline == "{wheat.title} wins") == harvest.is_clear_winner(wheat)
  }

  claim (result.headline == "No clear winner")
    == every wheat: Wheat { not harvest.is_clear_winner(wheat) }

  // The reader is never told that a wheat won if another matched it, or on fewer than four plots.
  claim every wheat: Wheat {
    if result.headline == "{wheat.title} wins" {
      harvest.replicates.size >= 4 and harvest.is_on_top(wheat)
    }
  }

  claim every wheat: Wheat { result.stars.has(wheat) == harvest.is_in_the_running(wheat) }
  claim (result.margin is not none) == (harvest.replicates.size >= 4)
  claim (result.running is not none)
    == (harvest.replicates.size >= 4 and result.headline == "No clear winner")

  // With up to five full fields, a grower who subtracts from the top average gets the same stars.
  claim every wheat: Wheat {
    if harvest.replicates.size <= 40
        and result.margin is some(margin)
        and gap_to_top(harvest, harvest.total(wheat), unit, result.places) returns gap {
      result.stars.has(wheat) == (gap <= margin)
    }
  }

  // With up to five full fields, the printed lead is above zero. It's beyond the printed noise
  // exactly when the leader wins.
  claim every leader: Wheat {
    if harvest.replicates.size <= 40
        and harvest.is_on_top(leader)
        and result.margin is some(margin)
        and lead_of(harvest, leader, unit, result.places) returns lead {
      lead > 0 and (lead > margin) == harvest.is_clear_winner(leader)
    }
  } by {
    verdict.only_a_winner_clears_the_band(harvest, leader)
    verdict.some_wheat_comes_second(harvest)
  }

  headline = if harvest.winner() is some(wheat) { "{wheat.title} wins" } else { "No clear winner" }
  noise = harvest.noise()
    else return Wording { headline, reason: too_few, unit, places: usual_places(unit) }
  places = places_for(harvest, noise, unit)
  margin = margin_of(harvest, noise, unit, places)
  reason = if harvest.leader() is some(leader) {
    relation = if harvest.winner() is none { "within" } else { "beyond" }
    lead = written(lead_of(harvest, leader, unit, places), places)
    "{leader.title} leads by {lead} {unit.name}, {relation} the noise of {written(margin, places)}."
  } else {
    tie
  }

  stars = harvest.starred()
  running = if harvest.winner() is none { still_running(stars) } else { none }
  Wording { headline, reason, running, stars, unit, places, margin }
}

// With no winner there are at least two.
fn still_running(stars: [Wheat]) -> Text {
  if stars.size == wheat_count { return "All four are still in the running." }
  (names, last) = (stars.map(wheat => wheat.title).sorted(), stars.size - 1)
  "Still in the running: {names[..last].join(", ")} and {names[last]}."
}

// If a harvest is ever made to carry more than its yields, the rest still has no say.
pub proof fn same_yields_get_the_same_verdict(one: Harvest, other: Harvest, unit: Unit) {
  require one.replicates == other.replicates, one.is_blocked == other.is_blocked
  claim if one.noise() returns noise { other.noise() == noise }
  claim if one.winner() returns winner { other.winner() == winner }
  claim if of(one, unit) returns said { of(other, unit) == said }
}

// Growers who weigh in different units are sent to the same wheats.
pub proof fn the_unit_changes_no_verdict(harvest: Harvest) {
  claim if of(harvest, :bushels) returns one and of(harvest, :tonnes) returns other {
    one.headline == other.headline and one.stars == other.stars and one.running == other.running
  }

  claim if at_face_value(harvest, :bushels) returns one
      and at_face_value(harvest, :tonnes) returns other {
    one.headline == other.headline
  }
}

// What someone would say who gave no thought to noise.
pub fn at_face_value(harvest: Harvest, unit: Unit) -> Wording {
  claim result.unit == unit
  claim every wheat: Wheat {
    (result.headline == "{wheat.title} is on top") == harvest.is_on_top(wheat)
  }

  claim (result.headline == "A tie") == every wheat: Wheat { not harvest.is_on_top(wheat) }
  claim result.stars.is_empty() and result.running is none

  claim every leader: Wheat {
    if harvest.replicates.size <= 40
        and harvest.is_on_top(leader)
        and lead_of(harvest, leader, unit, result.places) returns lead {
      lead > 0
    }
  }

  leader = harvest.leader()
    else return Wording { headline: "A tie", reason: tie, unit, places: usual_places(unit) }
  places = places_for(harvest, none, unit)
  Wording {
    headline: "{leader.title} is on top",
    reason: "It leads by {written(lead_of(harvest, leader, unit, places), places)} {unit.name}.",
    unit,
    places,
  }
}

const tie = "The top wheats yielded the same."
const too_few = "It takes four blocks to name a winner."

// A wheat's average as it's printed, in whole numbers of the last decimal place.
pub fn average_of(harvest: Harvest, wheat: Wheat, unit: Unit, places: Places) -> Int {
  average(harvest.total(wheat), harvest.repeats(), unit, places)
}

// What a grower gets by subtracting the average of this total from the top one, as they're printed.
fn gap_to_top(harvest: Harvest, total: Int, unit: Unit, places: Places) -> Int {
  spec top = average(total, harvest.repeats(), unit, places) + result
  claim any wheat: Wheat { average_of(harvest, wheat, unit, places) == top }
  claim every wheat: Wheat {
    if harvest.replicates.size > 0 and average_of(harvest, wheat, unit, places) returns printed {
      printed <= top
    }
  } by {
    figures.averages_keep_their_order(
      harvest.total(wheat),
      harvest.top_total(),
      harvest.repeats(),
      unit,
      places,
    )
  }

  plots = harvest.repeats()
  average(harvest.top_total(), plots, unit, places) - average(total, plots, unit, places)
}

fn lead_of(harvest: Harvest, leader: Wheat, unit: Unit, places: Places) -> Int {
  proved require harvest.is_on_top(leader)

  // A grower who subtracts the top two averages gets the lead.
  spec runner_up = average_of(harvest, leader, unit, places) - result
  claim any other: Wheat {
    other != leader and average_of(harvest, other, unit, places) == runner_up
  }

  claim every other: Wheat {
    if other != leader and average_of(harvest, other, unit, places) returns printed {
      printed <= runner_up
    }
  } by {
    figures.averages_keep_their_order(
      harvest.total(other),
      harvest.second_total(),
      harvest.repeats(),
      unit,
      places,
    )
  }

  gap_to_top(harvest, harvest.second_total(), unit, places)
}

// Rounding could part the noise from a gap that equals it, so then it's printed as that gap.
fn margin_of(harvest: Harvest, noise: Size, unit: Unit, places: Places) -> Int {
  spec is_level = any wheat: Wheat { harvest.top_total() - harvest.total(wheat) == noise }
  claim if not is_level { result == average(noise, harvest.repeats(), unit, places) }
  claim every wheat: Wheat {
    if harvest.top_total() - harvest.total(wheat) == noise {
      result == gap_to_top(harvest, harvest.total(wheat), unit, places)
    }
  }

  cutoff = harvest.top_total() - noise
  if Wheat.all.any(wheat => harvest.total(wheat) == cutoff) {
    gap_to_top(harvest, cutoff, unit, places)
  } else {
    average(noise, harvest.repeats(), unit, places)
  }
}

// Whether a wheat's printed gap to the top is on its true side of the printed noise.
fn shows_true_side(
  harvest: Harvest,
  wheat: Wheat,
  noise: Size,
  unit: Unit,
  places: Places,
) -> Bool {
  claim if result { agrees_with_noise(harvest, wheat, noise, unit, places) }

  behind = harvest.top_total() - harvest.total(wheat)
  gap = gap_to_top(harvest, harvest.total(wheat), unit, places)
  margin = margin_of(harvest, noise, unit, places)

  // A noise that's printed as a gap can be one out in its last place, so it takes an extra place.
  if behind == noise { return places > usual_places(unit) }
  if behind > noise { gap > margin } else { gap < margin }
}

// A wheat's printed gap is over, under or level with the printed noise just as its true gap is.
spec fn agrees_with_noise(
  harvest: Harvest,
  wheat: Wheat,
  noise: Size,
  unit: Unit,
  places: Places,
) -> Bool {
  if gap_to_top(harvest, harvest.total(wheat), unit, places) returns gap
      and margin_of(harvest, noise, unit, places) returns margin {
    behind = harvest.top_total() - harvest.total(wheat)
    (gap > margin) == (behind > noise) and (gap < margin) == (behind < noise)
  }
}

// Whether these places show any lead above zero, and every gap on its true side of any noise.
fn are_enough(harvest: Harvest, noise: Size?, unit: Unit, places: Places) -> Bool {
  if harvest.leader() is some(leader) and lead_of(harvest, leader, unit, places) <= 0 {
    return false
  }

  width = noise else return true
  Wheat.all.all(wheat => shows_true_side(harvest, wheat, width, unit, places))
}

// A close call gets more decimal places, so that the figures bear the words out.
fn places_for(harvest: Harvest, noise: Size?, unit: Unit) -> Places {
  claim every leader: Wheat {
    if 1 <= harvest.replicates.size <= 40
        and harvest.is_on_top(leader)
        and lead_of(harvest, leader, unit, result) returns lead {
      lead > 0
    }
  } by {
    figures.most_places_part_any_totals(
      harvest.second_total(),
      harvest.top_total(),
      harvest.repeats(),
      unit,
    )
  }

  claim every wheat: Wheat {
    if 1 <= harvest.replicates.size <= 40 and noise is some(width) {
      agrees_with_noise(harvest, wheat, width, unit, result)
    }
  } by {
    most_places_are_enough(harvest, wheat, noise else 0, unit)
  }

  for places in usual_places(unit)..most_places(unit) {
    if are_enough(harvest, noise, unit, places) { return places }
  }

  most_places(unit)
}

proof fn most_places_are_enough(harvest: Harvest, wheat: Wheat, noise: Size, unit: Unit) {
  claim if 1 <= harvest.replicates.size <= 40 {
    agrees_with_noise(harvest, wheat, noise, unit, most_places(unit))
  } by {
    spec (top, total, plots) = (harvest.top_total(), harvest.total(wheat), harvest.repeats())
    figures.most_places_show_the_true_side(top, total, noise, plots, unit)
    if Wheat.all.any(other => harvest.total(other) == top - noise) {
      figures.most_places_part_any_totals(total, top - noise, plots, unit)
      figures.most_places_part_any_totals(top - noise, total, plots, unit)
    }
  }
}
