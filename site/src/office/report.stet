// Puts a verdict into words. Like the verdict itself, this sees only the harvest.
pub module

import ./figures { Places, average, written }
import ./verdict { Harvest }
import ./wheat { Wheat, wheat_count }

// The averages that are shown with a report take its decimal places. `margin` is the noise as it's
// printed, in whole numbers of the last place.
pub data Report {
  headline: Text,
  reason: Text,
  running: Text? = none,
  stars: List<Wheat> = [],
  places: Places = 1,
  margin: Int? = none,
}

pub fn of(harvest: Harvest) -> Report {
  claim every wheat: Wheat {
    (result.headline == "{wheat.title} wins") == harvest.is_clear_winner(wheat)
  }

  claim (result.headline == "No clear winner")
    == every wheat: Wheat { not harvest.is_clear_winner(wheat) }

  // The reader is never told that a wheat won if another matched it, or on fewer than four plots.
  claim every wheat: Wheat {
    if result.headline == "{wheat.title} wins" {
      harvest.replicates.size >= 4 and harvest.is_on_top(wheat)
    }
  }

  claim every wheat: Wheat { result.stars.has(wheat) == harvest.is_in_the_running(wheat) }
  claim (result.margin is not none) == (harvest.replicates.size >= 4)
  claim (result.running is not none)
    == (harvest.replicates.size >= 4 and result.headline == "No clear winner")

  // With up to five full fields, a grower who subtracts the printed figures gets the same stars.
  claim every wheat: Wheat {
    if harvest.replicates.size <= 40 and result.margin is some(margin) {
      result.stars.has(wheat) == every other: Wheat {
        average_of(harvest, other, result.places) - average_of(harvest, wheat, result.places)
          <= margin
      }
    }
  }

  // With up to five full fields, the printed lead is above zero. It's beyond the printed noise
  // exactly when the leader wins.
  claim every leader: Wheat {
    if harvest.replicates.size <= 40
        and harvest.is_on_top(leader)
        and result.margin is some(margin)
        and lead_of(harvest, leader, result.places) returns lead {
      lead > 0 and (lead > margin) == harvest.is_clear_winner(leader)
    }
  }

  headline = if harvest.winner() is some(wheat) { "{wheat.title} wins" } else { "No clear winner" }
  noise = harvest.noise() else return Report { headline, reason: too_few }
  places = places_for(harvest, noise)
  margin = margin_of(harvest, noise, places)
  reason = if harvest.leader() is some(leader) {
    relation = if harvest.winner() is none { "within" } else { "beyond" }
    lead = written(lead_of(harvest, leader, places), places)
    "{leader.title} leads by {lead} bushels, {relation} the noise of {written(margin, places)}."
  } else {
    tie
  }

  stars = harvest.starred()
  running = if harvest.winner() is none { still_running(stars) } else { none }
  Report { headline, reason, running, stars, places, margin }
}

// With no winner there are at least two.
fn still_running(stars: [Wheat]) -> Text {
  if stars.size == wheat_count { return "All four are still in the running." }
  (names, last) = (stars.map(wheat => wheat.title).sorted(), stars.size - 1)
  "Still in the running: {names[..last].join(", ")} and {names[last]}."
}

// If a harvest is ever made to carry more than its yields, the rest still has no say.
pub proof fn same_yields_get_the_same_verdict(one: Harvest, other: Harvest) {
  require one.replicates == other.replicates, one.is_blocked == other.is_blocked
  claim if one.noise() returns noise { other.noise() == noise }
  claim if one.winner() returns winner { other.winner() == winner }
  claim if of(one) returns said { of(other) == said }
}

// What someone would say who gave no thought to noise.
pub fn at_face_value(harvest: Harvest) -> Report {
  claim every wheat: Wheat {
    (result.headline == "{wheat.title} is on top") == harvest.is_on_top(wheat)
  }

  claim (result.headline == "A tie") == every wheat: Wheat { not harvest.is_on_top(wheat) }
  claim result.stars.is_empty() and result.running is none

  claim every leader: Wheat {
    if harvest.replicates.size <= 40
        and harvest.is_on_top(leader)
        and lead_of(harvest, leader, result.places) returns lead {
      lead > 0
    }
  }

  leader = harvest.leader() else return Report { headline: "A tie", reason: tie }
  places = places_for(harvest, none)
  Report {
    headline: "{leader.title} is on top",
    reason: "It leads by {written(lead_of(harvest, leader, places), places)} bushels.",
    places,
  }
}

const tie = "The top wheats yielded the same."
const too_few = "It takes four blocks to name a winner."

// A wheat's average as it's printed, in whole numbers of the last decimal place.
pub fn average_of(harvest: Harvest, wheat: Wheat, places: Places) -> Int {
  average(harvest.total(wheat), harvest.repeats(), places)
}

// What a grower gets by subtracting the average of this total from the top one, as they're printed.
fn gap_to_top(harvest: Harvest, total: Int, places: Places) -> Int {
  plots = harvest.repeats()
  average(harvest.top_total(), plots, places) - average(total, plots, places)
}

fn lead_of(harvest: Harvest, leader: Wheat, places: Places) -> Int {
  proved require harvest.is_on_top(leader)

  // A grower who subtracts the top two averages gets the lead.
  spec runner_up = average_of(harvest, leader, places) - result
  claim any other: Wheat {
    other != leader and average_of(harvest, other, places) == runner_up
  }

  claim every other: Wheat {
    if other != leader and average_of(harvest, other, places) returns printed {
      printed <= runner_up
    }
  } by {
    figures.averages_keep_their_order(
      harvest.total(other),
      harvest.second_total(),
      harvest.repeats(),
      places,
    )
  }

  gap_to_top(harvest, harvest.second_total(), places)
}

// Rounding could part the noise from a gap that equals it, so then it's printed as that gap.
fn margin_of(harvest: Harvest, noise: Size, places: Places) -> Int {
  cutoff = harvest.top_total() - noise
  if Wheat.all.any(wheat => harvest.total(wheat) == cutoff) {
    gap_to_top(harvest, cutoff, places)
  } else {
    average(noise, harvest.repeats(), places)
  }
}

// Whether these places show any lead above zero, and every gap on its true side of any noise.
fn are_enough(harvest: Harvest, noise: Size?, places: Places) -> Bool {
  if harvest.leader() is some(leader) and lead_of(harvest, leader, places) <= 0 { return false }
  width = noise else return true
  margin = margin_of(harvest, width, places)
  Wheat.all.all(wheat => {
    behind = harvest.top_total() - harvest.total(wheat)
    gap = gap_to_top(harvest, harvest.total(wheat), places)
    if behind == width { places >= 2 } else if behind > width { gap > margin } else { gap < margin }
  })
}

// A close call gets more decimal places, so that the figures bear the words out.
fn places_for(harvest: Harvest, noise: Size?) -> Places {
  // Three are enough for up to five full fields.
  claim if 1 <= harvest.replicates.size <= 40 and are_enough(harvest, noise, result) returns shows {
    shows
  }

  for places in 1..=2 {
    if are_enough(harvest, noise, places) { return places }
  }

  3
}
