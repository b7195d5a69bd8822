// Puts a verdict into words. Like the verdict itself, this sees only the harvest.
pub module

import ./figures { Places, average, written }
import ./verdict { Harvest }
import ./wheat { Wheat }

// The averages that are shown with a report take its decimal places.
pub data Report { headline: Text, reason: Text, places: Places = 1 }

pub fn of(harvest: Harvest) -> Report {
  claim every wheat: Wheat {
    (result.headline == "{wheat.title} wins") == harvest.is_clear_winner(wheat)
  }

  claim (result.headline == "No clear winner")
    == every wheat: Wheat { not harvest.is_clear_winner(wheat) }

  // The reader is never told that a wheat won if another matched it, or on fewer than four plots.
  claim every wheat: Wheat {
    if result.headline == "{wheat.title} wins" {
      harvest.replicates.size >= 4 and harvest.is_on_top(wheat)
    }
  }

  headline = if harvest.winner() is some(wheat) { "{wheat.title} wins" } else { "No clear winner" }
  noise = harvest.noise() else return Report { headline, reason: too_few }
  leader = harvest.leader() else return Report { headline, reason: tie }
  relation = if harvest.winner() is none { "within" } else { "beyond" }
  lead = lead_of(harvest, leader, noise)
  (gap, margin) = (written(lead.gap, lead.places), written(lead.margin, lead.places))
  Report {
    headline,
    reason: "{leader.title} leads by {gap} bushels, {relation} the noise of {margin}.",
    places: lead.places,
  }
}

// If a harvest is ever made to carry more than its yields, the rest still has no say.
pub proof fn same_yields_get_the_same_verdict(one: Harvest, other: Harvest) {
  require one.replicates == other.replicates, one.is_blocked == other.is_blocked
  claim if one.noise() returns noise { other.noise() == noise }
  claim if one.winner() returns winner { other.winner() == winner }
  claim if of(one) returns said { of(other) == said }
}

// What someone would say who gave no thought to noise.
pub fn at_face_value(harvest: Harvest) -> Report {
  claim every wheat: Wheat {
    (result.headline == "{wheat.title} is on top") == harvest.is_on_top(wheat)
  }

  claim (result.headline == "A tie") == every wheat: Wheat { not harvest.is_on_top(wheat) }

  leader = harvest.leader() else return Report { headline: "A tie", reason: tie }

  // With no noise to state, the lead only has to show above zero.
  lead = lead_of(harvest, leader, 0)
  Report {
    headline: "{leader.title} is on top",
    reason: "It leads by {written(lead.gap, lead.places)} bushels.",
    places: lead.places,
  }
}

const tie = "The top wheats yielded the same."
const too_few = "It takes four blocks to name a winner."

// A wheat's average as it's printed, in whole numbers of the last decimal place.
pub fn average_of(harvest: Harvest, wheat: Wheat, places: Places) -> Int {
  average(harvest.total(wheat), harvest.repeats(), places)
}

// A lead and the noise as they're printed, in the same units.
data Lead { gap: Int, margin: Int, places: Places }

fn lead_of(harvest: Harvest, leader: Wheat, noise: Size) -> Lead {
  proved require harvest.is_on_top(leader)

  // A grower who subtracts the top two averages gets the lead.
  spec runner_up = average_of(harvest, leader, result.places) - result.gap
  claim any other: Wheat {
    other != leader and average_of(harvest, other, result.places) == runner_up
  }

  claim every other: Wheat {
    if other != leader and average_of(harvest, other, result.places) returns printed {
      printed <= runner_up
    }
  } by {
    figures.averages_keep_their_order(
      harvest.total(other),
      harvest.second_total(),
      harvest.repeats(),
      result.places,
    )
  }

  // In any trial that fits on the field, the figures never contradict the words.
  claim if 1 <= harvest.replicates.size <= 8 {
    result.gap > 0
      and (result.gap > result.margin) == every other: Wheat {
        other == leader or harvest.total(leader) - harvest.total(other) > noise
      }
  }

  Lead(harvest.total(leader), harvest.second_total(), harvest.repeats(), noise)
}

// A close call gets more decimal places, so that the figures bear the words out.
fn Lead.new(top: Int, second: Int, plots: Int, noise: Size) -> Lead {
  claim result.gap == average(top, plots, result.places) - average(second, plots, result.places)
  claim result.margin
    == (if top - second == noise { result.gap } else { average(noise, plots, result.places) })
  claim if top > second and 1 <= plots <= 8 {
    result.gap > 0
      and (result.gap > result.margin) == (top - second > noise)
      and (result.gap < result.margin) == (top - second < noise)
  } by {
    cases plots
  }

  if top - second == noise {
    level = Lead.rounded(top, second, plots, noise, 2)
    return Lead { ..level, margin: level.gap }
  }

  is_beyond = top - second > noise
  for places in 1..=2 {
    lead = Lead.rounded(top, second, plots, noise, places)
    is_true_side = if is_beyond { lead.gap > lead.margin } else { lead.gap < lead.margin }
    if lead.gap > 0 and is_true_side { return lead }
  }

  Lead.rounded(top, second, plots, noise, 3)
}

fn Lead.rounded(top: Int, second: Int, plots: Int, noise: Size, places: Places) -> Lead {
  gap = average(top, plots, places) - average(second, plots, places)
  Lead { gap, margin: average(noise, plots, places), places }
}
