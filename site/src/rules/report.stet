// Puts a verdict into words. Like the verdict itself, this sees only the harvest.
import ./figures
import ./verdict { Harvest }
import ./wheat { Wheat }

pub data Report { headline: Text, reason: Text }

pub fn of(harvest: Harvest) -> Report {
  claim every wheat: Wheat {
    (result.headline == "{wheat.title} wins") == harvest.is_clear_winner(wheat)
  }

  claim (result.headline == "No clear winner")
    == every wheat: Wheat { not harvest.is_clear_winner(wheat) }

  // The reader is never told that a wheat won if another matched it, or on fewer than four plots.
  claim every wheat: Wheat {
    if result.headline == "{wheat.title} wins" {
      harvest.replicates.size >= 4 and harvest.is_on_top(wheat)
    }
  }

  headline = if harvest.winner() is some(wheat) { "{wheat.title} wins" } else { "No clear winner" }
  Report { headline, reason: reason_for(harvest) }
}

// If a harvest is ever made to carry more than its yields, the rest still has no say.
pub proof fn same_yields_get_the_same_verdict(one: Harvest, other: Harvest) {
  require one.replicates == other.replicates, one.is_blocked == other.is_blocked
  claim if one.noise() returns noise { other.noise() == noise }
  claim if one.winner() returns winner { other.winner() == winner }
  claim if of(one) returns said { of(other) == said }
}

// What someone would say who gave no thought to noise.
pub fn at_face_value(harvest: Harvest) -> Report {
  claim every wheat: Wheat {
    (result.headline == "{wheat.title} is on top") == harvest.is_on_top(wheat)
  }

  claim (result.headline == "A tie") == every wheat: Wheat { not harvest.is_on_top(wheat) }

  leader = harvest.leader() else return Report { headline: "A tie", reason: tie }
  lead = lead_of(harvest, leader)
  Report {
    headline: "{leader.title} is on top",
    reason: "It leads by {per_plot(harvest, lead, places_to_tell(harvest, lead, [0]))} bushels.",
  }
}

const tie = "The top wheats yielded the same."

fn reason_for(harvest: Harvest) -> Text {
  noise = harvest.noise() else return "It takes four blocks to name a winner."
  leader = harvest.leader() else return tie
  lead = lead_of(harvest, leader)
  places = places_to_tell(harvest, lead, [0, noise])
  relation = if harvest.winner() is none { "within" } else { "beyond" }
  (gap, margin) = (per_plot(harvest, lead, places), per_plot(harvest, noise, places))
  "{leader.title} leads by {gap} bushels, {relation} the noise of {margin}."
}

fn lead_of(harvest: Harvest, leader: Wheat) -> Int {
  harvest.total(leader) - harvest.second_total()
}

// A close call gets another decimal place, so that the figures bear the words out.
fn places_to_tell(harvest: Harvest, lead: Int, apart_from: [Int]) -> Int {
  written = per_plot(harvest, lead, 1)
  if apart_from.any(other => per_plot(harvest, other, 1) == written) { 2 } else { 1 }
}

fn per_plot(harvest: Harvest, total: Int, places: Int) -> Text {
  figures.average(total, harvest.repeats(), places)
}
