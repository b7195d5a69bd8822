// The reader's own trial: she arranges, harvests and names a winner, in that order.
import office/wheat { Wheat }
import ./planting { Pattern }

pub type Opening {
  pub readonly pattern: Pattern,
  pub readonly is_harvested: Bool,
  pub readonly pick: Wheat?,
}
  claim @is_harvested or @pick is none

pub fn Opening.new() -> Opening {
  claim not result.is_harvested and not result.shows_soil()

  Opening { pattern: Pattern(), is_harvested: false, pick: none }
}

pub fn Opening.arrange(edit self, pattern: Pattern) {
  claim @pattern == (if old @is_harvested { old @pattern } else { pattern })
  claim identical(self, Opening { ..old self, pattern: @pattern })

  if not @is_harvested { @pattern = pattern }
}

pub fn Opening.harvest(edit self) {
  claim identical(self, Opening { ..old self, is_harvested: true })

  // Seeing the yields doesn't give the soil away.
  claim @shows_soil() == old @shows_soil()

  @is_harvested = true
}

// She can't change her pick once she has seen the soil.
pub fn Opening.name_winner(edit self, wheat: Wheat) {
  claim if old @shows_soil() { identical(self, old self) }
  claim if old @is_harvested and old @pick is none { @pick == wheat }
  claim identical(self, Opening { ..old self, pick: @pick })

  if @is_harvested and @pick is none { @pick = wheat }
}

pub fn Opening.shows_soil(self) -> Bool {
  claim result == (@is_harvested and @pick is not none)

  @pick is not none
}
