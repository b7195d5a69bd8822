// The settings that the story is told with.
import ./soil { Ground }

// This seed was chosen for its first field, which makes each chapter's point. The other 499 fields
// played no part in the choice.
pub const seed = 14595

pub const usual_edge = 4
pub const patchy = Ground { patches: 11 }
