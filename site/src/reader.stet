// What the reader has done so far.
import ./rules/opening { Opening }
import ./rules/planting { Pattern }
import ./rules/story
import ./rules/study { Study }
import ./rules/wheat { Wheat }

pub var own = Opening()

live patchy = Study {
  fields: study.survey(story.patchy, story.seed),
  edge: story.usual_edge,
  draw: story.seed,
}

pub live own_trial = @patchy.trial(:tidy(@own.pattern, :quarters), 0)

pub fn arrange(pattern: Pattern) { @own.arrange(pattern) }

// This runs for as long as the combines take to cross the field.
pub action harvest() {
  skip if running

  @own.harvest()
  await sleep(2s)
}

pub fn name_winner(wheat: Wheat) { @own.name_winner(wheat) }
