// The words and buttons of the reader's own trial.
import office/badge { WheatName }
import office/figures { weight }
import office/wheat { Wheat }
import ../reader
import ./reveal { Reveal }

pub view FirstTrial() {
  live is_weighed = reader.own.is_harvested and not reader.harvest.running

  // Each step's words replace the last's, so their start may be off the top or behind the stage.
  task show_the_start {
    run while @is_weighed
    restart on reader.own.pick

    Window.scroll_to("trials")
  }

  <div class="stack" tabindex="-1" aria-live="polite">
    if reader.own.pick is some(pick) {
      <Reveal pick={pick}/>
    } else if @is_weighed {
      <Naming/>
    } else {
      <Arranging/>
    }
  </div>
  <div class="keys muted">
    <kbd>"U"</kbd> " goes to the unit switch from anywhere, and back again."
  </div>
}

view Arranging() {
  <h2>"Run a trial of your own"</h2>
  <p>
    "Here are four new wheats and one field. One of them really does outyield the rest, and your "
    "neighbors will buy their seed on your word."
  </p>
  <p>"Drag the wheats wherever you like. Then bring in the crop."</p>
  <div>
    <button class="primary" disabled={reader.harvest.running} on.click={reader.harvest()}>
      "Harvest the field"
    </button>
  </div>
}

view Naming() {
  <h2>"Which wheat is best?"</h2>
  <p>
    "The grain is weighed, in {reader.unit.title.lower_ascii()}. All four had the same rain, the "
    "same sun and the same care. Name your winner, and the story goes on."
  </p>
  <div class="ballot">
    for wheat in Wheat.all key wheat {
      amount = weight(reader.own_trial.harvest.total(wheat), reader.unit)
      <button aria-label="Name {wheat.title}" on.click={reader.name_winner(wheat)}>
        <WheatName wheat={wheat}/>" {amount}"
      </button>
    }
  </div>
}
