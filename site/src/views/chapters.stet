// The story that follows the reader's own trial.
import ../reader
import ../rules/crop
import ../rules/planting { Cut }
import ../rules/story { Chapter }
import ../rules/study { field_count }
import ./scoreboard { Scoreboard }

pub view Chapters() {
  <Again/>
  <Repeat/>
  <Noise/>
}

view Section(chapter: Chapter, children: view()) {
  <section id={chapter.name} class="chapter">
    <h2>{chapter.title}</h2>
    children()
    <Scoreboard chapter={chapter}/>
  </section>
}

view Again() {
  <Section chapter={:again}>
    <p>
      "We admit it: we gave you an awkward field. So here is your layout again on {field_count} "
      "fields, each with its own hidden patches."
    </p>
    <p>
      "Every dot is one trial. In the red ones {crop.best.title} didn't come out on top, though it "
      "was the best wheat every time. Pick any dot to see its field."
    </p>
  </Section>
}

view Repeat() {
  <Section chapter={:repeat}>
    <p>
      "Cut the same land into smaller plots, and repeat your pattern across it. Now each wheat "
      "gets some good ground and some bad, and the patches begin to cancel out. This is "
      <dfn>"replication"</dfn>"."
    </p>
    <div class="segmented" role="group" aria-label="Plots of each wheat">
      for cut in Cut.all[1..] key cut {
        <button aria-pressed={reader.cut == cut} on.click={reader.recut(cut)}>
          "{cut.repeats} plots each"
        </button>
      }
    </div>
  </Section>
}

view Noise() {
  <Section chapter={:noise}>
    <p>
      "Something always comes out on top, and we never get to see the soil. But repeats give us a "
      "yardstick. Plots of the " <em>"same"</em> " wheat disagree, and that shows how big a lead "
      "chance alone could make. We call it the " <dfn>"noise"</dfn>"."
    </p>
    <p>
      "In the chart of yields, each dot is a plot and each bar an average. The band of noise starts "
      "at the runner-up. Unless the leader gets past it, we report " <b>"no clear winner"</b>"."
    </p>
  </Section>
}
