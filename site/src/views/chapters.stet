// The story that follows the reader's own trial.
import ../reader
import ../rules/crop
import ../rules/planting { Cut }
import ../rules/story { Chapter }
import ../rules/study { field_count }
import ./scoreboard { Scoreboard }

pub view Chapters() {
  <Again/>
  <Repeat/>
}

view Section(chapter: Chapter, children: view()) {
  <section id={chapter.name} class="chapter">
    <h2>{chapter.title}</h2>
    children()
    <Scoreboard chapter={chapter}/>
  </section>
}

view Again() {
  <Section chapter={:again}>
    <p>
      "We admit it: we gave you an awkward field. So here is your layout again on {field_count} "
      "fields, each with its own hidden patches."
    </p>
    <p>
      "Every dot is one trial. In the red ones {crop.best.title} didn't come out on top, though it "
      "was the best wheat every time. Pick any dot to see its field."
    </p>
  </Section>
}

view Repeat() {
  <Section chapter={:repeat}>
    <p>
      "Cut the same land into smaller plots, and repeat your pattern across it. Now each wheat "
      "gets some good ground and some bad, and the patches begin to cancel out. This is "
      <dfn>"replication"</dfn>"."
    </p>
    <div class="segmented" role="group" aria-label="Plots of each wheat">
      for cut in Cut.all[1..] key cut {
        <button aria-pressed={reader.cut == cut} on.click={reader.recut(cut)}>
          "{cut.repeats} plots each"
        </button>
      }
    </div>
  </Section>
}
