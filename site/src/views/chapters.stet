// The story that follows the reader's own trial.
import icons { Icon }
import ../reader
import ../rules/crop
import ../rules/planting { Cut }
import ../rules/story { Chapter }
import ../rules/study { field_count }
import ./pool { Pool }
import ./redraw { Redraw }
import ./scoreboard { Scoreboard }
import ./workshop { Workshop }

pub view Chapters() {
  <Again/>
  <Repeat/>
  <Noise/>
  <Orchard/>
  <Shuffle/>
  <Block/>
  <Streak/>
  <Section chapter={:redraw}><Redraw/></Section>
  <Section chapter={:pool}><Pool/></Section>
  <Section chapter={:workshop}><Workshop/></Section>
}

view Section(chapter: Chapter, children: view()) {
  <section id={chapter.name} class="chapter">
    <h2 tabindex="-1">{chapter.title}</h2>
    children()
    <Scoreboard chapter={chapter}/>
  </section>
}

view Again() {
  <Section chapter={:again}>
    <p>
      "We admit it: we gave you an awkward field. So here is your layout again on {field_count} "
      "fields, each with its own hidden patches."
    </p>
    <p>
      "Every dot is one trial. In the red ones {crop.best().title} didn't come out on top, though it "
      "was the best wheat every time. Pick any dot to see its field."
    </p>
  </Section>
}

view Repeat() {
  <Section chapter={:repeat}>
    <p>
      "Cut the same land into smaller plots, and repeat your pattern across it. Now each wheat "
      "gets some good ground and some bad, and the patches begin to cancel out. This is "
      <dfn>"replication"</dfn>"."
    </p>
    <div class="segmented" role="group" aria-label="Plots of each wheat">
      for cut in Cut.all[1..] key cut {
        <button aria-pressed={reader.cut == cut} on.click={reader.recut(cut)}>
          "{cut.repeats} plots each"
        </button>
      }
    </div>
  </Section>
}

view Noise() {
  <Section chapter={:noise}>
    <p>
      "Something always comes out on top, and we never get to see the soil. But repeats give us a "
      "yardstick. Plots of the " <em>"same"</em> " wheat disagree, and that shows how big a lead "
      "chance alone could make. We call it the " <dfn>"noise"</dfn>"."
    </p>
    <p>
      "In the chart of yields, each dot is a plot and each bar an average. The band of noise starts "
      "at the runner-up. Unless the leader gets past it, we report " <b>"no clear winner"</b>"."
    </p>
  </Section>
}

view Orchard() {
  <Section chapter={:orchard}>
    <p>
      "Now take your pattern to another farm. These fields were once an orchard. The trees are long "
      "gone, but each left a rich spot where it was manured, and they were planted as neatly as "
      "your plots."
    </p>
    <p>
      "So one wheat lands on every spot. Its plots all agree, the noise looks small, and the trial "
      "is sure of itself. More repeats would only repeat the mistake."
    </p>
  </Section>
}

view Shuffle() {
  <Section chapter={:shuffle}>
    <p>
      "We can't guess every pattern that a field might hide, so we have none of our own. With "
      <dfn>"random placement"</dfn>
      ", every wheat has the same chance of every plot. The rich spots "
      "now show up as noise, and wrong winners all but vanish."
    </p>
    <button on.click={reader.reshuffle(:shuffle, :shuffled)}>
      <Icon name={icons.shuffle}/>"Shuffle again"
    </button>
  </Section>
}

view Block() {
  <Section chapter={:block}>
    <p>
      "Shuffling is fair, but it often can't tell. So, back on the patchy farm, we fence neighboring "
      "plots into " <dfn>"blocks"</dfn> ". Each has every wheat once, in a random order. A rich "
      "block lifts all four alike, so we can subtract it from the noise."
    </p>
    <button on.click={reader.reshuffle(:block, :squares)}>
      <Icon name={icons.shuffle}/>"Shuffle within blocks"
    </button>
  </Section>
}

view Streak() {
  <Section chapter={:streak}>
    <p>
      "On a third farm, a buried stream winds under every field and drowns the roots above it. Most "
      "of our squares are now part wet and part dry."
    </p>
    <p>"A block only helps if its plots are alike. These do about as badly as no blocks at all."</p>
  </Section>
}
