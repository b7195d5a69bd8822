// The title, over a row of one wheat that stands taller where the soil under it is richer.
import icons { Icon }
import random

const stalk_count = 120

// Where the rich patches lie, as percentages of the cover's width.
const patches = [14, 80]

data Stalk { left: F64, height: F64, delay: F64 }

fn stalks() -> List<Stalk> {
  List.filled_by(stalk_count, at => {
    var rng = random.stream(0, at)
    left = (F64(at) + rng.float()) * 100.0 / F64(stalk_count)
    richness = patches.sum(middle => (-((left - F64(middle)) / 11.0).powi(2)).exp())
    Stalk { left, height: 42.0 + 48.0 * richness + 12.0 * rng.float(), delay: left / 25.0 - 4.0 }
  })
}

pub view Cover() {
  <header class="cover">
    <div class="words">
      <p class="office">"From the Variety Testing Office"</p>
      <h1>"The Field Picks a Winner"</h1>
      <p class="lede">
        "Growers ask us why we sow so many fiddly little plots, when four big ones would be so much "
        "easier. Try it the easy way first."
      </p>
      <button class="primary" on.click={Window.scroll_to("trials")}>
        "Plant your field"<Icon name={icons.arrow_down}/>
      </button>
    </div>
    <div class="stand" aria-hidden="true">
      for at, stalk in stalks() key at {
        <i
          style.left="{stalk.left}%"
          style.height="{stalk.height}%"
          style.animation-delay="{stalk.delay}s"
        ></i>
      }
    </div>
    <div class="earth">
      for middle in patches { <i style.left="{middle}%"></i> }
      <p>"All of this is the same wheat."</p>
    </div>
  </header>
}
