// The choice between bushels and tonnes.
import office/unit { Unit }
import ../reader

pub view UnitSwitch() {
  <div class="keys muted" data-tip="U goes to the unit switch, and back"><kbd>"U"</kbd></div>
  <div class="segmented units" role="group" aria-label="Unit of yield">
    for choice in Unit.all key choice {
      <button
        aria-label={choice.title}
        aria-keyshortcuts="U"
        aria-pressed={reader.unit == choice}
        on.click={reader.set_unit(choice)}
      >
        {choice.symbol}
      </button>
    }
  </div>
}
