// The controls of the last chapter, in which the reader makes up her own land.
import office/figures { setting }
import ../reader
import ../rules/crop
import ../rules/soil { Ground }

pub view Workshop() {
  ground = reader.own_ground

  <p>
    "Try to fool each layout. A pattern can do well until the ground happens to match it. A field "
    "full of shuffled blocks may fail to find the winner, but it very seldom names the wrong one."
  </p>
  <div class="dials">
    <Dial
      label="Patches"
      amount={ground.patches}
      on.set={reader.set_ground(Ground { ..ground, patches: value })}
    />
    <Dial
      label="Old orchard"
      amount={ground.orchard}
      on.set={reader.set_ground(Ground { ..ground, orchard: value })}
    />
    <Dial
      label="Wet streak"
      amount={ground.streak}
      on.set={reader.set_ground(Ground { ..ground, streak: value })}
    />
    <Dial
      label="{crop.best().title}'s edge"
      amount={reader.own_edge}
      least={1}
      most={10}
      on.set={reader.set_edge(value)}
    />
  </div>
}

view Dial(label: Str, amount: Int, on.set: Int, least: Int = 0, most: Int = 15) {
  live reading = "{setting(amount, reader.unit)} {reader.unit.short}"

  <label>
    <span>{label}<span class="muted">" {@reading}"</span></span>
    <input
      type="range"
      aria-label={label}
      aria-valuetext={@reading}
      min={least}
      max={most}
      value={amount}
      on.input={on.set(value)}
    />
  </label>
}
