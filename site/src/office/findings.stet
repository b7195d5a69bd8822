// The yields of the trial that's on the stage, and what can be concluded from them.
pub module

import ./figures { usual_places, written }
import ./unit { Unit, rate_parts }
import ./verdict { Harvest }
import ./wheat { Wheat }
import ./wording { Wording }
import ./badge { WheatName }

// The ends of the chart, in bushels per acre. They're the same in either unit, so no dot moves.
data Axis { low: Int, high: Int }

// The axis stays put from one trial to the next, unless a plot or the noise would fall off it.
fn Axis.new(harvest: Harvest) -> Axis {
  var axis = Axis { low: 40, high: 80 }
  for amount in harvest.replicates.flat_map(yields => yields) {
    axis.low = min(axis.low, amount.floor_div(100) * 10)
    axis.high = max(axis.high, amount.ceil_div(100) * 10)
  }

  if harvest.noise() is some(noise) {
    axis.high =
      max(axis.high, (harvest.second_total() + noise).ceil_div(harvest.repeats() * 100) * 10)
  }

  axis
}

fn Axis.percent(self, bushels: F64) -> F64 {
  ((bushels - F64(@low)) / F64(@high - @low) * 100.0).round_to(2)
}

// A mark on the scale, and where it stands in bushels per acre.
data Tick { key label: Text, bushels: F64 }

// There's one at every ten bushels, or at each half tonne.
fn Axis.ticks(self, unit: Unit) -> List<Tick> {
  step = if unit == :bushels { 10 * rate_parts } else { rate_parts / 2 }
  (first, last) = ((@low * unit.rate).ceil_div(step), (@high * unit.rate).floor_div(step))
  List.filled_by(last - first + 1, at => {
    parts = F64((first + at) * step)
    Tick {
      label: (parts / F64(rate_parts)).to_fixed(usual_places(unit) - 1),
      bushels: parts / F64(unit.rate),
    }
  })
}

fn wording_for(harvest: Harvest, has_verdict: Bool, unit: Unit) -> Wording {
  if has_verdict { wording.of(harvest, unit) } else { wording.at_face_value(harvest, unit) }
}

pub view Verdict(harvest: Harvest, has_verdict: Bool, unit: Unit) {
  live said = wording_for(harvest, has_verdict, unit)

  <p class="verdict" role="status">
    <b>{@said.headline}</b>
    " "
    <span class="reasons">
      <span>{@said.reason}</span>
      if @said.running is some(running) { " " <span>{running}</span> }
    </span>
  </p>
}

pub view YieldChart(harvest: Harvest, has_verdict: Bool, unit: Unit) {
  live axis = Axis(harvest)
  live said = wording_for(harvest, has_verdict, unit)

  <div class="chart">
    <div class="scale" aria-hidden="true">
      for tick in @axis.ticks(unit) {
        <span class="tick" style.left="{@axis.percent(tick.bushels)}%">{tick.label}</span>
      }
      if has_verdict and harvest.noise() is some(noise) {
        from = @axis.percent(harvest.in_bushels(harvest.second_total()))
        to = @axis.percent(harvest.in_bushels(harvest.second_total() + noise))
        <span class="noise" style.left="{from}%" style.width="{to - from}%">"noise"</span>
      }
    </div>
    <div class="heading">"Average"</div>
    for wheat in Wheat.all key wheat {
      <Lane harvest={harvest} wheat={wheat} axis={@axis} said={@said}/>
    }
  </div>
  <p class="star-key">
    if @said.margin is some(margin) { "{star_key} of {written(margin, @said.places)}." }
  </p>
}

view Lane(harvest: Harvest, wheat: Wheat, axis: Axis, said: Wording) {
  <div class="lane wheat-{wheat.name}">
    <WheatName wheat={wheat}/>
    if harvest.repeats() > 0 {
      total = harvest.total(wheat)
      <div class="track">
        for at, yields in harvest.replicates key at {
          <i class="grain" style.left="{axis.percent(F64(yields[Int(wheat)]) / 10.0)}%"></i>
        }
        <i class="mean" style.left="{axis.percent(harvest.in_bushels(total))}%"></i>
      </div>
      <Average harvest={harvest} wheat={wheat} said={said}/>
    }
  </div>
}

const star_key = "* Still in the running: no wheat leads it by more than the noise"

view Average(harvest: Harvest, wheat: Wheat, said: Wording) {
  <b class="average">
    {written(wording.average_of(harvest, wheat, said.unit, said.places), said.places)}
    if said.stars.has(wheat) {
      <span class="star" role="img" aria-label="still in the running">"*"</span>
    }
  </b>
}

// These three are for a report's table, where each column's harvest is written up by itself.
pub view AverageCell(harvest: Harvest, wheat: Wheat, unit: Unit) {
  if harvest.repeats() > 0 {
    <Average harvest={harvest} wheat={wheat} said={wording.of(harvest, unit)}/>
  } else {
    <Dash/>
  }
}

pub view NoiseCell(harvest: Harvest, unit: Unit) {
  live said = wording.of(harvest, unit)

  if @said.margin is some(margin) {
    <span class="margin">{written(margin, @said.places)}</span>
  } else {
    <Dash/>
  }
}

pub view TableKey(pooled: Harvest) {
  <p class="star-key">
    if pooled.noise() is not none { "{star_key} in its column." }
  </p>
}

view Dash() { <span class="margin" role="img" aria-label="none">"–"</span> }

test "the scale has every mark that falls between its ends" {
  (low, high, unit, labels) = each(
    (40, 80, Unit.bushels, "40 50 60 70 80"),
    (40, 80, Unit.tonnes, "3.0 3.5 4.0 4.5 5.0"),
    (30, 90, Unit.tonnes, "2.5 3.0 3.5 4.0 4.5 5.0 5.5 6.0"),
  )

  expect Axis { low, high }.ticks(unit).map(tick => tick.label).join(" ") == labels
}

test "the axis has room for every plot, and for the whole band of noise" (
  yields: [u8; 32],
  is_blocked: Bool,
) {
  replicates =
    List.filled_by(each(4..=8), row => yields[row * 4..row * 4 + 4].map(amount => Int(amount) * 4))
  harvest = Harvest { replicates, is_blocked }
  noise = harvest.noise() else panic("there are four plots each")
  plots = replicates.flat_map(row => row.map(amount => F64(amount) / 10.0))
  axis = Axis(harvest)
  for bushels in plots + [harvest.in_bushels(harvest.second_total() + noise)] {
    expect 0.0 <= axis.percent(bushels) <= 100.0
  }
}
