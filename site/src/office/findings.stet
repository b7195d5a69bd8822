// The yields of the trial that's on the stage, and what can be concluded from them.
pub module

import ./figures { written }
import ./report { Report }
import ./verdict { Harvest }
import ./wheat { Wheat }
import ./badge { WheatName }

// The ends of the chart, in bushels per acre.
data Axis { low: Int, high: Int }

// The axis stays put from one trial to the next, unless a plot or the noise would fall off it.
fn Axis.new(harvest: Harvest) -> Axis {
  var axis = Axis { low: 40, high: 80 }
  for amount in harvest.replicates.flat_map(yields => yields) {
    axis.low = min(axis.low, amount.floor_div(100) * 10)
    axis.high = max(axis.high, amount.ceil_div(100) * 10)
  }

  if harvest.noise() is some(noise) {
    axis.high =
      max(axis.high, (harvest.second_total() + noise).ceil_div(harvest.repeats() * 100) * 10)
  }

  axis
}

fn Axis.percent(self, bushels: F64) -> F64 {
  ((bushels - F64(@low)) / F64(@high - @low) * 100.0).round_to(2)
}

fn report_on(harvest: Harvest, has_verdict: Bool) -> Report {
  if has_verdict { report.of(harvest, :bushels) } else { report.at_face_value(harvest, :bushels) }
}

pub view Verdict(harvest: Harvest, has_verdict: Bool) {
  live said = report_on(harvest, has_verdict)

  <p class="verdict" role="status">
    <b>{@said.headline}</b>
    " "
    <span class="reasons">
      <span>{@said.reason}</span>
      if @said.running is some(running) { " " <span>{running}</span> }
    </span>
  </p>
}

pub view YieldChart(harvest: Harvest, has_verdict: Bool) {
  live axis = Axis(harvest)
  live said = report_on(harvest, has_verdict)

  <div class="chart">
    <div class="scale" aria-hidden="true">
      for tick in @axis.low / 10..=@axis.high / 10 {
        <span class="tick" style.left="{@axis.percent(F64(tick * 10))}%">"{tick * 10}"</span>
      }
      if has_verdict and harvest.noise() is some(noise) {
        from = @axis.percent(harvest.in_bushels(harvest.second_total()))
        to = @axis.percent(harvest.in_bushels(harvest.second_total() + noise))
        <span class="noise" style.left="{from}%" style.width="{to - from}%">"noise"</span>
      }
    </div>
    <div class="heading">"Average"</div>
    for wheat in Wheat.all key wheat {
      <Lane harvest={harvest} wheat={wheat} axis={@axis} said={@said}/>
    }
  </div>
  <p class="star-key">
    if @said.margin is some(margin) { "{star_key} of {written(margin, @said.places)}." }
  </p>
}

view Lane(harvest: Harvest, wheat: Wheat, axis: Axis, said: Report) {
  <div class="lane wheat-{wheat.name}">
    <WheatName wheat={wheat}/>
    if harvest.repeats() > 0 {
      total = harvest.total(wheat)
      <div class="track">
        for at, yields in harvest.replicates key at {
          <i class="grain" style.left="{axis.percent(F64(yields[Int(wheat)]) / 10.0)}%"></i>
        }
        <i class="mean" style.left="{axis.percent(harvest.in_bushels(total))}%"></i>
      </div>
      <Average harvest={harvest} wheat={wheat} said={said}/>
    }
  </div>
}

const star_key = "* Still in the running: no wheat leads it by more than the noise"

view Average(harvest: Harvest, wheat: Wheat, said: Report) {
  <b class="average">
    {written(report.average_of(harvest, wheat, said.unit, said.places), said.places)}
    if said.stars.has(wheat) {
      <span class="star" role="img" aria-label="still in the running">"*"</span>
    }
  </b>
}

// These three are for a report's table, where each column's harvest is written up by itself.
pub view AverageCell(harvest: Harvest, wheat: Wheat) {
  if harvest.repeats() > 0 {
    <Average harvest={harvest} wheat={wheat} said={report.of(harvest, :bushels)}/>
  } else {
    <Dash/>
  }
}

pub view NoiseCell(harvest: Harvest) {
  live said = report.of(harvest, :bushels)

  if @said.margin is some(margin) {
    <span class="margin">{written(margin, @said.places)}</span>
  } else {
    <Dash/>
  }
}

pub view TableKey(pooled: Harvest) {
  <p class="star-key">
    if pooled.noise() is not none { "{star_key} in its column." }
  </p>
}

view Dash() { <span class="margin" role="img" aria-label="none">"–"</span> }

test "the axis has room for every plot, and for the whole band of noise" (
  yields: [u8; 32],
  is_blocked: Bool,
) {
  replicates =
    List.filled_by(each(4..=8), row => yields[row * 4..row * 4 + 4].map(amount => Int(amount) * 4))
  harvest = Harvest { replicates, is_blocked }
  noise = harvest.noise() else panic("there are four plots each")
  plots = replicates.flat_map(row => row.map(amount => F64(amount) / 10.0))
  axis = Axis(harvest)
  for bushels in plots + [harvest.in_bushels(harvest.second_total() + noise)] {
    expect 0.0 <= axis.percent(bushels) <= 100.0
  }
}
