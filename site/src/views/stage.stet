// The stage stays in view while the story scrolls, and shows one trial.
import icons { Icon }
import office/findings { Verdict, YieldChart }
import office/verdict { Harvest }
import ../reader
import ../rules/story { Chapter }
import ../rules/study { Trial, field_count }
import ./drawing_pad { DrawingPad }
import ./plots { Fences, Plots }
import ./quarters { Quarters }
import ./soil_map { SoilKey, SoilMap }
import ./summary { Summary }
import ./trail { Trail }
import ./unit_switch { UnitSwitch }

pub view Stage() {
  <aside class="stage" aria-label="The field">
    if reader.own.shows_soil() {
      <div class="top"><Trail/><UnitSwitch/></div>
      <Caption/>
      <Uncovered trial={reader.mapped_trial} judged={reader.judged} chapter={reader.chapter}/>
    } else {
      <div class="top"><Caption/><UnitSwitch/></div>
      <div class="field"><Quarters/></div>
    }
  </aside>
}

// `trial` is on the map, and `judged` is its harvest, or that of the whole report that it's in.
view Uncovered(trial: Trial, judged: Harvest, chapter: Chapter) {
  // A small screen only shows the chart, or a report's table, when it's asked for.
  var is_chart_open = false
  live has_table = chapter.pools_fields

  <div class="field">
    <SoilMap terrain={trial.field.terrain}/>
    <Plots trial={trial} unit={reader.unit}/>
    if trial.planting.is_blocked { <Fences blocks={trial.planting.replicates}/> }
    if reader.layout == :drawn { <DrawingPad/> }
  </div>
  <SoilKey terrain={trial.field.terrain} unit={reader.unit}/>
  <div class="findings">
    <Verdict harvest={judged} has_verdict={chapter.has_verdict} unit={reader.unit}/>
    <button
      class="icon small"
      aria-label={if @has_table { "Table of yields" } else { "Chart of yields" }}
      aria-expanded={@is_chart_open}
      on.click={@is_chart_open = not @is_chart_open}
    >
      <Icon name={if @has_table { icons.sheet } else { icons.chart_scatter }}/>
    </button>
    <div class="drawer" class.open={@is_chart_open}>
      if @has_table {
        <Summary/>
      } else {
        <YieldChart harvest={judged} has_verdict={chapter.has_verdict} unit={reader.unit}/>
      }
    </div>
  </div>
}

view Caption() {
  is_own = reader.chapter == :plant
  is_report = reader.chapter.pools_fields
  (title, noun) = if is_report { ("Report", "report") } else { ("Field", "field") }

  <header>
    <p class="caption">
      <b>
        if is_own { "Your field" } else { "{title} {reader.first_field + 1} of {field_count}" }
      </b>
      " · {reader.layout.title(reader.cut)}"
      if is_report { " · Field {reader.mapped_field + 1}" }
    </p>
    if reader.chapter.has_verdict and study.outcome_of(reader.judged) == :wrong {
      <span class="badge danger">"Fooled"</span>
    }
    if not is_own {
      <button class="ghost icon small" aria-label="Previous {noun}" on.click={reader.step_by(-1)}>
        <Icon name={icons.chevron_left}/>
      </button>
      <button class="ghost icon small" aria-label="Next {noun}" on.click={reader.step_by(1)}>
        <Icon name={icons.chevron_right}/>
      </button>
    }
  </header>
}
