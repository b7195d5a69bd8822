// The stage stays in view while the story scrolls, and shows one trial.
import icons { Icon }
import ../reader
import ../rules/study { field_count }
import ./plots { Plots }
import ./quarters { Quarters }
import ./soil_map { SoilKey, SoilMap }
import ./trail { Trail }

pub view Stage() {
  <aside class="stage" aria-label="The field">
    if reader.own.shows_soil() {
      <Trail/>
      <Caption/>
      <div class="field">
        <SoilMap terrain={reader.trial.field.terrain}/>
        <Plots trial={reader.trial}/>
      </div>
      <SoilKey terrain={reader.trial.field.terrain}/>
    } else {
      <Caption/>
      <div class="field"><Quarters/></div>
    }
  </aside>
}

view Caption() {
  is_own = reader.chapter == :plant

  <header>
    <p class="caption">
      <b>
        if is_own { "Your field" } else { "Field {reader.field_number + 1} of {field_count}" }
      </b>
      " · {reader.layout.title(reader.cut)}"
    </p>
    if not is_own {
      <button class="ghost icon small" aria-label="Previous field" on.click={reader.step_field(-1)}>
        <Icon name={icons.chevron_left}/>
      </button>
      <button class="ghost icon small" aria-label="Next field" on.click={reader.step_field(1)}>
        <Icon name={icons.chevron_right}/>
      </button>
    }
  </header>
}
