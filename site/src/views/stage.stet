// The stage stays in view while the story scrolls, and shows one trial.
import ../reader
import ./plots { Plots }
import ./quarters { Quarters }
import ./soil_map { SoilKey, SoilMap }

pub view Stage() {
  <aside class="stage" aria-label="The field">
    <header>
      <p class="caption"><b>"Your field"</b>" · Four big plots"</p>
    </header>
    if reader.own.shows_soil() {
      <div class="field">
        <SoilMap terrain={reader.own_trial.field.terrain}/>
        <Plots trial={reader.own_trial}/>
      </div>
      <SoilKey terrain={reader.own_trial.field.terrain}/>
    } else {
      <div class="field"><Quarters/></div>
    }
  </aside>
}
