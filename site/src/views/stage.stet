// The stage stays in view while the story scrolls, and shows one trial.
import ./quarters { Quarters }

pub view Stage() {
  <aside class="stage" aria-label="The field">
    <header>
      <p class="caption"><b>"Your field"</b>" · Four big plots"</p>
    </header>
    <div class="field"><Quarters/></div>
  </aside>
}
