import widgets/tooltips
import ./reader
import ./views/chapters { Chapters }
import ./views/cover { Cover }
import ./views/ending { Ending }
import ./views/first_trial { FirstTrial }
import ./views/keys
import ./views/place { PlaceKeeper }
import ./views/stage { Stage }

view Page() {
  <main on.keydown={keys.hear(event)}>
    <Cover/>
    <div id="trials" class="scrolly">
      <Stage/>
      <div class="story">
        <section id="plant" class="chapter"><FirstTrial/></section>
        if reader.own.shows_soil() { <Chapters/> }
      </div>
    </div>
    if reader.own.shows_soil() { <Ending/> }
    <PlaceKeeper/>
    <tooltips.Tooltips/>
  </main>
}
