import widgets/tooltips
import ./reader
import ./views/chapters { Chapters }
import ./views/first_trial { FirstTrial }
import ./views/stage { Stage }

view Page() {
  <main>
    <div class="scrolly">
      <Stage/>
      <div class="story">
        <section id="plant" class="chapter"><FirstTrial/></section>
        if reader.own.shows_soil() { <Chapters/> }
      </div>
    </div>
    <tooltips.Tooltips/>
  </main>
}
