import ./views/first_trial { FirstTrial }
import ./views/stage { Stage }

view Page() {
  <main>
    <div class="scrolly">
      <Stage/>
      <div class="story">
        <section id="plant" class="chapter"><FirstTrial/></section>
      </div>
    </div>
  </main>
}
