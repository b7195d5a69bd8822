// How each of a chapter's layouts fared on the same fields, with a dot for every trial.
import office/figures { percent }
import ../reader
import ../rules/story { Chapter, Layout }
import ../rules/study { Outcome, field_count }
import ../rules/tally { Tally, by_top_wheat }

const dots_down = 10
const dots_across = field_count / dots_down
const pitch = 10

pub view Scoreboard(chapter: Chapter) {
  <div class="scoreboard" class.current={reader.chapter == chapter}>
    for layout in chapter.layouts() key layout { <Score chapter={chapter} layout={layout}/> }
  </div>
}

view Score(chapter: Chapter, layout: Layout) {
  live design = reader.design_of(layout)
  live is_sown = @design.sows_anything()
  live outcomes = reader.study_of(chapter.land).outcomes(@design, span: reader.span_in(chapter))
  live results = Tally(if chapter.has_verdict { @outcomes } else { @outcomes.map(by_top_wheat) })
  live is_shown = reader.chapter == chapter and reader.layout == layout

  fn show_next(outcome: Outcome) {
    number = @results.next(outcome, reader.first_field) else return
    reader.show(chapter, layout, number)
  }

  <div class="score layout-{layout.name}" class.shown={@is_shown}>
    <button
      class="plain title"
      aria-pressed={@is_shown}
      on.click={reader.show_layout(chapter, layout)}
    >
      <span class="name">{layout.title(reader.cut)}</span>
      if @is_sown {
        <span class="rate {chapter.spotlight().name}">
          <b>{percent(@results.count(chapter.spotlight()), field_count)}</b>
          if chapter.has_verdict { " clear and" }
          " {chapter.spotlight().name}"
        </span>
      }
    </button>
    if @is_sown {
      <Dots
        results={@results}
        marked={if reader.chapter == chapter { reader.first_field } else { none }}
        on.pick={reader.show(chapter, layout, value)}
      />
      <div class="counts">
        for outcome in Outcome.all key outcome {
          if chapter.has_verdict or by_top_wheat(outcome) == outcome {
            <button
              class="plain {outcome.name}"
              disabled={@results.count(outcome) == 0}
              on.click={show_next(outcome)}
            >
              <b>"{@results.count(outcome)}"</b>" {label_of(outcome, chapter.has_verdict)}"
            </button>
          }
        }
      </div>
    } else {
      <div class="unsown muted">"Nothing sown yet"</div>
    }
  </div>
}

table label_of(outcome: Outcome, has_verdict: Bool) -> Str {
  :right       | false => "best wheat on top"
  _            | false => "best wheat not on top"
  :right       | true  => "right winner"
  :leans_right | true  => "unclear, best on top"
  :leans_wrong | true  => "unclear, best not on top"
  :wrong       | true  => "wrong winner"
}

// Without a pointer, the same trials are reached by the counts under the dots.
view Dots(results: Tally, marked: Int?, on.pick: Int) {
  <svg
    class="dots"
    viewBox="0 0 {dots_across * pitch} {dots_down * pitch}"
    role="presentation"
    on.click={on.pick(results.order[place_under(event)])}
  >
    for outcome in Outcome.all key outcome {
      <path class="{outcome.name}" d={dots_of(results, outcome)}/>
    }
    if marked is some(number) and results.order.find(number) is some(place) {
      (x, y) = center_of(place)
      <circle cx={x} cy={y} r="6"/>
    }
  </svg>
}

fn center_of(place: Int) -> (Int, Int) {
  (place / dots_down * pitch + pitch / 2, place % dots_down * pitch + pitch / 2)
}

fn place_under(event: PointerEvent) -> Int {
  column = (event.x / event.width * F64(dots_across)).floor().to_int_clamped(0, dots_across - 1)
  row = (event.y / event.height * F64(dots_down)).floor().to_int_clamped(0, dots_down - 1)
  column * dots_down + row
}

// A dot is a line of no length with round ends, so one path draws hundreds.
fn dots_of(results: Tally, outcome: Outcome) -> Text {
  var path = ""
  for place, number in results.order {
    (x, y) = center_of(place)
    if results.outcomes[number] == outcome { path.add("M{x},{y}h0") }
  }

  path
}
