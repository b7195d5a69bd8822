// Keeps the stage in step with the story. It turns the chapters as she scrolls, holds the words
// still as a phone's bars come and go, and finds her place again when the window changes shape.
import browser
import page
import ../reader
import ../rules/story { Chapter }
import ./sight { Sight, look }

// A scroll of this many pixels may be an accident.
const nudge = 30.0

// A phone's bars are no taller than this.
const tallest_bars = 120.0

// Decides when a chapter turns. The reading line isn't always in the staged chapter, since using
// another chapter's control brings that one on stage. So what counts is how the line moves.
type Drift {
  // How far she has scrolled the line away from the staged chapter, less any way back.
  strayed: F64 = 0.0,
  was_resized: Bool = false,
}

fn Drift.follow(edit self, before: Sight, after: Sight, staged: Chapter) {
  @strayed = max(0.0, @strayed + after.distance_to(staged) - before.distance_to(staged))
}

// The chapter turns once she has strayed by more than a nudge, or as the line crosses into another.
// A change of size can leave the line on a chapter's edge, so after one only straying counts.
fn Drift.calls_for_turn(self, before: Sight, after: Sight) -> Bool {
  has_crossed = after.chapter_in_view() != before.chapter_in_view()
  @strayed > nudge or (has_crossed and not @was_resized)
}

// Where she was after the last event. `settled_height` is the window's, before any bars moved.
type Place { seen: Sight, settled_height: F64, drift: Drift = Drift {} }

fn Place.new(seen: Sight) -> Place { Place { seen, settled_height: seen.window.height } }

type Resize = unchanged | bars | reshaped

fn Place.resize_in(self, now: Sight) -> Resize {
  part = @seen.part_read(reader.chapter)
  is_as_wide =
    now.window.width == @seen.window.width and now.box_of(part).width == @seen.box_of(part).width
  if not is_as_wide { return :reshaped }
  if now.window.height == @seen.window.height { return :unchanged }
  if (now.window.height - @settled_height).abs() <= tallest_bars { :bars } else { :reshaped }
}

fn Place.turn_chapters(edit self, now: Sight, is_tabbing: Bool) {
  if is_tabbing and page.exists("#{reader.chapter.name} :focus") {
    // Showing a control at the chapter's edge can take the line out of it, but she hasn't left.
    @drift.strayed = 0.0
  } else if now.window.y != @seen.window.y {
    @drift.follow(@seen, now, reader.chapter)
    if @drift.calls_for_turn(@seen, now) { reader.turn_to(now.chapter_in_view()) }
  }
}

// The words stay where they are, but for what she has just scrolled. place.css keeps the browser
// from adding a scroll of its own, except at the end of the page, which scrolls by shrinking.
fn Place.hold_words_still(edit self, now: Sight) {
  part = @seen.part_read(reader.chapter)
  meant = @seen.scrolled_by(if now.is_at_end { 0.0 } else { now.window.y - @seen.window.y })
  window.scroll_to(top: meant.window.y + now.box_of(part).y - @seen.box_of(part).y)
  @drift.follow(@seen, meant, reader.chapter)
  @drift.was_resized = true
}

fn Place.find_again(edit self, now: Sight) {
  window.scroll_to(top: now.same_place(@seen, @seen.part_read(reader.chapter)))
  (@settled_height, @drift) = (now.window.height, Drift { was_resized: true })
}

pub view PlaceKeeper() {
  // Tab scrolls the page to the focus before the key comes up.
  var is_tabbing = false

  task hear_tab { window.on_keydown(event => @is_tabbing = event.key == "Tab") }

  task follow_reader {
    restart on reader.chapter, reader.own

    await next_draw()
    var place = Place(look())
    loop {
      await Window.wait_for(["scroll", "resize", "keyup"])
      now = look()
      match place.resize_in(now) {
        :unchanged => place.turn_chapters(now, @is_tabbing)
        :bars => place.hold_words_still(now)
        :reshaped => place.find_again(now)
      }

      // It looks again, since its own scrolling mustn't be taken for hers.
      (place.seen, @is_tabbing) = (look(), false)
    }
  }

  <div class="window"></div>
}
