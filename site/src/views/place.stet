// Keeps the stage in step with the story as she scrolls, and keeps her place as the window changes.
import browser
import page { Rect }
import ../reader
import ../rules/story { Chapter }

// A chapter begins when its top passes this far down the window, which is under a phone's stage.
const reading_line = 0.65

// A scroll of this many pixels may be an accident.
const nudge = 30.0

// A phone's bars are no taller than this.
const bars = 120.0

type Part = cover | chapter(Chapter) | ending

// The page at one moment. Its boxes are measured from the top of the page, and not of the window.
data Sight {
  window: Rect,
  is_at_end: Bool,
  stage: Rect,
  cover: Rect,
  chapters: List<Rect>,
  ending: Rect?,
}

fn on_page(selector: Str) -> Rect? {
  box = try page.rect(selector)
  Rect { ..box, y: box.y + window.scroll_y }
}

fn look() -> Sight {
  [frame, whole, stage, cover] = [".window", "main", ".stage", ".cover"].filter_map(
    part => on_page(part)
  ) else panic("these are always drawn")
  Sight {
    window: frame,
    is_at_end: frame.y + F64(Window.size().1) > whole.height - 1.0,
    stage,
    cover,
    chapters: Chapter.all.filter_map(chapter => on_page("#{chapter.name}")),
    ending: on_page(".ending"),
  }
}

fn Sight.box_of(self, part: Part) -> Rect {
  match part {
    :cover => @cover
    :chapter(chapter) => @chapters[Int(chapter)]
    :ending => @ending else panic("she can only be at an ending that's drawn")
  }
}

fn Sight.line(self) -> F64 { @window.y + @window.height * reading_line }

fn Sight.chapter_in_view(self) -> Chapter {
  Chapter.all[@chapters.find_last_where(box => box.y <= @line()) else 0]
}

// How far the page would have to scroll for the reading line to be in this chapter.
fn Sight.distance_to(self, chapter: Chapter, scrolled: F64 = 0.0) -> F64 {
  (box, line) = (@box_of(:chapter(chapter)), @line() + scrolled)
  (line - line.clamp(box.y, box.y + box.height)).abs()
}

// What she's reading. The first and last chapters stay on the stage as she goes beyond them.
fn Sight.part_read(self, staged: Chapter) -> Part {
  middle = @window.y + @window.height / 2.0
  match staged {
    :plant if middle < @cover.height => :cover
    :workshop if @is_at_end or middle > @box_of(:ending).y => :ending
    else => :chapter(staged)
  }
}

// How much of the top of the window is hidden from this part, by a phone's stage.
fn Sight.hidden_from(self, part: Part) -> F64 {
  if part is :chapter(_) and @stage.x < @box_of(part).x { @stage.height } else { 0.0 }
}

// Where to scroll so that she's as far through this part as she was, and it fills the window.
fn Sight.same_place(self, before: Sight, part: Part) -> F64 {
  (was, box, hidden) = (before.box_of(part), @box_of(part), @hidden_from(part))
  share = (before.window.y + before.hidden_from(part) - was.y) / was.height
  spare = max(0.0, box.height - (@window.height - hidden))
  box.y - hidden + (share * box.height).clamp(0.0, spare)
}

pub view PlaceKeeper() {
  // Tab scrolls the page to the focus before the key comes up.
  var is_tabbing = false

  task hear_tab { window.on_keydown(event => @is_tabbing = event.key == "Tab") }

  // Using another chapter's control brings that chapter on stage. It stays there until she scrolls
  // away from it, or the reading line crosses into a new chapter.
  task follow_reader {
    restart on reader.chapter, reader.own

    await next_draw()
    var seen = look(), strayed = 0.0, settled_height = seen.window.height

    // A change of size can leave the line on a chapter's edge, so after one only straying counts.
    var was_resized = false

    loop {
      await Window.wait_for(["scroll", "resize", "keyup"])
      (now, chapter) = (look(), reader.chapter)
      part = seen.part_read(chapter)
      is_as_wide =
        now.window.width == seen.window.width and now.box_of(part).width == seen.box_of(part).width

      if is_as_wide and now.window.height == seen.window.height {
        if @is_tabbing and page.exists("#{chapter.name} :focus") {
          // Showing a control at the chapter's edge can take the line out of it, but she hasn't
          // left.
          strayed = 0.0
        } else if now.window.y != seen.window.y {
          strayed = max(0.0, strayed + now.distance_to(chapter) - seen.distance_to(chapter))
          has_crossed = not was_resized and now.chapter_in_view() != seen.chapter_in_view()
          if has_crossed or strayed > nudge { reader.turn_to(now.chapter_in_view()) }
        }
      } else if is_as_wide and (now.window.height - settled_height).abs() <= bars {
        // The words stay where they are, but for what she has just scrolled. At the end of the page
        // it may have scrolled by shrinking instead.
        scrolled = if now.is_at_end { 0.0 } else { now.window.y - seen.window.y }
        window.scroll_to(top: seen.window.y + scrolled + now.box_of(part).y - seen.box_of(part).y)
        strayed = max(
          0.0,
          strayed + seen.distance_to(chapter, scrolled: scrolled) - seen.distance_to(chapter),
        )
        was_resized = true
      } else {
        window.scroll_to(top: now.same_place(seen, part))
        (strayed, settled_height, was_resized) = (0.0, now.window.height, true)
      }

      (seen, @is_tabbing) = (look(), false)
    }
  }

  <div class="window"></div>
}
