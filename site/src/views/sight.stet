// Measures where she is in the story. place.stet decides what to do about it.
import browser
import page { Rect }
import ../rules/story { Chapter }

// A chapter begins when its top passes this far down the window, which is under a phone's stage.
// site/window_sizes.css says how high that is.
const reading_line = 0.65

pub type Part = cover | chapter(Chapter) | ending

// The page at one moment. Its boxes are measured from the top of the page, and not of the window.
pub data Sight {
  window: Rect,
  is_at_end: Bool,
  stage: Rect,
  cover: Rect,
  chapters: List<Rect>,
  ending: Rect?,
}

fn on_page(selector: Str) -> Rect? {
  box = try page.rect(selector)
  Rect { ..box, y: box.y + window.scroll_y }
}

pub fn look() -> Sight {
  [frame, whole, stage, cover] = [".window", "main", ".stage", ".cover"].filter_map(
    part => on_page(part)
  ) else panic("these are always drawn")
  Sight {
    window: frame,
    is_at_end: frame.y + F64(Window.size().1) > whole.height - 1.0,
    stage,
    cover,
    chapters: Chapter.all.filter_map(chapter => on_page("#{chapter.name}")),
    ending: on_page(".ending"),
  }
}

pub fn Sight.box_of(self, part: Part) -> Rect {
  match part {
    :cover => @cover
    :chapter(chapter) => @chapters[Int(chapter)]
    :ending => @ending else panic("she can only be at an ending that's drawn")
  }
}

pub fn Sight.scrolled_by(self, pixels: F64) -> Sight {
  Sight { ..self, window: Rect { ..@window, y: @window.y + pixels } }
}

fn Sight.line(self) -> F64 { @window.y + @window.height * reading_line }

pub fn Sight.chapter_in_view(self) -> Chapter {
  Chapter.all[@chapters.find_last_where(box => box.y <= @line()) else 0]
}

// How far the page would have to scroll for the reading line to be in this chapter.
pub fn Sight.distance_to(self, chapter: Chapter) -> F64 {
  (box, line) = (@box_of(:chapter(chapter)), @line())
  (line - line.clamp(box.y, box.y + box.height)).abs()
}

// What she's reading. The first and last chapters stay on the stage as she goes beyond them.
pub fn Sight.part_read(self, staged: Chapter) -> Part {
  middle = @window.y + @window.height / 2.0
  match staged {
    :plant if middle < @cover.height => :cover
    :workshop if @is_at_end or middle > @box_of(:ending).y => :ending
    else => :chapter(staged)
  }
}

// How much of the top of the window is hidden from this part, by a phone's stage.
fn Sight.hidden_from(self, part: Part) -> F64 {
  if part is :chapter(_) and @stage.x < @box_of(part).x { @stage.height } else { 0.0 }
}

// Where to scroll so that she's as far through this part as she was, and it fills the window.
pub fn Sight.same_place(self, before: Sight, part: Part) -> F64 {
  (was, box, hidden) = (before.box_of(part), @box_of(part), @hidden_from(part))
  share = (before.window.y + before.hidden_from(part) - was.y) / was.height
  spare = max(0.0, box.height - (@window.height - hidden))
  box.y - hidden + (share * box.height).clamp(0.0, spare)
}
