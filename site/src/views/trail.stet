// Where the reader is in the story.
import page
import ../reader
import ../rules/story { Chapter }

// A chapter begins when its top passes this far down the window, which is under a phone's stage.
fn reading_line() -> F64 { F64(Window.size().1) * 0.65 }

// A scroll of this many pixels may be an accident.
const nudge = 30.0

fn chapter_in_view() -> Chapter {
  line = reading_line()
  Chapter.all.last_where(chapter => page.rect("#{chapter.name}") is some(box) and box.y <= line)
    else :plant
}

// How far the page would have to scroll for the reading line to be in this chapter.
fn distance_to(chapter: Chapter) -> F64 {
  box = page.rect("#{chapter.name}") else panic("the trail is drawn with the chapters")
  line = reading_line()
  (line - line.clamp(box.y, box.y + box.height)).abs()
}

pub view Trail() {
  // Using another chapter's control brings that chapter on stage. It stays there until she scrolls
  // away from it, or the reading line crosses into a new chapter.
  task follow_scrolling {
    restart on reader.chapter

    var reached = chapter_in_view(), nearest = distance_to(reader.chapter)
    loop {
      await Window.wait_for(["scroll", "resize"])
      (in_view, distance) = (chapter_in_view(), distance_to(reader.chapter))
      if in_view != reached or distance > nearest + nudge { reader.turn_to(in_view) }
      (reached, nearest) = (in_view, min(nearest, distance))
    }
  }

  fn go_to(chapter: Chapter) {
    reader.turn_to(chapter)
    Window.scroll_to(chapter.name)
  }

  <nav aria-label="Chapters">
    for chapter in Chapter.all key chapter {
      <button
        class="plain"
        class.passed={Int(chapter) <= Int(reader.chapter)}
        aria-label="Go to {chapter.title}"
        aria-current={reader.chapter == chapter}
        data-tip={chapter.title}
        on.click={go_to(chapter)}
      ></button>
    }
  </nav>
}
