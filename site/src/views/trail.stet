// Where the reader is in the story.
import page
import ../reader
import ../rules/story { Chapter }

// A chapter begins when its top passes this far down the window, which is under a phone's stage.
const reading_line = 0.65

fn chapter_in_view() -> Chapter {
  line = F64(Window.size().1) * reading_line
  Chapter.all.last_where(chapter => page.rect("#{chapter.name}") is some(box) and box.y <= line)
    else :plant
}

pub view Trail() {
  // Using another chapter's control brings that chapter on stage. It stays there through a small
  // scroll, since this only acts when the reading line crosses into a new chapter.
  task follow_scrolling {
    var reached = Chapter.plant
    loop {
      await Window.wait_for(["scroll", "resize"])
      in_view = chapter_in_view()
      if in_view != reached { reader.turn_to(in_view) }
      reached = in_view
    }
  }

  fn go_to(chapter: Chapter) {
    reader.turn_to(chapter)
    Window.scroll_to(chapter.name)
  }

  <nav aria-label="Chapters">
    for chapter in Chapter.all key chapter {
      <button
        class="plain"
        class.passed={Int(chapter) <= Int(reader.chapter)}
        aria-label="Go to {chapter.title}"
        aria-current={reader.chapter == chapter}
        data-tip={chapter.title}
        on.click={go_to(chapter)}
      ></button>
    }
  </nav>
}
