// Where the reader is in the story.
import ../reader
import ../rules/story { Chapter }
import ./focus

pub view Trail() {
  fn go_to(chapter: Chapter) {
    reader.turn_to(chapter)
    focus.enter(chapter)
    Window.scroll_to(chapter.name)
  }

  <nav aria-label="Chapters">
    for chapter in Chapter.all key chapter {
      <button
        class="plain"
        class.passed={Int(chapter) <= Int(reader.chapter)}
        aria-label="Go to {chapter.title}"
        aria-current={reader.chapter == chapter}
        data-tip={chapter.title}
        on.click={go_to(chapter)}
      ></button>
    }
  </nav>
}
