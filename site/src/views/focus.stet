// Moves the focus between the stage and the story. The stage comes before the first chapter by Tab,
// so going there that way would turn the story back.
import browser
import ../reader
import ../rules/story { Chapter }

// Where she left for the switch. The page only scrolls for it from the cover or the closing words.
data Trip { control: browser.Element, chapter: Chapter, scrolled: F64 }

var trip: Trip? = none

fn first(selector: Str) -> browser.Element {
  document.query_selector(selector) else panic("{selector} isn't drawn")
}

// Tab then leads to the chapter's first control.
pub fn enter(chapter: Chapter) {
  first("#{chapter.name} > [tabindex]").focus(prevent_scroll: true)
}

pub fn is_on_switch() -> Bool { first(".units").matches(":focus-within") }

// The focus goes to the other unit, so that Enter switches.
pub fn go_to_switch() {
  control = document.query_selector("main :focus")
  other = first(".units [aria-pressed=false]")
  other.focus(prevent_scroll: true)
  before = other.get_bounding_client_rect().y
  other.scroll_into_view(block: :nearest)
  scrolled = before - other.get_bounding_client_rect().y
  @trip = control.map(left => Trip { control: left, chapter: reader.chapter, scrolled })
}

pub fn come_back() {
  enter(reader.chapter)
  left = @trip.take() else return
  left.control.focus(prevent_scroll: true)
  if left.chapter == reader.chapter { window.scroll_by(top: -left.scrolled) }
}

pub fn is_at_end_of_stage() -> Bool {
  stops = document.query_selector_all(".stage button:not([tabindex='-1'])")
  stops.last_where(stop => stop.check_visibility()) is some(last) and last.matches(":focus")
}

pub fn go_to_tools() { Window.focus("undo") }

// The pad keeps the plot that she left as its one stop for Tab.
pub fn go_to_plots() {
  reader.show_her_blocks()
  Window.focus_match(".pad [tabindex='0']", 0)
}
