// The steps and questions that the page tests share.
import test_tabs { BrowserTab, css, open_blank_tab, wait }
import ./rules/fence
import ./rules/grid { Cell }
import ./rules/story { Chapter }

pub const bushels = css(".units button", text: "bu/ac")
pub const tonnes = css(".units button", text: "t/ha")

// Opens the page with its animations off, so that a scroll ends at once.
pub fn open_page(has_touch_screen: Bool = false) -> BrowserTab {
  tab = open_blank_tab()
  if has_touch_screen { tab.add_touch_screen() }
  tab.visit("/")
  tab.set_reduced_motion(true)
  tab
}

pub fn harvest_and_name(tab: BrowserTab, wheat: Str) {
  tab.click("Harvest the field")
  wait(2s)
  tab.click("Name {wheat}")
}

// Opens the page, and plays the first trial so that the rest of the story is there.
pub fn open_story(has_touch_screen: Bool = false) -> BrowserTab {
  tab = open_page(has_touch_screen: has_touch_screen)
  harvest_and_name(tab, "Bluejay")
  tab
}

pub fn go_to(tab: BrowserTab, chapter: Chapter) { tab.click("Go to {chapter.title}") }

// The chapter that's on the stage. The trail has to tell the eye and a screen reader the same.
pub fn staged(tab: BrowserTab) -> Chapter {
  chapter = Chapter.all[tab.count(css("nav .passed")) - 1]
  expect tab.attribute("Go to {chapter.title}", "aria-current") == "true"
  chapter
}

pub fn scroll(tab: BrowserTab, pixels: F64) {
  tab.scroll_by(css(".caption"), 0.0, pixels)
  wait(100ms)
}

pub fn press_all(tab: BrowserTab, keys: Str) {
  for key in keys.words() { tab.press(key) }

  wait(100ms)
}

// Each selector has to match something, and all that it matches has to be inside the window.
pub fn expect_in_window(tab: BrowserTab, selectors: [Str], width: Int, height: Int) {
  for selector in selectors {
    boxes = tab.bounding_boxes(css(selector))
    expect not boxes.is_empty()
    for box in boxes {
      expect 0.0 <= box.x <= F64(width) - box.width and 0.0 <= box.y <= F64(height) - box.height
    }
  }
}

// Whether what has the focus is in the window, and isn't behind the stage.
pub fn can_see_focus(tab: BrowserTab, window_height: Int) -> Bool {
  focus = tab.bounding_box(css(":focus"))
  is_clear =
    tab.count(css(".stage :focus")) == 1 or not focus.overlaps(tab.bounding_box(css(".stage")))
  is_clear and -1.0 < focus.y < F64(window_height) - focus.height + 1.0
}

pub fn open_reports() -> BrowserTab {
  tab = open_story()
  go_to(tab, :pool)
  tab
}

// The arrow goes by reports in the chapter that has them, and by fields elsewhere.
pub fn step_on(tab: BrowserTab) { tab.click(css(".stage header [aria-label^=Next]")) }

pub fn fence_in(tab: BrowserTab, cells: [Int]) {
  for cell in cells { tab.click(css("#cell-{cell}")) }
}

// The defaults are where the last chapter's dials start.
pub fn set_dials(
  tab: BrowserTab,
  patches: Int = 6,
  orchard: Int = 9,
  streak: Int = 0,
  edge: Int = 4,
) {
  tab.type("Patches", "{patches}")
  tab.type("Old orchard", "{orchard}")
  tab.type("Wet streak", "{streak}")
  tab.type("Cricket's edge", "{edge}")
}

fn only_text(tab: BrowserTab, selector: Str) -> Text {
  [text] = tab.texts(css(selector)) else panic("there should be just one {selector}")
  text
}

pub fn caption(tab: BrowserTab) -> Text { only_text(tab, ".caption") }

pub fn verdict(tab: BrowserTab) -> Text { only_text(tab, ".verdict") }

pub fn expect_findings(tab: BrowserTab, averages: List<Text>, words: Str) {
  expect tab.texts(css(".average")) == averages
  expect verdict(tab) == words
}

pub fn progress(tab: BrowserTab) -> Text { only_text(tab, ".progress") }

// How many plots her half-drawn block has.
pub fn picked(tab: BrowserTab) -> Int { tab.count(css(".pad [aria-pressed=true]")) }

// The numbers under the dots of the scores that are inside this selector.
pub fn counts(tab: BrowserTab, within: Str) -> List<Int> {
  tab.texts(css("{within} .counts b")).map(text => text.to_int() else panic("{text} isn't a count"))
}

// The yields on the plots' tags, in tenths. They come four at a time, from Amber to Damson.
pub fn yields(tab: BrowserTab) -> List<Int> {
  tab.texts(css(".plot"))
    .map(tag => tag.cut(' ').1?.replace(".", "").to_int() else panic("{tag} has no yield"))
}

fn setting(style: Str, name: Str) -> Int {
  rest = style.cut_text("{name}: ").1 else panic("{style} has no {name}")
  rest.cut(';').0.to_int() else panic("{name} isn't a number")
}

// The cell in the northwest corner of each plot, in the same order as `yields`.
pub fn corners(tab: BrowserTab) -> List<Int> {
  List.filled_by(tab.count(css(".plot")), at => {
    style = tab.attribute(css(".plot:nth-child({at + 1})"), "style") else panic("it has no place")
    setting(style, "--row") * 8 + setting(style, "--column")
  })
}

// The field as it's drawn, with a wheat's letter in the northwest corner of each of its plots.
pub fn sown(tab: BrowserTab) -> List<Text> {
  var letters: List<Text> = List.filled(32, ".")
  tags = tab.texts(css(".plot"))
  for at, cell in corners(tab) { letters[cell] = tags[at].first_bytes(1) }

  List.filled_by(4, row => letters[row * 8..row * 8 + 8].join(""))
}

// Whether these cells are fenced off as a block, and are shown with each wheat once.
pub fn shows_block(tab: BrowserTab, cells: [Cell]) -> Bool {
  letters = sown(tab).join("")
  tab.count(css(".rail[d='{fence.around(cells.sorted())}']")) == 1
    and cells.map(cell => letters[cell]).sorted() == "ABCD".bytes
}
