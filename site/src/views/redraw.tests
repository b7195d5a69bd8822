import test_tabs { BrowserTab, css, wait }
import ../steps { counts, go_to, open_story, shows_block }

with test_tabs

fn press_all(tab: BrowserTab, keys: Str) {
  for key in keys.words() { tab.press(key) }

  wait(100ms)
}

fn is_staged(tab: BrowserTab, title: Str) -> Bool {
  tab.attribute("Go to {title}", "aria-current") == "true"
}

test "by the keyboard alone, she fences a block, undoes it and goes back to the plots" {
  set_time_limit(120s)
  tab = open_story()
  tab.press_in("Go to Redraw the blocks", "enter")
  always(
    () => is_staged(tab, "Redraw the blocks"),
    () => {
      press_all(tab, "tab tab tab tab space right space right space right space")
      expect shows_block(tab, [0, 1, 2, 3])
      press_all(tab, "t")
      expect tab.is_focused("Undo")
      press_all(tab, "enter p")
      expect tab.is_focused(css("#cell-3"))
    },
  )

  expect tab.count(css(".rail")) == 8 and shows_block(tab, [0, 1, 8, 9])
  expect counts(tab, "#redraw .layout-drawn") == [79, 383, 38, 0]
}
