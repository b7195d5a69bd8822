import test_tabs { css }
import ../steps { caption, counts, fence_in, go_to, open_reports, open_story, verdict }

with test_tabs

test "the chapter opens on a report of four fields, and the verdict follows their number" {
  set_time_limit(120s)
  tab = open_reports()
  expect caption(tab).starts_with("Report 1 of 500 · Your blocks")
  expect tab.attribute("4 fields", "aria-pressed") == "true"
  expect verdict(tab) == "Cricket wins Cricket leads by 3.2 bushels, beyond the noise of 3.0."
  expect tab.texts(css("#pool .rate")) == ["84% clear and right", "100% clear and right"]
  tab.click("3 fields")
  expect verdict(tab)
    == "No clear winner Cricket leads by 2.1 bushels, within the noise of 3.2. "
      + "Still in the running: Amber, Bluejay and Cricket."
  tab.click("5 fields")
  expect verdict(tab).ends_with("Still in the running: Amber and Cricket.")
}

test "the scores go by reports, and the number of fields affects no other chapter" {
  set_time_limit(120s)
  tab = open_reports()
  others = counts(tab, ".chapter:not(#pool)")
  scores = [
    [79, 383, 38, 0, 252, 243, 5, 0],
    [228, 267, 5, 0, 441, 59, 0, 0],
    [341, 158, 1, 0, 494, 6, 0, 0],
    [420, 80, 0, 0, 500, 0, 0, 0],
    [476, 24, 0, 0, 500, 0, 0, 0],
  ]
  for at, expected in scores {
    tab.click((at + 1).with_noun("field", "fields"))
    expect counts(tab, "#pool") == expected
    expect counts(tab, "#redraw") == scores[0] and counts(tab, ".chapter:not(#pool)") == others
    expect tab.has_text(css("#pool"), "From one field, our surveyor gets 252 right winners.")
  }

  go_to(tab, :redraw)
  expect verdict(tab).starts_with("No clear winner Bluejay leads by 0.2 bushels")
}

test "one block in each field takes four fields to name a winner, and a report can be fooled" {
  set_time_limit(120s)
  tab = open_story()
  tab.click("Clear")
  go_to(tab, :pool)
  expect tab.texts(css("#pool .layout-drawn")) == ["Your blocks Nothing sown yet"]
  fence_in(tab, [0, 1, 8, 9])
  expect counts(tab, "#pool .layout-drawn") == [25, 306, 169, 0]
  tab.click("3 fields")
  expect counts(tab, "#pool .layout-drawn") == [0, 304, 196, 0]
  expect verdict(tab) == "No clear winner It takes four blocks to name a winner."
  expect tab.count(css(".star")) == 0
  tab.click("5 fields")
  expect counts(tab, "#pool .layout-drawn") == [20, 329, 150, 1] and not tab.is_visible("Fooled")
  tab.click(css("#pool .layout-drawn button.wrong"))
  expect caption(tab).starts_with("Report 326 of 500") and tab.is_visible("Fooled")
  expect verdict(tab) == "Amber wins Amber leads by 5.90 bushels, beyond the noise of 5.86."
}

test "the closing note says how fields are pooled, and what pooling leaves out" {
  set_time_limit(120s)
  tab = open_story()
  tab.click(css("summary"))
  for words in [
    "treating all their blocks as one trial",
    "neighboring reports share fields",
    "Real wheats, unlike ours, don't rank alike everywhere",
  ] {
    expect tab.has_text(css(".ending details"), words)
  }
}
