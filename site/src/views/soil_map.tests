import test_tabs { css }
import ../rules/soil { Field }
import ../rules/story
import ../steps { go_to, open_story }

// The points of a path that lie between two samples, and so on the contour itself, in cells.
fn edge_points(path: Str) -> List<(F64, F64)> {
  path.replace("M", " ").replace("Z", " ").split(' ').list().filter_map(pair => {
    (across, down) = pair.cut(',')
    (x, y) = (try across.to_int(), try down?.to_int())
    if x % 125 == 0 and y % 125 == 0 { none } else { (F64(x) / 1000.0, F64(y) / 1000.0) }
  })
}

test "the contours are those of the field that's on the stage" with test_tabs {
  set_time_limit(120s)
  tab = open_story()
  go_to(tab, :streak)
  tab.click("Next field")
  terrain = Field(story.wet, story.seed, 1).terrain

  ordinary = edge_points(tab.attribute(css(".soil path:nth-child(6)"), "d") else "")
  expect ordinary.size > 50
    and ordinary.all(((x, y)) => terrain.fertility_at(x, y).is_near(0.0, 0.2))

  shore = edge_points(tab.attribute(css(":not(.water) + .water"), "d") else "")
  expect shore.size > 50 and shore.all(((x, y)) => terrain.wetness_at(x, y).is_near(3.0, 0.2))
}
