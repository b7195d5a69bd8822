#!/usr/bin/env -S python3 -B
"""The stage stays in sight when the browser's type is enlarged."""
from chromium import open_story

STAGE = ".stage :is(nav, .units, header, header button, .plot, .soil-key, .verdict)"


def expect_in_window(tab, selector):
    width, height = tab.run("[innerWidth, innerHeight]")
    boxes = tab.boxes(selector)
    assert boxes, f"there's no {selector}"
    for box in boxes:
        is_inside = 0 <= box["left"] and box["right"] <= width and 0 <= box["top"] and box["bottom"] <= height
        assert is_inside, f"at {width}x{height}, {box} is out of sight in {tab.texts('.caption')}"


def open_drawer(tab):
    if not tab.boxes(".drawer"):
        tab.click(".findings > button")


with open_story(1366, 657, type_size=24) as tab:
    tab.go_to("One field is not enough")
    assert len(tab.boxes(".plot")) == 32
    assert tab.texts(".verdict") == ["Cricket wins Cricket leads by 3.2 bushels, beyond the noise of 3.0."]
    expect_in_window(tab, STAGE)
    open_drawer(tab)
    assert tab.texts(".summary tbody tr:last-child") == ["Noise 3.8 6.4 6.6 7.7 3.0"]
    expect_in_window(tab, ".summary tr, .star-key")

# With this type, the chart goes behind its button at 792 pixels in place of 590.
with open_story(1366, 793, type_size=24) as tab:
    tab.go_to("Now you be the ground")
    assert tab.boxes(".chart") and not tab.boxes(".findings > button")
    tab.resize(1366, 792)
    assert tab.boxes(".findings > button") and not tab.boxes(".chart")


def expect_whole_stage(tab):
    expect_in_window(tab, STAGE)
    for tag, plot in zip(tab.boxes(".tag"), tab.boxes(".plot")):
        assert tag["height"] >= 14 and tag["width"] <= plot["width"] + 4, f"{tag} isn't legible in {plot}"
    open_drawer(tab)
    expect_in_window(tab, ".drawer, .drawer :is(.lane, tr, .star-key)")


# The lowest window is 640x300 with type of 16 pixels, and grows with the type.
for size in [20, 24]:
    least_width, least_height = 640 * size // 16, 300 * size // 16
    with open_story(least_width, least_height, type_size=size) as tab:
        for title in tab.each("nav button", "it.dataset.tip"):
            tab.go_to(title)
            expect_whole_stage(tab)

        # This verdict names three wheats that are still in the running.
        tab.go_to("One field is not enough")
        tab.click('[aria-label="3 fields"]')
        for height in range(least_height, 1100, 20):
            for width in [max(least_width, height + 1), 1366]:
                tab.resize(width, height)
                expect_whole_stage(tab)
