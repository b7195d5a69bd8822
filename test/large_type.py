#!/usr/bin/env -S python3 -B
"""The stage stays in sight when the browser's type is enlarged."""
from chromium import open_story

STAGE = ".stage :is(nav, .units, header, header button, .plot, .soil-key, .verdict)"


def expect_in_window(tab, selector):
    width, height = tab.run("[innerWidth, innerHeight]")
    boxes = tab.boxes(selector)
    assert boxes, f"there's no {selector}"
    for box in boxes:
        is_inside = 0 <= box["left"] and box["right"] <= width and 0 <= box["top"] and box["bottom"] <= height
        assert is_inside, f"at {width}x{height}, {box} is out of sight in {tab.texts('.caption')}"


def open_drawer(tab):
    if not tab.boxes(".drawer"):
        tab.click(".findings > button")


with open_story(1366, 657, type_size=24) as tab:
    tab.go_to("One field is not enough")
    assert len(tab.boxes(".plot")) == 32
    assert tab.texts(".verdict") == ["Cricket wins Cricket leads by 3.2 bushels, beyond the noise of 3.0."]
    expect_in_window(tab, STAGE)
    open_drawer(tab)
    assert tab.texts(".summary tbody tr:last-child") == ["Noise 3.8 6.4 6.6 7.7 3.0"]
    expect_in_window(tab, ".summary tr, .star-key")
