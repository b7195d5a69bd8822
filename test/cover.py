#!/usr/bin/env -S python3 -B
"""The cover takes its new height while it's out of sight, where Chromium skips drawing its stalks.

If it shrank as it came into sight, her place would have been measured on a page that has gone.
"""
from chromium import open_story

with open_story(820, 1180) as tab:
    tab.go_to("Redraw the blocks")
    tab.settle()
    tab.resize(844, 334)
    [unseen] = tab.boxes(".cover")
    tab.run("scrollTo(0, 200)")
    tab.settle()
    [seen] = tab.boxes(".cover")
    assert seen["height"] == unseen["height"], f"it went from {unseen['height']} to {seen['height']}"
