#!/usr/bin/env -S python3 -B
"""In a contrast theme, the page still shows what its words point to."""
import re

from chromium import open_story

THEMES = [{"forced-colors": "active", "prefers-color-scheme": scheme} for scheme in ["light", "dark"]]


def luminance(color):
    shares = [part / 255 for part in color]
    red, green, blue = [it / 12.92 if it <= 0.04045 else ((it + 0.055) / 1.055) ** 2.4 for it in shares]
    return 0.2126 * red + 0.7152 * green + 0.0722 * blue


def contrast(one, other):
    low, high = sorted([luminance(one), luminance(other)])
    return (high + 0.05) / (low + 0.05)


def rgb(css_color):
    return [float(part) for part in re.findall(r"[\d.]+", css_color)[:3]]


def across(box):
    """The points of a line through the middle of a box, from just outside it."""
    return [(x, box["top"] + box["height"] / 2) for x in range(int(box["left"]) - 1, int(box["right"]) + 2)]


def expect_plain_marks(tab, selector, count):
    lines = [across(box) for box in tab.boxes(selector)]
    assert len(lines) == count, selector
    paper, *colors = tab.colors_at([(0, 0)] + sum(lines, []))
    for line in lines:
        own, colors = colors[: len(line)], colors[len(line) :]
        assert max(contrast(color, paper) for color in own) >= 3, f"{selector} doesn't show at {line[0]}"


with open_story(1280, 800) as tab:
    tab.go_to("Know when you can't tell")
    [ramp], [band], [title] = tab.boxes(".ramp"), tab.boxes(".chart .noise"), tab.boxes("#noise .title")
    for theme in THEMES:
        tab.set_media({"prefers-color-scheme": theme["prefers-color-scheme"]})
        usual_ramp = tab.colors_at(across(ramp)[8:-8])
        tab.set_media(theme)
        expect_plain_marks(tab, ".grain", 32)
        expect_plain_marks(tab, ".mean", 4)
        paper, in_band = tab.colors_at([(0, 0), (band["right"] - 5, band["bottom"] - 2)])
        assert contrast(in_band, paper) > 1.4, "the band doesn't show"
        assert tab.colors_at(across(ramp)[8:-8]) == usual_ramp, "the soil's key has lost its shades"

        for outcome in ["right", "leans_right", "leans_wrong", "wrong"]:
            [count] = tab.boxes(f"#noise button.{outcome}")
            dots = rgb(tab.run(f"getComputedStyle(document.querySelector('#noise path.{outcome}')).stroke"))
            assert dots in tab.colors_at(across(count)[:14]), f"{outcome} hasn't the swatch of its dots"

        assert tab.texts("#noise .rate") == ["20% clear and right"]
        [behind] = tab.colors_at([(title["left"] + title["width"] / 2, title["top"] + 2)])
        for color in tab.each("#noise :is(.rate, .rate b)", "getComputedStyle(it).color"):
            assert contrast(rgb(color), behind) >= 4.5, f"the rate is {color} on {behind}"
