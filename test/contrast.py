#!/usr/bin/env -S python3 -B
"""In a contrast theme, the page still shows what its words point to."""
import re

from chromium import open_story

THEMES = [{"forced-colors": "active", "prefers-color-scheme": scheme} for scheme in ["light", "dark"]]


def luminance(color):
    shares = [part / 255 for part in color]
    red, green, blue = [it / 12.92 if it <= 0.04045 else ((it + 0.055) / 1.055) ** 2.4 for it in shares]
    return 0.2126 * red + 0.7152 * green + 0.0722 * blue


def contrast(one, other):
    low, high = sorted([luminance(one), luminance(other)])
    return (high + 0.05) / (low + 0.05)


def rgb(css_color):
    return [float(part) for part in re.findall(r"[\d.]+", css_color)[:3]]


def across(box):
    """The points of a line through the middle of a box, from just outside it."""
    return [(x, box["top"] + box["height"] / 2) for x in range(int(box["left"]) - 1, int(box["right"]) + 2)]


def expect_plain_marks(tab, selector, count):
    lines = [across(box) for box in tab.boxes(selector)]
    assert len(lines) == count, selector
    paper, *colors = tab.colors_at([(0, 0)] + sum(lines, []))
    for line in lines:
        own, colors = colors[: len(line)], colors[len(line) :]
        assert max(contrast(color, paper) for color in own) >= 3, f"{selector} doesn't show at {line[0]}"


with open_story(1280, 800) as tab:
    tab.go_to("Know when you can't tell")
    [ramp], [band], [title] = tab.boxes(".ramp"), tab.boxes(".chart .noise"), tab.boxes("#noise .title")
    for theme in THEMES:
        tab.set_media({"prefers-color-scheme": theme["prefers-color-scheme"]})
        usual_ramp = tab.colors_at(across(ramp)[8:-8])
        tab.set_media(theme)
        expect_plain_marks(tab, ".grain", 32)
        expect_plain_marks(tab, ".mean", 4)
        paper, in_band = tab.colors_at([(0, 0), (band["right"] - 5, band["bottom"] - 2)])
        assert contrast(in_band, paper) > 1.4, "the band doesn't show"
        assert tab.colors_at(across(ramp)[8:-8]) == usual_ramp, "the soil's key has lost its shades"

        for outcome in ["right", "leans_right", "leans_wrong", "wrong"]:
            [count] = tab.boxes(f"#noise button.{outcome}")
            dots = rgb(tab.run(f"getComputedStyle(document.querySelector('#noise path.{outcome}')).stroke"))
            assert dots in tab.colors_at(across(count)[:14]), f"{outcome} hasn't the swatch of its dots"

        assert tab.texts("#noise .rate") == ["20% clear and right"]
        [behind] = tab.colors_at([(title["left"] + title["width"] / 2, title["top"] + 2)])
        for color in tab.each("#noise :is(.rate, .rate b)", "getComputedStyle(it).color"):
            assert contrast(rgb(color), behind) >= 4.5, f"the rate is {color} on {behind}"

# A mark has no words, and is drawn by its background, which a contrast theme takes away unless told not to.
MARKS = """[...document.querySelectorAll("main *")].filter(it => it.checkVisibility()).flatMap(it =>
    [[it.matches(":empty"), null], [getComputedStyle(it, "::before").content != "none", "::before"]]
        .filter(([is_mark]) => is_mark)
        .map(([, part]) => [it.tagName + "." + it.className + " in ." + it.parentNode.className + (part ?? ""),
                            getComputedStyle(it, part)])
        .map(([name, style]) => [name, style.backgroundColor, style.backgroundImage]))"""

# For each piece of text, its color and those of the backgrounds behind it, from the nearest.
WORDS = """[...document.querySelectorAll("main *")]
    .filter(it => it.checkVisibility() && [...it.childNodes].some(node => node.nodeType == 3 && node.data.trim()))
    .map(it => {
        const behind = []
        for (let box = it; box; box = box.parentElement) behind.push(getComputedStyle(box).backgroundColor)
        return [it.textContent, getComputedStyle(it).color, behind]
    })"""


def over(css_color, under):
    opacity = float((re.findall(r"[\d.]+", css_color) + ["1"])[3])
    return [top * opacity + bottom * (1 - opacity) for top, bottom in zip(rgb(css_color), under)]


def expect_all_to_show(tab, theme):
    def drawn_marks(paper):
        return {name for name, color, image in tab.run(MARKS) if image != "none" or over(color, paper) != paper}

    tab.set_media(theme)
    paper = rgb(tab.run("getComputedStyle(document.body).backgroundColor"))
    for words, color, backgrounds in tab.run(WORDS):
        behind = paper
        for background in reversed(backgrounds):
            behind = over(background, behind)
        assert contrast(over(color, behind), behind) >= 4.5, f"{words} is {color} on {behind}"

    forced = drawn_marks(paper)
    tab.set_media({"prefers-color-scheme": theme["prefers-color-scheme"]})
    lost = drawn_marks(paper) - forced
    assert not lost, f"these marks are lost: {sorted(lost)}"


with open_story(1280, 800) as tab:
    # This half-draws a block, on a field with some fallow plots.
    tab.go_to("Redraw the blocks")
    for cell in [0, 1, 2, 3, 31]:
        tab.click(f"#cell-{cell}")

    for title in tab.each("nav button", "it.dataset.tip"):
        tab.go_to(title)
        for theme in THEMES:
            expect_all_to_show(tab, theme)

    # A reload starts the story over, with the crop standing.
    tab.send("Page.reload")
    tab.click(".crop")
    for theme in THEMES:
        expect_all_to_show(tab, theme)
