#!/usr/bin/env -S python3 -B
"""Looks at the pixels that are painted in high-contrast mode."""
from chromium import open_tab

THUMB_WIDTH = 24
WITH_ANN = "#v=1&legs=2&rows=32&ramble=7&who=Ann&says=I+thank+Ann%2C+who+drove+me+here.&check=d719905a"


def luminance(colour):
    linear = [c / 255 / 12.92 if c <= 10 else ((c / 255 + 0.055) / 1.055) ** 2.4 for c in colour]
    return 0.2126 * linear[0] + 0.7152 * linear[1] + 0.0722 * linear[2]


def stands_out(colour, ground):
    """WCAG asks a contrast of 3 to 1 for a control."""
    darker, lighter = sorted([luminance(colour), luminance(ground)])
    return lighter + 0.05 >= 3 * (darker + 0.05)


def ink_in(tab, box):
    """For each column of a box, the rows that can be seen."""
    columns = tab.pixels(box)
    everything = sum(columns, [])
    ground = max(set(everything), key=everything.count)
    return [[y for y, colour in enumerate(it) if stands_out(colour, ground)] for it in columns]


def check_slider(tab, box, fraction):
    heights = [len(rows) for rows in ink_in(tab, box)]
    assert all(heights[2:-2]), "a slider has no track"
    thumb = [x for x, height in enumerate(heights) if height > THUMB_WIDTH / 2]
    assert thumb and thumb[-1] - thumb[0] <= THUMB_WIDTH, "a slider has no thumb"
    wanted = THUMB_WIDTH / 2 + fraction * (box["width"] - THUMB_WIDTH)
    assert abs((thumb[0] + thumb[-1] + 1) / 2 - wanted) <= 1.5, "a thumb isn't at its value"


def check_edges(tab, selector):
    for box in tab.boxes(selector):
        # A dashed edge covers about half of its length.
        top_edge = ink_in(tab, {**box, "y": box["y"] - 2, "height": 4})
        assert sum(map(bool, top_edge)) > box["width"] / 4, "a control has no edge"


def check_sliders_show_and_can_be_dragged(tab):
    tab.resize(1280, 720)
    tab.visit()
    sliders = tab.boxes("[type=range]")
    for box, fraction in zip(sliders, [2 / 10, 8 / 21, 7 / 10, 0], strict=True):
        check_slider(tab, box, fraction)

    evening = sliders[3]
    level = evening["y"] + evening["height"] / 2
    tab.drag((evening["left"] + THUMB_WIDTH / 2, level), (evening["right"], level))
    assert tab.ask(".account b", "it.textContent") == ["39.9 m", "39.9 m"]
    check_slider(tab, tab.boxes(".bar input")[0], 1)


def check_every_control_shows(tab, width):
    """Whatever controls the page has, each has an edge, or a track and a thumb at its value."""
    tab.resize(width, 1800)
    tab.visit(WITH_ANN)
    for fraction in [0, 0.4, 1]:
        tab.set_slider("[type=range]", f"+it.min + {fraction} * (it.max - it.min)")
        fractions = tab.ask("[type=range]", "(it.value - it.min) / (it.max - it.min)")
        for box, along in zip(tab.boxes("[type=range]"), fractions):
            check_slider(tab, box, along)

    check_edges(tab, ":enabled:not([type=range])")
    tab.ask("#thank", "it.click()")
    tab.wait_for_draw(until="document.querySelector('form')")
    tab.ask(":focus", "it.blur()")
    check_edges(tab, "form :enabled")


with open_tab() as tab:
    for theme in ["dark", "light"]:
        tab.send("Emulation.setEmulatedMedia", features=[
            {"name": "forced-colors", "value": "active"},
            {"name": "prefers-color-scheme", "value": theme},
        ])
        for width in [390, 1280]:
            check_every_control_shows(tab, width)
        check_sliders_show_and_can_be_dragged(tab)
