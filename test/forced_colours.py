#!/usr/bin/env -S python3 -B
"""Looks at the pixels that are painted in high-contrast mode."""
from chromium import open_tab

THUMB_WIDTH = 24


def luminance(colour):
    linear = [c / 255 / 12.92 if c <= 10 else ((c / 255 + 0.055) / 1.055) ** 2.4 for c in colour]
    return 0.2126 * linear[0] + 0.7152 * linear[1] + 0.0722 * linear[2]


def stands_out(colour, ground):
    """WCAG asks a contrast of 3 to 1 for a control."""
    darker, lighter = sorted([luminance(colour), luminance(ground)])
    return lighter + 0.05 >= 3 * (darker + 0.05)


def ink_heights(tab, box):
    """For each column of a box, how far it is from its first visible pixel to its last."""
    columns = tab.pixels(box)
    everything = sum(columns, [])
    ground = max(set(everything), key=everything.count)
    inked = [[y for y, colour in enumerate(it) if stands_out(colour, ground)] for it in columns]
    return [rows[-1] - rows[0] + 1 if rows else 0 for rows in inked]


def check_slider(tab, box, fraction):
    heights = ink_heights(tab, box)
    assert all(heights[2:-2]), "a slider has no track"
    thumb = [x for x, height in enumerate(heights) if height > THUMB_WIDTH / 2]
    assert thumb and thumb[-1] - thumb[0] <= THUMB_WIDTH, "a slider has no thumb"
    wanted = THUMB_WIDTH / 2 + fraction * (box["width"] - THUMB_WIDTH)
    assert abs((thumb[0] + thumb[-1] + 1) / 2 - wanted) <= 1.5, "a thumb isn't at its value"


def check_sliders_show_and_can_be_dragged(tab):
    tab.resize(1280, 720)
    tab.visit("/")
    sliders = tab.boxes("[type=range]")
    for box, fraction in zip(sliders, [2 / 10, 8 / 21, 7 / 10, 0], strict=True):
        check_slider(tab, box, fraction)

    evening = sliders[3]
    level = evening["y"] + evening["height"] / 2
    tab.drag((evening["left"] + THUMB_WIDTH / 2, level), (evening["right"], level))
    assert tab.ask(".account b", "it.textContent") == ["39.9 m", "39.9 m"]
    check_slider(tab, tab.boxes(".bar input")[0], 1)


with open_tab() as tab:
    for theme in ["dark", "light"]:
        tab.send("Emulation.setEmulatedMedia", features=[
            {"name": "forced-colors", "value": "active"},
            {"name": "prefers-color-scheme", "value": theme},
        ])
        check_sliders_show_and_can_be_dragged(tab)
