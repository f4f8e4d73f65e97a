#!/usr/bin/env -S python3 -B
"""A zoomed window can be a fraction of a pixel short of the wide layout."""
from chromium import open_tab
from needle import check_screen, open_at_were


def arrangement(tab):
    """How everything is placed, apart from the sizes that follow the window's."""
    return tab.ask(
        "main :not(svg *), .heading",
        "(s => [s.display, s.position, s.flexDirection, s.marginTop == '0px'])(getComputedStyle(it))",
    )


def check_any_zoom(zoom):
    """Around the width where the layout changes, the page has the whole of one or the other."""
    with open_tab(zoom) as tab:
        open_at_were(tab, round(850 * zoom), 1400)
        narrow = arrangement(tab)
        tab.resize(round(950 * zoom), 1400)
        wide = arrangement(tab)
        widths = range(round(900 * zoom) - 2, round(900 * zoom) + 3)
        for width in [*reversed(widths), *widths]:
            tab.resize(width, 1400)
            assert arrangement(tab) in [narrow, wide], "the page has parts of both layouts"
            check_screen(tab)


for zoom in [2 / 3, 0.9, 1, 1.1, 1.25, 1.75]:
    check_any_zoom(zoom)

with open_tab(zoom=1.1) as tab:
    for width in [989, 990, 991]:
        open_at_were(tab, width, 720)
        check_screen(tab)
