#!/usr/bin/env -S python3 -B
"""Checks that the needle is where the stitches stop, on paper and in a zoomed window."""
import math
import urllib.parse
import zlib

from chromium import open_tab
from sheets import sheets_of

STEEL, WOOL, LOOPS = "#c9d0d8", "#ab1f2b", "#b92531"
A4, A4_ON_ITS_SIDE, A5, LETTER = (8.27, 11.69), (11.69, 8.27), (5.83, 8.27), (8.5, 11)
MARGIN_POINTS = 28


def check_screen(tab):
    [tip] = tab.ask(".needle", "(m => [m.e, m.f])(it.getScreenCTM())")
    last_stitch = tab.ask(".word .strand", """
        (end => [end.x, end.y])(it.getPointAtLength(1e6).matrixTransform(it.getScreenCTM()))
    """.strip())[-1]
    assert math.dist(tip, last_stitch) < 1, "on the screen, the needle is away from the stitches"

    [cloth], [stage], [speech] = (tab.boxes(it) for it in ["main", ".stage", ".speech"])
    is_beside = speech["top"] < stage["bottom"] - 1
    assert cloth["width"] > 880 if is_beside else cloth["width"] < 577, "the cloth doesn't suit"


def check_paper(tab, inches):
    def is_on_sheet(point):
        return all(MARGIN_POINTS <= at <= 72 * size - MARGIN_POINTS for at, size in zip(point, inches))

    needles = hems = 0
    for paths in sheets_of(tab.print(inches)):
        lines = [(i, it.points) for i, it in enumerate(paths) if it.colour == WOOL and not it.is_filled]
        for at, needle in enumerate(paths):
            if needle.colour == STEEL and is_on_sheet(needle.points[0]):
                # The needle is painted after the speech.
                ends = [points[-1] for i, points in lines if i < at]
                is_right = ends and math.dist(ends[-1], needle.points[0]) < 1
                assert is_right, "on paper, the needle is away from the stitches"
                assert math.dist(lines[-1][1][-1], needle.points[1]) < 5, "the needle isn't threaded"
                needles += 1

        # The loose thread is painted last, and starts at one of the loops.
        loops = [point for it in paths if it.colour == LOOPS for point in it.points]
        if loops and is_on_sheet(start := lines[-1][1][0]):
            hems += min(math.dist(start, it) for it in loops) < 5

    assert needles == 1, "the needle isn't on any sheet"
    assert hems == 1, "the thread doesn't run from his hem"


def open_at_were(tab, width, height):
    tab.resize(width, height)
    tab.visit()
    tab.set_slider(".bar input", 200)
    assert tab.ask(".word:has(.strand)", "it.dataset.word")[-2:] == ["rivals", "were"]


def link_to_longest_speech():
    says = "My wife heard this speech forty times, and laughed at it once. Then she went home."
    guests = [it for name in ["W" * 12, "Bo", "Cy"] for it in [("who", name), ("says", says)]]
    query = urllib.parse.urlencode([("v", 1), ("legs", 10), ("rows", 45), ("ramble", 10), *guests])
    return f"#{query}&check={zlib.crc32(query.encode()):08x}"


def arrangement(tab):
    """How everything is placed, apart from the sizes that follow the window's."""
    return tab.ask(
        "main :not(svg *), .heading",
        "(s => [s.display, s.position, s.flexDirection, s.marginTop == '0px'])(getComputedStyle(it))",
    )


def check_any_zoom(zoom):
    """Around the width where the layout changes, the page has the whole of one or the other."""
    with open_tab(zoom) as tab:
        open_at_were(tab, round(850 * zoom), 1400)
        narrow = arrangement(tab)
        tab.resize(round(950 * zoom), 1400)
        wide = arrangement(tab)
        widths = range(round(900 * zoom) - 2, round(900 * zoom) + 3)
        for width in [*reversed(widths), *widths]:
            tab.resize(width, 1400)
            assert arrangement(tab) in [narrow, wide], "the page has parts of both layouts"
            check_screen(tab)


def check_any_paper(tab, window):
    """This speech is too long for a sheet, so the needle and the hem can be on different ones."""
    tab.resize(*window)
    tab.visit(link_to_longest_speech())
    assert len(tab.boxes(".alterations")) == 3
    for notch, paper in [(20, A5), (390, A4_ON_ITS_SIDE), (390, LETTER)]:
        tab.set_slider(".bar input", notch)
        check_paper(tab, paper)
        check_screen(tab)


for zoom in [2 / 3, 0.9, 1, 1.1, 1.25, 1.75]:
    check_any_zoom(zoom)

with open_tab() as tab:
    for window in [(1280, 720), (390, 800)]:
        open_at_were(tab, *window)
        for paper in [A4, A4_ON_ITS_SIDE]:
            check_paper(tab, paper)
            check_screen(tab)
        check_any_paper(tab, window)

with open_tab(zoom=1.1) as tab:
    for width in [989, 990, 991]:
        open_at_were(tab, width, 720)
        check_screen(tab)
