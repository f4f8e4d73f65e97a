"""Checks that the needle is where the stitches stop."""
import math

from sheets import sheets_of

STEEL, WOOL, LOOPS = "#c9d0d8", "#ab1f2b", "#b92531"
A4, A4_ON_ITS_SIDE, A5, LETTER = (8.27, 11.69), (11.69, 8.27), (5.83, 8.27), (8.5, 11)
MARGIN_POINTS = 28


def check_screen(tab):
    [tip] = tab.ask(".needle", "(m => [m.e, m.f])(it.getScreenCTM())")
    last_stitch = tab.ask(".word .strand", """
        (end => [end.x, end.y])(it.getPointAtLength(1e6).matrixTransform(it.getScreenCTM()))
    """.strip())[-1]
    assert math.dist(tip, last_stitch) < 1, "on the screen, the needle is away from the stitches"

    [cloth], [stage], [speech] = (tab.boxes(it) for it in ["main", ".stage", ".speech"])
    is_beside = speech["top"] < stage["bottom"] - 1
    assert cloth["width"] > 880 if is_beside else cloth["width"] < 577, "the cloth doesn't suit"


def check_paper(tab, inches):
    def is_on_sheet(point):
        return all(MARGIN_POINTS <= at <= 72 * size - MARGIN_POINTS for at, size in zip(point, inches))

    needles = hems = 0
    for paths in sheets_of(tab.print(inches)):
        lines = [(i, it.points) for i, it in enumerate(paths) if it.colour == WOOL and not it.is_filled]
        for at, needle in enumerate(paths):
            if needle.colour == STEEL and is_on_sheet(needle.points[0]):
                # The needle is painted after the speech.
                ends = [points[-1] for i, points in lines if i < at]
                is_right = ends and math.dist(ends[-1], needle.points[0]) < 1
                assert is_right, "on paper, the needle is away from the stitches"
                assert math.dist(lines[-1][1][-1], needle.points[1]) < 5, "the needle isn't threaded"
                needles += 1

        # The loose thread is painted last, and starts at one of the loops.
        loops = [point for it in paths if it.colour == LOOPS for point in it.points]
        if loops and is_on_sheet(start := lines[-1][1][0]):
            hems += min(math.dist(start, it) for it in loops) < 5

    assert needles == 1, "the needle isn't on any sheet"
    assert hems == 1, "the thread doesn't run from his hem"


def open_at_were(tab, width, height):
    tab.resize(width, height)
    tab.visit()
    tab.set_slider(".bar input", 200)
    assert tab.ask(".word:has(.strand)", "it.dataset.word")[-2:] == ["rivals", "were"]
