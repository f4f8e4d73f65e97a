#!/usr/bin/env -S python3 -B
"""Prints a speech that's so long that the needle and the hem can be on different sheets."""
import urllib.parse
import zlib

from chromium import open_tab
from needle import A4_ON_ITS_SIDE, A5, LETTER, check_paper, check_screen


def link_to_long_speech():
    says = "My wife heard this speech forty times, and laughed at it once. Then she went home."
    guests = [it for name in ["W" * 12, "Bo", "Cy"] for it in [("who", name), ("says", says)]]
    query = urllib.parse.urlencode([("v", 1), ("legs", 10), ("rows", 45), ("ramble", 10), *guests])
    return f"#{query}&check={zlib.crc32(query.encode()):08x}"


with open_tab() as tab:
    for window in [(1280, 720), (390, 800)]:
        tab.resize(*window)
        tab.visit(link_to_long_speech())
        assert len(tab.boxes(".alterations")) == 3
        for notch, paper in [(20, A5), (390, A4_ON_ITS_SIDE), (390, LETTER)]:
            tab.set_slider(".bar input", notch)
            check_paper(tab, paper)
            check_screen(tab)
