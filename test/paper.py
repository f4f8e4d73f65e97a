#!/usr/bin/env -S python3 -B
"""Prints the usual speech, from a wide window and from a phone's."""
from chromium import open_tab
from needle import A4, A4_ON_ITS_SIDE, check_paper, check_screen, open_at_were

with open_tab() as tab:
    for window in [(1280, 720), (390, 800)]:
        open_at_were(tab, *window)
        for paper in [A4, A4_ON_ITS_SIDE]:
            check_paper(tab, paper)
            check_screen(tab)
