#!/usr/bin/env python3
"""Prints bin cards, and reads the sheets."""
import re
import sys

sys.dont_write_bytecode = True
from support import chromium, floors, paper

PAPERS = ["Letter", "A4"]


def printed(tab, size):
    tab.click("Bin cards")
    return paper.sheets_of(tab.print_to_pdf(size))


def the_example_takes_five_sheets():
    with chromium.open_tab() as tab:
        for size in PAPERS:
            sheets = printed(tab, size)
            assert [sum(" · Bin " in run for run in sheet) for sheet in sheets] == [3, 3, 2, 2, 3]
            on_screen = "\n".join(tab.texts(".bin-card"))
            assert "".join(sum(sheets, [])) == re.sub("\n+", "", on_screen), sheets


def a_long_card_is_whole(count):
    label = [floors.areas(20 * i, 20 * i + 9) for i in range(count)]
    ranges = [f"{20 * i:03}–{20 * i + 9:03}" for i in range(count)]
    with chromium.open_tab() as tab:
        tab.open_scheme(floors.scheme([("Intake", [(label, 1)])], [("North", label)]))
        for size in PAPERS:
            sheets = printed(tab, size)
            assert [run for sheet in sheets for run in sheet if "–" in run] == ranges, sheets
            for number, sheet in enumerate(sheets, 1):
                assert "Intake · Bin 1" in sheet and "To the North truck" in sheet, sheet
                assert len(sheets) == 1 or f"{number} of {len(sheets)}" in sheet, sheet


the_example_takes_five_sheets()
a_long_card_is_whole(18)
a_long_card_is_whole(43)
