#!/usr/bin/env python3
"""Prints bin cards, and reads the sheets."""
import itertools
import random
import re
import sys

sys.dont_write_bytecode = True
from support import chromium, floors, paper

PAPERS = ["Letter", "A4"]


def printed(tab, size):
    tab.click("Bin cards")
    return paper.sheets_of(tab.print_to_pdf(size))


def written(codes):
    digits = 3 if codes[0] % 100 == 0 and codes[1] % 100 == 99 else 5
    return "–".join(dict.fromkeys(f"{code:05}"[:digits] for code in codes))


def card(top, ranges):
    return [*top, *map(written, ranges), "To the North truck"]


def find_whole_card(sheets, table, number, ranges, destination):
    """Returns the numbers of the sheets that one bin's card is on, and fails if it isn't whole."""
    assert [run for sheet in sheets for run in sheet if run in ranges] == ranges, (ranges, sheets)
    used = [i for i, sheet in enumerate(sheets) if any(run in ranges for run in sheet)]
    for count, sheet in enumerate((sheets[i] for i in used), 1):
        part = [f"Part {count} of {len(used)}"] if len(used) > 1 else []
        here = [run for run in sheet if run in ranges]
        words = " ".join([f"{table} · Bin {number}", *part, *here, destination])
        assert paper.says(sheet, words), (words, sheet)

        # However the heading wraps, its last line ends with the bin, and the part has its own line.
        heading, *rest = sheet[:sheet.index(here[0])][-1 - len(part):]
        assert heading.split()[-2:] == ["Bin", str(number)] and rest == part, sheet
    return used


def check_every_card_is_whole(tables, trucks):
    """Prints a scheme, and finds each bin's card wherever it falls. No two bins may have the same
    range, so that each tells whose card it's on."""
    with chromium.open_tab() as tab:
        tab.open_scheme(floors.scheme(tables, [(name, []) for name in trucks]))
        for size in PAPERS:
            sheets = printed(tab, size)
            assert not any(paper.SPOILED in run for sheet in sheets for run in sheet), sheets

            table_on = {}
            for table, bins in tables:
                for number, (label, truck) in enumerate(bins, 1):
                    destination = f"To the {trucks[truck - 1]} truck" if truck else "Not wired"
                    ranges = [written(it) for it in label]
                    for sheet in find_whole_card(sheets, table, number, ranges, destination):
                        assert table_on.setdefault(sheet, table) == table, "two tables share a sheet"
            assert len(table_on) == len(sheets), "a sheet has no codes"


def check_exact_sheets(table, labels, expected):
    """Prints one table's cards, and compares every line of every sheet with `expected`. Each
    labeled bin goes to North. On the screen it has one card, with no part number."""
    with chromium.open_tab() as tab:
        tab.open_scheme(floors.scheme([(table, [(it, 1 if it else None) for it in labels])],
                                      [("North", [floors.areas(0, 999)])]))
        for size in PAPERS:
            sheets = printed(tab, size)
            assert sheets == expected, sheets
        assert [text.splitlines() for text in tab.texts(".bin-card")] == [
            card([f"{table} · Bin {number}"], label)
            for number, label in enumerate(labels, 1) if label]


def the_example_takes_five_sheets():
    with chromium.open_tab() as tab:
        for size in PAPERS:
            sheets = printed(tab, size)
            assert [sum(" · Bin " in run for run in sheet) for sheet in sheets] == [3, 3, 2, 2, 3]
            on_screen = "\n".join(tab.texts(".bin-card"))
            assert "".join(sum(sheets, [])) == re.sub("\n+", "", on_screen), sheets


def long_cards_are_whole():
    label = [floors.areas(20 * i, 20 * i + 9) for i in range(43)]
    codes = [(code, code) for code in range(90_000, 90_400, 2)]
    for labels in [[label[:18]], [label], [codes], [label, codes]]:
        check_every_card_is_whole([("Intake", [(it, 1) for it in labels])], ["North"])


def a_part_names_its_bin():
    label = [floors.areas(20 * i, 20 * i + 9) for i in range(43)]
    check_exact_sheets("Intake", [label], [
        card(["Intake · Bin 1", "Part 1 of 2"], label[:26]),
        card(["Intake · Bin 1", "Part 2 of 2"], label[26:])])
    check_exact_sheets("Intake", [label[:26]], [card(["Intake · Bin 1"], label[:26])])

    eleven, twelve = [floors.areas(900, 909)], [floors.areas(910, 919)]
    check_exact_sheets("Intake", [label[:27], *[[]] * 9, eleven, twelve], [
        card(["Intake · Bin 1", "Part 1 of 2"], label[:26]),
        card(["Intake · Bin 1", "Part 2 of 2"], label[26:27])
        + card(["Intake · Bin 11"], eleven) + card(["Intake · Bin 12"], twelve)])

    codes = [(code, code) for code in range(90_000, 90_800, 2)]
    check_exact_sheets("Intake", [codes], [
        card(["Intake · Bin 1", f"Part {i + 1} of 16"], codes[26 * i:][:26]) for i in range(16)])

    table = "Northeastern overflow table by loading dock 7"
    check_exact_sheets(table, [label], [
        card([f"{table} · Bin 1", "Part 1 of 2"], label[:22]),
        card([f"{table} · Bin 1", "Part 2 of 2"], label[22:])])


def any_heading_names_its_bin():
    """Names grow a letter at a time, so a line ends at each place in the heading, on a narrow card,
    a wide one and one in parts. The bins' numbers have one digit or two."""
    codes = ((code, code) for code in range(0, 100_000, 2))
    tables = []
    for length in range(1, 81):
        name = ("Northeastern overflow table by loading dock 7 " * 2)[:length - 1] + "1"
        labels = [[]] * (length % 12) + [list(itertools.islice(codes, n)) for n in [1, 15, 29]]
        tables.append((name, [(label, 1) for label in labels]))
    check_every_card_is_whole(tables, ["North"])


def any_card_is_whole(seed):
    """Labels of every length up to 60, with the widest ranges too, under short and long names."""
    draw = random.Random(seed)
    starts = iter(range(0, 100_000, 50))

    def label(count):
        return [(first, first + draw.choice([0, 25])) for first in itertools.islice(starts, count)]

    def name(number):
        word = draw.choice(["Dock", "Northeastern", "WWWWWWW", "W" * 30])
        return f"{number} " + (f"{word} " * 30)[:draw.choice([4, 4, 20, 60, 120])].strip()

    lengths = draw.sample(range(1, 61), 60)
    tables = [(name(i), [(label(lengths.pop()), draw.choice([None, *range(1, 9)]))
                         for _ in range(4)]) for i in range(15)]
    check_every_card_is_whole(tables, [name(i) for i in range(8)])


the_example_takes_five_sheets()
long_cards_are_whole()
a_part_names_its_bin()
any_heading_names_its_bin()
for seed in range(2):
    any_card_is_whole(seed)
