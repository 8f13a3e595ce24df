#!/usr/bin/env python3
"""Looks at every box of the page for a sideways scroll bar that has nothing to show."""
import sys

sys.dont_write_bytecode = True
from support import chromium, floors

WINDOWS = [(1440, 900), (1180, 820), (1024, 768), (800, 600), (390, 800)]
TABS = ["Workload", "Volumes", "Every code", "Bin cards", "Floor", "Suggestions", "Problems"]

# Text that's in a scrolling box of its own is no reason for an outer one to scroll.
NEEDLESS_SCROLLERS = """{
    const scrolls = box => box == document.documentElement
        || ["auto", "scroll"].includes(getComputedStyle(box).overflowX)
    const textEnd = node => {
        if (node instanceof Element) return scrolls(node) ? 0 : lastTextEnd(node)
        const range = new Range()
        range.selectNode(node)
        return range.getBoundingClientRect().right
    }
    const lastTextEnd = box => Math.max(0, ...[...box.childNodes].map(textEnd))
    const edge = box => box.getBoundingClientRect().left + box.clientLeft + box.clientWidth
        - parseFloat(getComputedStyle(box).paddingRight);

    [...document.querySelectorAll("*")]
        .filter(box => scrolls(box) && box.scrollWidth > box.clientWidth)
        .filter(box => lastTextEnd(box) < edge(box) + 0.5)
        .map(box => box.className || box.tagName)
}"""

# A scroll bar mustn't be got rid of by cutting off what it led to.
CAN_REACH_LAST_COLUMN = """{
    const cell = document.querySelector(".preview tbody td:last-child")
    cell.scrollIntoView({ block: "center" })
    for (let box = cell; box; box = box.parentElement) {
        box.scrollLeft = getComputedStyle(box).overflowX == "hidden" ? 0 : box.scrollWidth
    }
    const { right, top, height } = cell.getBoundingClientRect()
    cell.contains(document.elementFromPoint(right - 2, top + height / 2))
}"""


def check_floor(table_count, name, parcels):
    scheme = floors.scheme([(f"{name} {i}", [([], None)] * 3) for i in range(table_count)],
                           [("North", [floors.areas(0, 999)])], [(floors.areas(1, 1), parcels)])
    with chromium.open_tab() as tab:
        tab.open_scheme(scheme)
        for width, height in WINDOWS:
            tab.resize(width, height)
            for step in [*TABS, "Edit North", "Done", "Plan the floor"]:
                tab.click(step)
                if step == "Plan the floor":
                    tab.wait_for(".preview .steps")
                    tab.finish_animations()
                needless = tab.run(NEEDLESS_SCROLLERS)
                assert not needless, f"{needless} needn't scroll, after {step}, at {width} pixels"
            assert tab.run(CAN_REACH_LAST_COLUMN), f"the last column is lost, at {width} pixels"
            tab.click("Close")


for table_count in [1, 30]:
    for name, parcels in [("Dock", 7), ("Northeastern overflow table " * 4 + "number", 10 ** 9)]:
        check_floor(table_count, name, parcels)
