#!/usr/bin/env python3
"""The shore comes back after a crash, and the fullest harbor can be dug away and brought back."""
from support.chromium import expect, new_profile
from support.crash import WATCH_DISK, expect_to_last, play_and_crash
from support.game import open_harbor, open_page, open_second_puzzle
from support.links import SMALL_TOWN, town_link


def read_shore(page):
    """Walks along it with the Shore tool, from a page that has just been loaded."""
    page.press_in("#town", "s")
    shore = ""
    for _ in range(12):
        page.press_in("#town", "ArrowRight")
        shore += "_" if ": Quay" in page.texts("#cursor")[0] else "~"
    return shore


def fill_fourth_column(page):
    page.press_in("#town", "s", *["ArrowRight"] * 4, "Enter")


# A link's recovery brings the shore back, and goes to a puzzle, while Clear is asking.
for answer, outcome in [("Keep it", "34 of 74"), ("Clear it", "0 of 0")]:
    with new_profile() as profile, open_page(profile, spy=WATCH_DISK) as page:
        moves = [open_harbor, fill_fourth_column, open_second_puzzle]
        play_and_crash(page, moves, moves_kept=1, address=SMALL_TOWN)
        page.press_button("Clear")
        page.evaluate("recover()")
        expect(lambda: page.texts("#level"), ["2. The Bowl"])
        for label in [answer, "Keep mine"]:
            page.press_button(label)
        if answer == "Keep it":
            open_harbor(page)
        expect_to_last(page, ("The Open Harbor", outcome))
        assert read_shore(page) == "____~~______"

# Every cell has a block, and every home and shop is on the first story.
FULLEST = town_link("]RRRRRRRRRR[ " * 4 + "]1234btfhmj[", "____________")
with new_profile() as profile, open_page(profile, FULLEST) as page:
    expect(page.score, "84 of 84")
    page.press_in("#town", "s", *["ArrowRight", "Enter"] * 12)
    assert page.score() == "0 of 0"
    page.press_in("[aria-label=Undo]", *["Enter"] * 12)
    expect_to_last(page, ("The Open Harbor", "84 of 84"))
    assert read_shore(page) == "____________"
