#!/usr/bin/env python3
"""A puzzle's link that's the first thing opened after a crash opens, and costs nothing else."""
import time

from support.chromium import expect, new_profile
from support.crash import MOVES, WATCH_DISK, crash_and_visit, expect_to_last, play
from support.game import open_page
from support.links import STREET_PUZZLE, STREET_TITLE


def expect_puzzle_and_harbor(page, score):
    expect_to_last(page, (STREET_TITLE, score))
    page.press_button("Free build")
    expect(page.score, "29 of 74")


with new_profile() as profile:
    with open_page(profile, spy=WATCH_DISK) as page:
        play(page, MOVES[:2])
        time.sleep(3)

    with open_page(profile, STREET_PUZZLE) as page:
        expect_puzzle_and_harbor(page, "7 of 14")

# Then open the puzzle, and build a balcony that gets the shop its double score.
moves = [
    *MOVES[:2],
    lambda page: page.visit(STREET_PUZZLE),
    lambda page: page.build_after(11),
]
for moves_kept in [0, 2, 3]:
    print(f"{moves_kept} of 4 moves outlast the crash")
    with new_profile() as profile, open_page(profile, spy=WATCH_DISK) as page:
        crash_and_visit(page, play(page, moves)[moves_kept], STREET_PUZZLE)
        page.settle()
        assert "puzzle" in page.evaluate("location.search"), "the link has gone from the address"
        page.evaluate("recover()")
        expect(lambda: page.evaluate("location.search"), "")
        expect_puzzle_and_harbor(page, "12 of 14")

print("a crash doesn't bring back a puzzle that was forgotten")
with new_profile() as profile, open_page(profile, spy=WATCH_DISK) as page:
    forget = lambda page: [page.press_button(label) for label in ["Puzzles", "Forget", "Forget it"]]
    crash_and_visit(page, play(page, [moves[2], forget])[1], "/")
    assert page.texts("#level") == [STREET_TITLE]
    page.evaluate("recover()")
    expect_to_last(page, ("1. The Underside", "7 of 14"))
