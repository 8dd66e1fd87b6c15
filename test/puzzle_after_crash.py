#!/usr/bin/env python3
"""A puzzle's link that's the first thing opened after a crash opens, and costs nothing else."""
import time

from support.chromium import expect, new_profile
from support.crash import WATCH_DISK, expect_to_last, play, play_and_crash
from support.game import open_harbor, open_page, remove_first_ladder
from support.links import STREET_PUZZLE, STREET_TITLE


def follow_link(page):
    page.visit(STREET_PUZZLE)


def double_the_shop(page):
    page.build_after(11)


def forget_puzzle(page):
    for label in ["Puzzles", "Forget", "Forget it"]:
        page.press_button(label)


def expect_puzzle_and_harbor(page, score):
    expect_to_last(page, (STREET_TITLE, score))
    open_harbor(page)
    expect(page.score, "29 of 74")


with new_profile() as profile:
    with open_page(profile, spy=WATCH_DISK) as page:
        play(page, [open_harbor, remove_first_ladder])
        time.sleep(3)

    with open_page(profile, STREET_PUZZLE) as page:
        expect_puzzle_and_harbor(page, "7 of 14")

moves = [open_harbor, remove_first_ladder, follow_link, double_the_shop]
for moves_kept in [0, 2, 3]:
    print(f"{moves_kept} of 4 moves outlast the crash")
    with new_profile() as profile, open_page(profile, spy=WATCH_DISK) as page:
        play_and_crash(page, moves, moves_kept, address=STREET_PUZZLE)
        page.settle()
        assert "puzzle" in page.evaluate("location.search"), "the link has gone from the address"
        page.evaluate("recover()")
        expect(lambda: page.evaluate("location.search"), "")
        expect_puzzle_and_harbor(page, "12 of 14")

print("a crash doesn't bring back a puzzle that was forgotten")
with new_profile() as profile, open_page(profile, spy=WATCH_DISK) as page:
    play_and_crash(page, [follow_link, forget_puzzle], moves_kept=1)
    assert page.texts("#level") == [STREET_TITLE]
    page.evaluate("recover()")
    expect_to_last(page, ("1. The Underside", "7 of 14"))
