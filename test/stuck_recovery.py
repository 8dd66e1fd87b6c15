#!/usr/bin/env python3
"""A link asks if the recovery was given up, and the town that's kept is there after a reload."""
from support.chromium import expect, new_profile
from support.crash import WATCH_DISK, play, play_and_crash
from support.game import open_harbor, open_page, open_second_puzzle, remove_first_ladder
from support.links import SMALL_TOWN

with new_profile() as profile, open_page(profile, spy=WATCH_DISK) as page:
    play_and_crash(page, [open_harbor, remove_first_ladder], moves_kept=0, address=SMALL_TOWN)
    page.press_button("Keep mine")
    page.reload()
    open_harbor(page)
    expect(page.score, "29 of 74")

print("nor is it lost to a change of level or a move in another, once the disk is back")
with new_profile() as profile, open_page(profile, spy=WATCH_DISK) as page:
    play_and_crash(page, [open_harbor, remove_first_ladder], moves_kept=0, address=SMALL_TOWN)
    page.press_button("Keep mine")
    page.evaluate("recover()")
    play(page, [open_second_puzzle, lambda page: page.build_after(3)])
    page.reload()
    open_harbor(page)
    expect(page.score, "29 of 74")
