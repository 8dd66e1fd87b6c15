#!/usr/bin/env python3
"""A link asks if the recovery was given up, and the town that's kept is there after a reload."""
from support.chromium import expect, new_profile
from support.crash import MOVES, WATCH_DISK, crash_and_visit, play
from support.game import open_page
from support.links import SMALL_TOWN

with new_profile() as profile, open_page(profile, spy=WATCH_DISK) as page:
    crash_and_visit(page, play(page, MOVES[:2])[0], SMALL_TOWN)
    page.press_button("Keep mine")
    page.reload()
    page.press_button("Free build")
    expect(page.score, "29 of 74")

print("nor is it lost to a change of level or a move in another, once the disk is back")
with new_profile() as profile, open_page(profile, spy=WATCH_DISK) as page:
    crash_and_visit(page, play(page, MOVES[:2])[0], SMALL_TOWN)
    page.press_button("Keep mine")
    page.evaluate("recover()")
    play(page, [MOVES[2], lambda page: page.build_after(3)])
    page.reload()
    page.press_button("Free build")
    expect(page.score, "29 of 74")
