#!/usr/bin/env python3
"""If the recovery was given up, a puzzle's link opens, but only a move replaces the save."""
from support.chromium import expect, new_profile
from support.crash import MOVES, WATCH_DISK, crash_and_visit, expect_to_last, play
from support.game import open_page
from support.links import STREET_PUZZLE, STREET_TITLE

with new_profile() as profile, open_page(profile, spy=WATCH_DISK) as page:
    crash_and_visit(page, play(page, MOVES[:2])[0], STREET_PUZZLE)
    expect(lambda: page.texts("#level"), [STREET_TITLE])
    assert page.texts("dialog") == []
    page.reload()
    expect(lambda: page.evaluate("location.search"), "")
    expect_to_last(page, (STREET_TITLE, "7 of 14"))
    page.press_button("Free build")
    expect(page.score, "29 of 74")

with new_profile() as profile, open_page(profile) as page:
    crash_and_visit(page, {}, STREET_PUZZLE)
    expect(lambda: page.texts("#level"), [STREET_TITLE])
    page.build_after(11)
    expect_to_last(page, (STREET_TITLE, "12 of 14"))
