#!/usr/bin/env python3
"""If the recovery was given up, a puzzle's link opens, but only a move replaces the save."""
from support.chromium import expect, new_profile
from support.crash import WATCH_DISK, crash_and_visit, expect_to_last, play_and_crash
from support.game import open_harbor, open_page, remove_first_ladder
from support.links import STREET_PUZZLE, STREET_TITLE

with new_profile() as profile, open_page(profile, spy=WATCH_DISK) as page:
    play_and_crash(page, [open_harbor, remove_first_ladder], moves_kept=0, address=STREET_PUZZLE)
    expect(lambda: page.texts("#level"), [STREET_TITLE])
    assert page.texts("dialog") == []
    page.reload()
    expect(lambda: page.evaluate("location.search"), "")
    expect_to_last(page, (STREET_TITLE, "7 of 14"))
    open_harbor(page)
    expect(page.score, "29 of 74")

with new_profile() as profile, open_page(profile) as page:
    crash_and_visit(page, {}, STREET_PUZZLE)
    expect(lambda: page.texts("#level"), [STREET_TITLE])
    page.build_after(11)
    expect_to_last(page, (STREET_TITLE, "12 of 14"))
