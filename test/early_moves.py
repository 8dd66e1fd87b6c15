#!/usr/bin/env python3
"""Nothing that's done while the save is being recovered costs the harbor, short of a yes."""
from support.chromium import expect, new_profile, open_page
from support.crash import MOVES, WATCH_DISK, crash_and_visit, expect_to_last, play

with new_profile() as profile, open_page(profile, spy=WATCH_DISK) as page:
    crash_and_visit(page, play(page, [lambda page: page.build_after(3), *MOVES[:2]])[1], "/")
    page.press_button("Clear")
    assert page.texts(".stock") == ["3 left"]
    page.evaluate("recover()")
    page.press_button("Free build")
    expect_to_last(page, ("The Open Harbor", "29 of 74"))
