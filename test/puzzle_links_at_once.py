#!/usr/bin/env python3
"""Puzzles whose links are opened at the same moment are all kept, and each tab shows its own."""
import time

from support.chromium import expect, new_profile
from support.crash import WATCH_DISK, play
from support.game import open_harbor, open_page, remove_first_ladder
from support.links import puzzle_link
from support.tabs import follow_at_once

TITLES = ["a", "b", "c", "d"]

for _ in range(3):
    with new_profile() as profile, open_page(profile, spy=WATCH_DISK) as page:
        play(page, [open_harbor, remove_first_ladder])
        page.press_button("Puzzles")
        tabs = [page.new_tab() for _ in TITLES]
        follow_at_once(tabs, map(puzzle_link, TITLES))
        time.sleep(3)
        page.call("Page.bringToFront")
        expect(lambda: sorted(page.texts(".friends bdi")), TITLES)
        expect(lambda: [tab.texts("#level") for tab in tabs], [[title] for title in TITLES])
        assert page.score() == "29 of 74"
