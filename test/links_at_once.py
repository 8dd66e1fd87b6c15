#!/usr/bin/env python3
"""Puzzles whose links are opened at the same moment are all kept, and each tab shows its own."""
import time

from support.chromium import Page, expect, new_profile, open_page, puzzle_address, site_address
from support.crash import MOVES, WATCH_DISK, play

TITLES = ["a", "b", "c", "d"]

for _ in range(3):
    with new_profile() as profile, open_page(profile, spy=WATCH_DISK) as page:
        play(page, MOVES[:2])
        page.press_button("Puzzles")
        tabs = [Page(page.process) for _ in TITLES]
        moment = time.time() * 1000 + 500
        for tab, title in zip(tabs, TITLES):
            link = site_address() + puzzle_address(title)
            tab.evaluate(f"setTimeout(() => location = {link!r}, {moment} - Date.now())")

        time.sleep(3)
        page.call("Page.bringToFront")
        expect(lambda: sorted(page.texts(".friends bdi")), TITLES)
        expect(lambda: [tab.texts("#level") for tab in tabs], [[title] for title in TITLES])
        assert page.score() == "29 of 74"
