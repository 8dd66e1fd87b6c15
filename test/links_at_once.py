#!/usr/bin/env python3
"""Puzzles whose links are opened at the same moment are all kept, and each tab shows its own."""
import base64
import time

from support.chromium import STREET_PARCEL, STREET_TITLE
from support.chromium import Page, expect, new_profile, open_page, site_address
from support.crash import MOVES, WATCH_DISK, play

TITLES = ["a", "b", "c", "d"]


def link_to(title):
    parcel = STREET_PARCEL.replace(STREET_TITLE, title)
    return f"{site_address()}/?puzzle={base64.urlsafe_b64encode(parcel.encode()).decode()}"


for _ in range(3):
    with new_profile() as profile, open_page(profile, spy=WATCH_DISK) as page:
        play(page, MOVES[:2])
        page.press_button("Puzzles")
        tabs = [Page(page.process) for _ in TITLES]
        moment = time.time() * 1000 + 500
        for tab, title in zip(tabs, TITLES):
            tab.evaluate(f"setTimeout(() => location = {link_to(title)!r}, {moment} - Date.now())")

        time.sleep(3)
        page.call("Page.bringToFront")
        expect(lambda: sorted(page.texts(".friends bdi")), TITLES)
        expect(lambda: [tab.texts("#level") for tab in tabs], [[title] for title in TITLES])
        assert page.score() == "29 of 74"
