#!/usr/bin/env python3
"""However towns' links are timed, each tab shows the town that was sent, or asks."""
import time

from support.chromium import expect, new_profile
from support.game import open_page
from support.links import SMALL_TOWN, town_link
from support.tabs import follow_at_once, slow_tab

SCORES = {"12b": "14 of 14", "1b.": "10 of 10", "12.": "4 of 4"}


def outcome(tab, score):
    if tab.texts("dialog"):
        return "asks"
    return "its own" if tab.texts(".score") == [f"Score {score}"] else "another"


for delay in [1000, 300, 0]:
    print(f"each write is held up for {delay} ms")
    with new_profile() as profile, open_page(profile) as page:
        tabs = {slow_tab(page, delay): score for score in SCORES.values()}
        follow_at_once(tabs, [town_link(row + "." * 9, "_" * 12) for row in SCORES])
        time.sleep(3)
        expect(lambda: sorted(outcome(*each) for each in tabs.items()), ["asks", "asks", "its own"])
        for tab, score in tabs.items():
            if tab.texts("dialog"):
                tab.call("Page.bringToFront")
                tab.press_button("Open it")
                expect(tab.score, score)

# A site that isn't on https has no locks, and a browser that blocks its data refuses them.
for spy in [
    "delete Navigator.prototype.locks; delete window.LockManager",
    "navigator.locks.request = () => Promise.reject(new DOMException('', 'SecurityError'))",
]:
    with new_profile() as profile, open_page(profile, SMALL_TOWN, spy) as page:
        expect(lambda: outcome(page, "14 of 14"), "its own")
