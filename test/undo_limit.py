#!/usr/bin/env python3
"""Undo keeps the last 1,000 steps. A page test would take minutes to press this many keys."""
from support.chromium import new_profile
from support.game import open_harbor, open_page

QUAY, WATER = "Column 4: Quay, to become water", "Column 4: Water, to become quay"


def repeat_key(page, times, **key):
    """A real key waits for a frame, so these are made in the page."""
    event = f"new KeyboardEvent('keydown', {{ ...{key}, bubbles: true, cancelable: true }})"
    page.evaluate(f"for (let i = 0; i < {times}; i++) town.dispatchEvent({event})")
    page.settle()


def can_undo(page):
    return page.texts("[aria-label=Undo]:enabled") != []


with new_profile() as profile, open_page(profile) as page:
    open_harbor(page)
    page.press_in("#town", "s", *["ArrowRight"] * 4)
    repeat_key(page, 1001, key="Enter")
    assert page.texts("#cursor") == [QUAY]
    repeat_key(page, 999, key="z", ctrlKey=1)
    assert page.texts("#cursor") == [WATER] and can_undo(page)
    repeat_key(page, 1, key="z", ctrlKey=1)
    assert page.texts("#cursor") == [QUAY] and not can_undo(page)
