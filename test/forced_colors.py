#!/usr/bin/env python3
"""In high contrast, where they all have one color, an earned star still looks different."""
from support.chromium import new_profile
from support.game import open_page

BOXES = "[...document.querySelectorAll('.star')].map(e => e.getBoundingClientRect().toJSON())"


def picture_stars(page):
    pictures = []
    for box in page.evaluate(BOXES):
        clip = {name: box[name] for name in ["x", "y", "width", "height"]}
        pictures.append(page.call("Page.captureScreenshot", clip={**clip, "scale": 1})["data"])
    return pictures


with new_profile() as profile, open_page(profile) as page:
    settings = {"forced-colors": "active", "prefers-reduced-motion": "reduce"}
    page.call("Emulation.setEmulatedMedia", features=[{"name": k, "value": v} for k, v in settings.items()])
    page.settle()
    unearned = picture_stars(page)
    for moves, wanted in [([3, 1], [True, False, False]), ([2], [True, True, True])]:
        for steps in moves:
            page.build_after(steps)
        has_changed = [now != before for now, before in zip(picture_stars(page), unearned)]
        assert has_changed == wanted, has_changed
