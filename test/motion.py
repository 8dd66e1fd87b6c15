#!/usr/bin/env python3
"""A new star swells, but not for someone who prefers less motion."""
from support.chromium import expect, new_profile
from support.game import open_page

WATCH = """
  window.swellings = 0
  addEventListener("animationstart", event => swellings += event.target.matches(".star"))
"""

with new_profile() as profile, open_page(profile, spy=WATCH) as page:
    page.build_after(3)
    page.build_after(1)
    expect(lambda: page.evaluate("swellings"), 1)
    page.reduce_motion()
    page.build_after(2)
    assert len(page.texts(".met")) == 3 and page.evaluate("swellings") == 1
