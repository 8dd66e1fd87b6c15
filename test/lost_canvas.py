#!/usr/bin/env python3
"""Every canvas is drawn again after the browser loses it, as when the GPU is reset."""
import zlib

from support.chromium import expect, new_profile
from support.game import open_page
from support.links import town_link

# A machine with no GPU never loses a canvas, so this takes the steps that the HTML standard gives.
LOSE_CANVASES = """
  const pens = new Set()
  const getContext = HTMLCanvasElement.prototype.getContext
  HTMLCanvasElement.prototype.getContext = function (...options) {
    const pen = getContext.apply(this, options)
    pens.add(pen)
    return pen
  }
  window.lose = isLost => [...pens].filter(pen => isLost(pen.canvas)).forEach(pen => {
    pen.reset()
    for (const name of ["contextlost", "contextrestored"]) pen.canvas.dispatchEvent(new Event(name))
  })
"""

# Nobody lives here, so with reduced motion the picture stands still.
STILL_TOWN = town_link("Rt=...#T....")


def pictures(page):
    page.settle()
    images = page.evaluate("[...document.querySelectorAll('canvas')].map(c => c.toDataURL())")
    return [zlib.crc32(image.encode()) for image in images]


with new_profile() as profile, open_page(profile, STILL_TOWN, spy=LOSE_CANVASES) as page:
    expect(lambda: page.texts("#level"), ["The Open Harbor"])
    page.reduce_motion()
    page.press_in(".intro button", "Enter")
    expect(lambda: page.texts("dialog h2"), ["Choose a puzzle"])
    before = pictures(page)
    for is_lost in ["true", "canvas.isConnected", "!canvas.isConnected"]:
        page.evaluate(f"lose(canvas => {is_lost})")
        spoiled = sum(old != new for old, new in zip(before, pictures(page), strict=True))
        assert spoiled == 0, f"{spoiled} of {len(before)} canvases weren't drawn again"
