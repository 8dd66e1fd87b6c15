#!/usr/bin/env python3
"""The town is drawn again after the browser loses its canvas, as when the GPU is reset."""
import base64
import zlib

from support.chromium import expect, new_profile, open_page

# A machine with no GPU never loses a canvas, so this takes the steps that the HTML standard gives.
LOSE_CANVASES = """
  const pens = new Set()
  const getContext = HTMLCanvasElement.prototype.getContext
  HTMLCanvasElement.prototype.getContext = function (...options) {
    const pen = getContext.apply(this, options)
    pens.add(pen)
    return pen
  }
  window.lose = isLost => [...pens].filter(pen => isLost(pen.canvas)).forEach(pen => {
    pen.reset()
    for (const name of ["contextlost", "contextrestored"]) pen.canvas.dispatchEvent(new Event(name))
  })
"""

# Nobody lives here, so with reduced motion the picture stands still.
SKETCH = b"............ " * 4 + b"Rb=...#T.... ___~~~______"
LINK = "/?town=" + base64.urlsafe_b64encode(SKETCH).decode()


def picture(page):
    return zlib.crc32(page.evaluate("town.toDataURL()").encode())


with new_profile() as profile, open_page(profile, LINK, spy=LOSE_CANVASES) as page:
    expect(lambda: page.texts("#level"), ["The Open Harbor"])
    page.reduce_motion()
    page.settle()
    before = picture(page)
    page.evaluate("lose(canvas => true)")
    page.settle()
    assert picture(page) == before, "the town wasn't drawn again"
