#!/usr/bin/env python3
"""Each way to ask for a context menu removes a block if it points at one, and otherwise nothing."""
import json

from support.chromium import new_profile
from support.game import open_page

# Other browsers and devices aren't here, so this sends their events, placed over column 3, story 1.
ASK_FOR_MENU = """(options => {
  const box = town.getBoundingClientRect()
  const place = { clientX: box.x + box.width * 0.4, clientY: box.y + box.height * 0.42 }
  town.dispatchEvent(new PointerEvent("contextmenu", { bubbles: true, ...place, ...options }))
})"""

REMOVED = ["Column 3, story 1: Empty", "2 left"]
UNCHANGED = ["Column 4, story 1: Balcony", "1 left"]

WAYS = [
    ("a right click", {"pointerType": "mouse", "button": 2}, REMOVED),
    ("a Mac's Control-click", {"pointerType": "mouse", "button": 0, "ctrlKey": True}, REMOVED),
    ("a finger's long press", {"pointerType": "touch", "button": -1}, REMOVED),
    ("a pen's long press", {"pointerType": "pen", "button": -1}, REMOVED),
    ("a key in Chromium", {"pointerType": "mouse", "button": -1}, UNCHANGED),
    ("a key in Firefox", {"pointerType": "", "button": 0}, UNCHANGED),
]

with new_profile() as profile, open_page(profile) as page:
    page.build_after(3)
    page.build_after(1)
    for way, event, wanted in WAYS:
        page.evaluate(f"{ASK_FOR_MENU}({json.dumps(event)})")
        page.settle()
        assert (shown := page.texts("#cursor, .stock")) == wanted, f"{way} left {shown}"
        if wanted == REMOVED:
            page.press_in("#town", "Enter", "ArrowRight")
