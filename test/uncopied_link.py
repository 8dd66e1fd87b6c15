#!/usr/bin/env python3
"""Where the browser won't copy a link, Share shows it, selected, until the player closes it."""
from support.chromium import expect, new_profile, site_address
from support.game import open_page
from support.links import SMALL_TOWN, STREET, STREET_PUZZLE, STREET_TITLE, town_link

REFUSE = "navigator.clipboard.writeText = () => Promise.reject(new DOMException())"
NO_CLIPBOARD = "delete Navigator.prototype.clipboard; document.execCommand = () => false"
REFUSE_LATER = """
  const answer = new Promise((_, reject) => window.refuse = reject)
  navigator.clipboard.writeText = () => answer
"""

SPEED_UP_TIMERS = """{
  const wait = setTimeout
  window.setTimeout = (then, time, ...rest) => wait(then, time / 30, ...rest)
}"""

FITS = """{
  const [page, dialog, field] = document.querySelectorAll("html, dialog, textarea")
  const box = dialog.getBoundingClientRect()
  box.left >= 0 && box.right <= 320 && box.top >= 0 && box.bottom <= 568
    && [page, dialog, field].every(e => e.scrollWidth <= e.clientWidth)
    && [dialog, field].every(e => e.scrollHeight <= e.clientHeight)
}"""


def selection(page):
    return page.evaluate("getSelection().toString()")


link = site_address() + SMALL_TOWN

# By touch, on a small phone.
with new_profile() as profile, open_page(profile, SMALL_TOWN, spy=REFUSE) as page:
    page.use_screen(320, 568)
    expect(page.score, "14 of 14")
    page.evaluate(SPEED_UP_TIMERS)
    page.tap(".controls > :nth-child(4)")
    expect(lambda: selection(page), link)
    assert page.evaluate(FITS) and "copy by hand" in page.texts("dialog p")[0]
    page.evaluate("new Promise(resolve => setTimeout(resolve, 61_000))")
    assert selection(page) == link
    for target in ["html", "textarea"]:
        page.tap(target, inset=8)
    expect(lambda: selection(page), link)
    page.tap("dialog button")
    expect(lambda: page.texts("dialog"), [])

# By the keyboard, in another browser, which has no clipboard at all.
with new_profile() as profile, open_page(profile, SMALL_TOWN, spy=NO_CLIPBOARD) as page:
    expect(page.score, "14 of 14")
    for close in [lambda: page.press_button("Close"), lambda: page.press_in(":focus", "Escape")]:
        page.press_button("Share")
        expect(lambda: selection(page), link)
        assert page.evaluate("document.activeElement.ariaLabel") == "Link to this town"
        close()
        expect(lambda: (page.texts("dialog"), page.texts(":focus")), ([], ["Share"]))

# The link is to the town as it was at the last press, however late the browser answers.
with new_profile() as profile, open_page(profile, SMALL_TOWN, spy=REFUSE_LATER) as page:
    expect(page.score, "14 of 14")
    page.press_in("#town", "ArrowRight", "Delete")
    for label in ["Undo", "Redo"]:
        page.press_button("Share")
        page.press_in(f"[aria-label={label}]", "Enter")
    page.evaluate("refuse()")
    expect(lambda: (selection(page), page.score()), (link, "10 of 10"))

# A puzzle's link is longer, and shows whole too, from Share and from the maker.
with new_profile() as profile, open_page(profile, STREET_PUZZLE, spy=REFUSE) as page:
    page.use_screen(320, 568)
    page.press_button("Share")
    expect(lambda: selection(page), site_address() + STREET_PUZZLE)
    assert page.evaluate(FITS) and page.texts("dialog h2") == ["Share this puzzle"]

    page.visit(town_link(STREET))
    page.press_button("Make a puzzle")
    for steps in [8, 1, 2]:
        page.build_after(steps)
    page.press_in("[aria-label='Balcony spares']")
    page.call("Input.dispatchKeyEvent", type="keyDown", key="1", text="1")
    page.press_in("input")
    page.call("Input.insertText", text=STREET_TITLE)
    page.press_button("Send puzzle")
    expect(lambda: selection(page), site_address() + STREET_PUZZLE)
