#!/usr/bin/env python3
"""Every button can be read, including those in the dialogs, the banner and the notices."""
from support.chromium import expect, new_profile
from support.game import open_harbor, open_page
from support.links import SMALL_TOWN, STREET_PUZZLE

FILL_STORAGE = "Storage.prototype.setItem = () => { throw new DOMException('', 'QuotaExceededError') }"

# Each button's label, its color and its background's. A canvas blends the layers and gives RGB.
READ_BUTTONS = """{
  const pen = new OffscreenCanvas(1, 1).getContext("2d")
  const blend = colors => {
    for (pen.fillStyle of ["white", ...colors]) pen.fillRect(0, 0, 1, 1)
    return [...pen.getImageData(0, 0, 1, 1).data.slice(0, 3)]
  }
  const layers = e => e ? [...layers(e.parentElement), getComputedStyle(e).backgroundColor] : []
  Array.from(document.querySelectorAll("button:enabled, select, input"), e =>
    [e.ariaLabel ?? e.textContent, blend([getComputedStyle(e).color]), blend(layers(e))])
}"""


def luminance(rgb):
    linear = [c / 255 / 12.92 if c <= 10 else ((c / 255 + 0.055) / 1.055) ** 2.4 for c in rgb]
    return 0.2126 * linear[0] + 0.7152 * linear[1] + 0.0722 * linear[2]


def is_legible(ink, paper):
    """By WCAG's rule for small text."""
    dark, light = sorted([luminance(ink), luminance(paper)])
    return (light + 0.05) / (dark + 0.05) >= 4.5


def check_buttons(page):
    page.evaluate("document.getAnimations().forEach(fade => fade.finish())")
    faint = [label for label, *colors in page.evaluate(READ_BUTTONS) if not is_legible(*colors)]
    assert not faint, f"these buttons are too faint: {faint}"


with new_profile() as profile, open_page(profile, spy=FILL_STORAGE) as page:
    for steps in [3, 1, 1, 1]:
        page.build_after(steps)
    expect(lambda: "Dismiss" in page.texts("button"), True)
    assert len(page.texts(".met")) == 3
    check_buttons(page)
    for opener in [".intro button:first-of-type", ".intro button:last-of-type"]:
        page.press_in(opener, "Enter")
        check_buttons(page)
        page.press_in("dialog header button", "Enter")
    open_harbor(page)
    page.evaluate("delete Navigator.prototype.clipboard; document.execCommand = () => false")
    for opener, closer in [("Clear", "Keep it"), ("Share", "Close")]:
        page.press_button(opener)
        check_buttons(page)
        page.press_button(closer)

with new_profile() as profile, open_page(profile, STREET_PUZZLE) as page:
    for label in ["Share", "Puzzles", "Forget"]:
        page.press_button(label)
        check_buttons(page)
    page.visit(SMALL_TOWN)
    page.press_button("Make a puzzle")
    check_buttons(page)
