#!/usr/bin/env python3
"""With the browser's font at up to 24, what floats over the town is whole, and covers no cell."""
import itertools
import pathlib

from support.chromium import expect, new_profile
from support.game import open_page
from support.links import SMALL_TOWN, STREET_PUZZLE

SOLVED = (pathlib.Path(__file__).parent.parent / "site/src/saved_progress.json").read_text()

# Some are just past a width at which the styles change, for one of the fonts.
WINDOWS = [(320, 568), (370, 700), (390, 844), (462, 800), (554, 400), (844, 390), (1250, 600)]

# The page itself says which cell a point is in, so this asks it about whatever floats.
FIND_FAULTS = """(async () => {
  const has_cell = async (clientX, clientY) => {
    const event = new PointerEvent("pointermove", { clientX, clientY, bubbles: true })
    town.dispatchEvent(event)
    await new Promise(resolve => setTimeout(resolve))
    return cursor.textContent != ""
  }
  document.querySelector(".stage").scrollIntoView()
  const sky = town.getBoundingClientRect(), faults = []
  const middle = sky.left + sky.width / 2
  if (!await has_cell(middle, sky.top + sky.height / 2 - 20)) faults.push("no cell is found")
  for (const floating of document.querySelectorAll(".controls button, .banner")) {
    const box = floating.getBoundingClientRect()
    const fault = text => faults.push(`${floating.ariaLabel ?? floating.textContent} ${text}`)
    if (box.left < sky.left || box.right > sky.right) fault("is cut off")
    if (box.width < 30 || box.height < 30) fault("is too small")
    if (floating.scrollWidth > floating.clientWidth) fault("overflows")

    // The town is in the middle, so this is the point that's nearest to it.
    const x = Math.min(Math.max(middle, box.left), box.right)
    if (await has_cell(x, box.top) || await has_cell(x, box.bottom)) fault("covers a cell")
  }
  return faults
})()"""


def use_window(page, width, height, font, has_touch=True):
    page.use_screen(width, height, has_touch)
    page.call("Page.setFontSizes", fontSizes={"standard": font})
    expect(lambda: page.evaluate("getComputedStyle(document.documentElement).fontSize"), f"{font}px")
    page.evaluate("new Promise(requestAnimationFrame)")


def check_each_window(page):
    faults = {}
    for size, font, has_touch in itertools.product(WINDOWS, [16, 20, 24], [False, True]):
        use_window(page, *size, font, has_touch)
        if found := page.evaluate(FIND_FAULTS):
            faults[size, font, has_touch] = found
    assert not faults, faults


with new_profile() as profile, open_page(profile, STREET_PUZZLE) as page:
    expect(lambda: page.texts(".stock"), ["4 left"])
    check_each_window(page)
    for width in [320, 390]:
        use_window(page, width, 700, 24)
        page.reload()
        page.build_after(8)
        assert page.texts(".stock") == ["3 left"]
        page.evaluate("document.querySelector('.stage').scrollIntoView()")
        page.tap("[aria-label=Undo]")
        expect(lambda: page.texts(".stock"), ["4 left"])

    page.visit(SMALL_TOWN)
    expect(page.score, "14 of 14")
    check_each_window(page)
    page.press_button("Make a puzzle")
    check_each_window(page)

# The last puzzle is narrow and tall, so it comes nearest to the buttons, and to its banner.
with new_profile() as profile, open_page(profile) as page:
    page.evaluate(f"localStorage.progress = {SOLVED!r}")
    page.reload()
    page.press_button("Puzzles")
    page.press_in(".cards > :nth-child(12)", "Enter")
    assert len(page.texts(".banner")) == 1
    check_each_window(page)
