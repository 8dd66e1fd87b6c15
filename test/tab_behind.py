#!/usr/bin/env python3
"""A tab that's behind the others loses no move, and costs them none."""
import json
import time

from support.chromium import expect, new_profile
from support.crash import MOVES, WATCH_DISK, crash_and_visit, play
from support.game import open_page
from support.links import puzzle_link

# The tab goes on seeing these texts and its own writes, and nobody else does, until `catch_up`.
LAG = """(texts => {
  const { getItem, setItem } = Storage.prototype, writes = []
  Storage.prototype.getItem = key => texts[key] ?? null
  Storage.prototype.setItem = (key, text) => writes.push([key, texts[key] = text])
  window.catch_up = () => {
    Object.assign(Storage.prototype, { getItem, setItem })
    for (const write of writes) localStorage.setItem(...write)
  }
})"""

print("a move that's made before the page can save outlasts another tab's link")
with new_profile() as profile, open_page(profile, spy=WATCH_DISK) as page:
    crash_and_visit(page, play(page, MOVES[:1])[1], "/")
    MOVES[1](page)
    other = page.new_tab()
    other.visit(puzzle_link("a"))
    expect(lambda: other.evaluate("location.search"), "")
    page.call("Page.bringToFront")
    page.press_button("Puzzles")
    expect(lambda: (page.texts(".friends bdi"), page.score()), (["a"], "29 of 74"))
    page.evaluate("recover()")
    other.call("Page.bringToFront")
    other.press_button("Free build")
    expect(other.score, "29 of 74")

print("a tab that sees the disk ahead of the texts, as after a crash, takes no move back")
with new_profile() as profile, open_page(profile, spy=WATCH_DISK) as page:
    texts = play(page, MOVES[:2])[1]
    other = page.new_tab(spy=f"{LAG}({json.dumps(texts)})")
    other.visit("/")
    expect(other.score, "29 of 74")
    page.call("Page.bringToFront")
    play(page, [lambda page: page.press_in("[aria-label=Undo]", "Enter")])
    other.evaluate("catch_up()")
    time.sleep(1)
    assert page.score() == "34 of 74" and page.texts("[aria-label=Redo]:enabled")
    later = page.new_tab()
    later.visit("/")
    expect(later.score, "34 of 74")
