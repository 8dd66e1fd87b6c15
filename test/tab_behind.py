#!/usr/bin/env python3
"""A tab that's behind the others loses no move, and costs them none."""
import json
import time

from support.chromium import expect, new_profile
from support.crash import WATCH_DISK, play, play_and_crash
from support.game import open_harbor, open_page, remove_first_ladder
from support.links import puzzle_link

# The tab goes on seeing these texts and its own writes, and nobody else does, until `catch_up`.
LAG = """(texts => {
  const { getItem, setItem } = Storage.prototype, writes = []
  Storage.prototype.getItem = key => texts[key] ?? null
  Storage.prototype.setItem = (key, text) => writes.push([key, texts[key] = text])
  window.catch_up = () => {
    Object.assign(Storage.prototype, { getItem, setItem })
    for (const write of writes) localStorage.setItem(...write)
  }
})"""

print("a move that's made before the page can save outlasts another tab's link")
with new_profile() as profile, open_page(profile, spy=WATCH_DISK) as page:
    play_and_crash(page, [open_harbor], moves_kept=1)
    remove_first_ladder(page)
    other = page.new_tab()
    other.visit(puzzle_link("a"))
    expect(lambda: other.evaluate("location.search"), "")
    page.call("Page.bringToFront")
    page.press_button("Puzzles")
    expect(lambda: (page.texts(".friends bdi"), page.score()), (["a"], "29 of 74"))
    page.evaluate("recover()")
    other.call("Page.bringToFront")
    open_harbor(other)
    expect(other.score, "29 of 74")

print("a tab that sees the disk ahead of the texts, as after a crash, takes no move back")
with new_profile() as profile, open_page(profile, spy=WATCH_DISK) as page:
    _, before_removal, _ = play(page, [open_harbor, remove_first_ladder])
    other = page.new_tab(spy=f"{LAG}({json.dumps(before_removal)})")
    other.visit("/")
    expect(other.score, "29 of 74")
    page.call("Page.bringToFront")
    play(page, [lambda page: page.press_in("[aria-label=Undo]", "Enter")])
    other.evaluate("catch_up()")
    time.sleep(1)
    assert page.score() == "34 of 74" and page.texts("[aria-label=Redo]:enabled")
    later = page.new_tab()
    later.visit("/")
    expect(later.score, "34 of 74")
