#!/usr/bin/env python3
"""Tabs that save at the same moment lose nothing of one another's levels."""
import time

from support.chromium import expect, new_profile
from support.crash import crash_and_visit
from support.game import open_harbor, open_page
from support.links import SMALL_TOWN, puzzle_link, town_link
from support.tabs import SLOW_WRITES, follow_at_once, slow_tab

TITLES = ["a", "b", "c"]

PRESS = """keys => keys.forEach(key =>
  town.dispatchEvent(new KeyboardEvent("keydown", { key, bubbles: true, cancelable: true })))"""


def expect_levels(tabs, titles):
    time.sleep(2)
    expect(lambda: [tab.texts("#level") for tab in tabs], [[title] for title in titles])


def show_harbor(page):
    page.call("Page.bringToFront")
    if "Free build" in page.texts("button"):
        open_harbor(page)


def first_story(page):
    """Walks along the harbor."""
    cells = []
    for keys in [["ArrowLeft"] * 12] + [["ArrowRight"]] * 11:
        page.evaluate(f"({PRESS})({keys}); new Promise(requestAnimationFrame)")
        cells.append(page.texts("#cursor")[0].split(": ")[1])
    return cells


def expect_friends(page):
    page.press_button("Puzzles")
    expect(lambda: sorted(page.texts(".friends bdi")), TITLES)


def build_while_links_load(delay):
    with new_profile() as profile, open_page(profile, town_link("1" + "." * 11, "_" * 12)) as page:
        expect(lambda: page.texts("#level"), ["The Open Harbor"])
        page.reload()
        tabs = [slow_tab(page, delay) for _ in TITLES]
        page.call("Page.bringToFront")
        page.press_in("#town", "ArrowRight")
        follow_at_once(tabs, map(puzzle_link, TITLES))
        for _ in range(11):
            page.evaluate(f"({PRESS})(['ArrowRight', 'Enter'])")
            time.sleep(0.25)
        expect_levels(tabs, TITLES)

        built = ["Home"] + ["Room"] * 11
        expect(lambda: first_story(page), built)
        for label, cells in [("Undo", ["Home"] + ["Empty"] * 11), ("Redo", built)]:
            page.press_in(f"[aria-label={label}]", *["Enter"] * 11)
            assert first_story(page) == cells
        page.reload()
        show_harbor(page)
        expect(lambda: first_story(page), built)
        expect_friends(page)


def open_town_beside_puzzles(delay):
    with new_profile() as profile, open_page(profile) as page:
        tabs = [page.new_tab(), *[slow_tab(page, delay) for _ in TITLES]]
        follow_at_once(tabs, [SMALL_TOWN, *map(puzzle_link, TITLES)])
        expect_levels(tabs, ["The Open Harbor", *TITLES])
        expect(lambda: (tabs[0].texts("dialog"), tabs[0].score()), ([], "14 of 14"))

        later = page.new_tab()
        later.visit("/")
        show_harbor(later)
        assert later.score() == "14 of 14"
        expect_friends(later)


def expect_both_levels(page):
    show_harbor(page)
    assert page.score() == "38 of 74"
    page.press_button("Puzzles")
    assert page.texts(".cards .earned")[0] == "★★★"
    page.press_in(".cards > :first-child", "Enter")
    assert page.score() == "14 of 14"


def play_two_levels(delay):
    with new_profile() as profile, open_page(profile, spy=SLOW_WRITES % delay) as puzzle:
        harbor = slow_tab(puzzle, delay)
        harbor.visit("/")
        show_harbor(harbor)
        harbor.press_in("#town", "s")
        for steps in [(3, 4), (1, 1), (2, 1)]:
            time.sleep(0.5)
            for tab, count in zip([puzzle, harbor], steps):
                tab.evaluate(f"setTimeout({PRESS}, 0, {['ArrowRight'] * count + ['Enter']})")
        time.sleep(2)
        expect(lambda: (puzzle.score(), harbor.score()), ("14 of 14", "38 of 74"))
        assert len(puzzle.texts(".met")) == 3

        later = puzzle.new_tab()
        later.visit("/")
        expect_both_levels(later)

        # Neither tab had seen the other's last move when it saved its own.
        for tab in [puzzle, harbor]:
            tab.call("Page.navigate", url="about:blank")
        crash_and_visit(later, {}, "/")
        later.evaluate("recover()")
        expect(lambda: later.evaluate("localStorage.length > 0"), True)
        expect_both_levels(later)


for case in [build_while_links_load, open_town_beside_puzzles, play_two_levels]:
    for delay in [300, 0]:
        print(f"{case.__name__}, with each write held up for {delay} ms")
        case(delay)
