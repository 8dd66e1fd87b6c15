#!/usr/bin/env python3
"""A save that's all in one text opens as it was, and outlasts a move and a killed browser."""
import pathlib
import time

from support.chromium import expect, new_profile
from support.crash import WATCH_DISK, play
from support.game import open_page, open_second_puzzle

SAVE = (pathlib.Path(__file__).parent.parent / "site/src/saved_with_friends.json").read_text()


def expect_the_save(page):
    page.press_button("Puzzles")
    expect(lambda: page.texts(".friends bdi"), ["Played", "Dropped"])
    assert page.texts(".cards .earned")[0] == "★★★"
    for card, score in [(".received > .plain", "12 of 14"), (".cards > .plain", "14 of 14")]:
        page.press_in(card, "Enter")
        assert page.score() == score
        page.press_button("Puzzles")
    for label in ["Close", "Free build"]:
        page.press_button(label)
    assert page.score() == "29 of 74"


with new_profile() as profile:
    with open_page(profile, spy=WATCH_DISK) as page:
        page.evaluate(f"localStorage['stet-account/:unsent/progress'] = {SAVE!r}")
        page.reload()
        assert page.texts("#level") == ["Played"]
        expect_the_save(page)
        play(page, [open_second_puzzle, lambda page: page.build_after(3)])
        assert page.texts(".stock") == ["1 left"]
        time.sleep(3)

    with open_page(profile) as page:
        expect_the_save(page)
        open_second_puzzle(page)
        assert page.texts(".stock") == ["1 left"]
