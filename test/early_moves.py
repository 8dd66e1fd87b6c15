#!/usr/bin/env python3
"""Nothing that's done while the save is being recovered costs the harbor, short of a yes."""
from support.chromium import expect, new_profile
from support.crash import WATCH_DISK, expect_to_last, play_and_crash
from support.game import open_harbor, open_page, open_second_puzzle, remove_first_ladder
from support.links import SMALL_TOWN

with new_profile() as profile, open_page(profile, spy=WATCH_DISK) as page:
    moves = [lambda page: page.build_after(3), open_harbor, remove_first_ladder]
    play_and_crash(page, moves, moves_kept=1)
    page.press_button("Clear")
    assert page.texts(".stock") == ["3 left"]
    page.evaluate("recover()")
    open_harbor(page)
    expect_to_last(page, ("The Open Harbor", "29 of 74"))

# Between them, these save in every way that the game can. Without a crash, none of it may be lost.
for moves_kept, outcome in [(0, "29 of 74"), (1, "29 of 74"), (2, "0 of 0")]:
    print(f"{moves_kept} of 2 moves outlast the crash, and then there's every kind of move")
    with new_profile() as profile, open_page(profile, spy=WATCH_DISK) as page:
        play_and_crash(page, [open_harbor, remove_first_ladder], moves_kept)
        open_second_puzzle(page)
        open_harbor(page)
        page.press_in("#town", "ArrowRight", "ArrowRight", "Delete")
        for label in ["Undo", "Redo"]:
            page.press_in(f"[aria-label={label}]", "Enter")
        for label in ["Clear", "Clear it"]:
            page.press_button(label)
        assert page.score() == "0 of 0"
        page.evaluate("recover()")
        if moves_kept == 2:
            expect(lambda: page.evaluate("writes > 0"), True)
        expect_to_last(page, ("The Open Harbor", outcome))

# Clear asks even while the page knows of no harbor town.
for answer, outcome in [("Keep it", "29 of 74"), ("Clear it", "0 of 0")]:
    with new_profile() as profile, open_page(profile, spy=WATCH_DISK) as page:
        play_and_crash(page, [open_harbor, remove_first_ladder], moves_kept=1)
        page.press_button("Clear")
        page.evaluate("recover()")
        expect(page.score, "29 of 74")
        page.press_button(answer)
        expect_to_last(page, ("The Open Harbor", outcome))

# A link's recovery goes to a puzzle while Clear is asking. Its yes is still about the harbor.
with new_profile() as profile, open_page(profile, spy=WATCH_DISK) as page:
    moves = [open_harbor, remove_first_ladder, open_second_puzzle]
    play_and_crash(page, moves, moves_kept=1, address=SMALL_TOWN)
    page.press_button("Clear")
    page.evaluate("recover()")
    expect(lambda: page.texts("#level"), ["2. The Bowl"])
    for label in ["Clear it", "Keep mine"]:
        page.press_button(label)
    expect_to_last(page, ("The Open Harbor", "0 of 0"))
