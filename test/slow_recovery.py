#!/usr/bin/env python3
"""Whatever a crash took, and however late it comes back, a link does what it does without one."""
from support.chromium import new_profile
from support.crash import WATCH_DISK, crash_and_visit, expect_to_last, play_and_crash
from support.game import open_harbor, open_page, open_second_puzzle, remove_first_ladder
from support.links import SMALL_TOWN, STREET_PUZZLE

change_harbor = [open_harbor, remove_first_ladder]
for moves, answer, outcome in [
    ([open_harbor], None, ("The Open Harbor", "14 of 14")),
    (change_harbor, "Open it", ("The Open Harbor", "14 of 14")),
    (change_harbor, "Keep mine", ("The Open Harbor", "29 of 74")),
    ([*change_harbor, open_second_puzzle], "Keep mine", ("2. The Bowl", "12 of 14")),
]:
    for moves_kept in range(len(moves) + 1):
        print(f"{moves_kept} of {len(moves)} moves outlast the crash, and the answer is {answer}")
        with new_profile() as profile, open_page(profile, spy=WATCH_DISK) as page:
            play_and_crash(page, moves, moves_kept, address=SMALL_TOWN)

            # Until the player has been asked, a reload mustn't lose the link.
            page.settle()
            assert "town" in page.evaluate("location.search"), "the link has gone from the address"
            page.evaluate("recover()")
            if answer:
                page.press_button(answer)
            expect_to_last(page, outcome)

print("a link that can't be read says so without waiting for the recovery")
for subject, address in [("town", SMALL_TOWN), ("puzzle", STREET_PUZZLE)]:
    with new_profile() as profile, open_page(profile) as page:
        crash_and_visit(page, {}, address[:-9])
        page.settle()
        assert f"The {subject} in that link couldn't be read." in page.texts("main")[0]
