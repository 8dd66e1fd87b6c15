#!/usr/bin/env python3
"""A link that's the first thing opened after a crash asks, and gives the town that's chosen."""
import time

from support.chromium import expect, new_profile
from support.crash import WATCH_DISK, play
from support.game import open_harbor, open_page, remove_first_ladder
from support.links import SMALL_TOWN

for answer, score in [("Open it", "14 of 14"), ("Keep mine", "29 of 74")]:
    with new_profile() as profile:
        with open_page(profile, spy=WATCH_DISK) as page:
            play(page, [open_harbor])
            assert page.score() == "34 of 74"
            play(page, [remove_first_ladder])
            assert page.score() == "29 of 74"
            time.sleep(3)

        with open_page(profile, SMALL_TOWN) as page:
            expect(lambda: page.texts("dialog h2"), ["Open the town from this link?"])
            page.press_button(answer)
            expect(page.score, score)
            page.reload()
            assert page.score() == score
