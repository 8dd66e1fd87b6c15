#!/usr/bin/env python3
"""Blocks and stars outlast a browser that's killed."""
import time

from support.chromium import expect, new_profile
from support.game import open_page

with new_profile() as profile:
    with open_page(profile) as page:
        # Chromium puts a first change to localStorage on disk in 5 seconds, and the next in 60.
        page.build_after(3)
        time.sleep(7)
        page.build_after(1)
        page.build_after(2)
        assert len(page.texts(".met")) == 3
        time.sleep(10)

    with open_page(profile) as page:
        expect(lambda: (page.texts(".stock"), len(page.texts(".met"))), (["0 left"], 3))
