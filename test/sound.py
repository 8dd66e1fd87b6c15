#!/usr/bin/env python3
"""A block and a star each play their notes, and wake suspended audio, unless the page is muted."""
from support.chromium import expect, new_profile
from support.game import open_page

LISTEN = """
  window.notes = []
  const start = OscillatorNode.prototype.start
  OscillatorNode.prototype.start = function (time) {
    window.audio = this.context
    notes.push(Math.round(this.frequency.value))
    start.call(this, time)
  }
"""

with new_profile() as profile, open_page(profile, spy=LISTEN) as page:
    page.build_after(3)
    assert page.evaluate("notes.splice(0)") == [587, 466]
    expect(lambda: page.evaluate("audio.state"), "running")
    page.build_after(1)
    assert page.evaluate("notes.splice(0)") == [523, 659, 784, 1047]
    page.press_in("[aria-label=Mute]", "Enter")
    page.build_after(2)
    assert page.texts(".stock") == ["0 left"] and page.evaluate("notes") == []

for is_muted, wanted in [(False, [523, 659, 784, 1047]), (True, [])]:
    with new_profile() as profile, open_page(profile, spy=LISTEN) as page:
        page.build_after(3)
        expect(lambda: page.evaluate("audio.state"), "running")
        page.evaluate("notes.length = 0; audio.suspend()")
        if is_muted:
            page.press_in("[aria-label=Mute]", "Enter")
        page.build_after(1)
        expect(lambda: page.evaluate("audio.state"), "suspended" if is_muted else "running")
        expect(lambda: page.evaluate("notes"), wanted)
