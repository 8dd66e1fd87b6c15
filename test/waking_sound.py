#!/usr/bin/env python3
"""However the audio was stopped, and for however long, only the latest move is heard after it."""
from support.chromium import expect, new_profile
from support.game import open_page

# The audio is stopped by `how` as its first notes begin, and nothing can wake it until `release`.
# `heard` lists the notes that sound after that, however long ago they were started.
LISTEN = """
  const tones = []
  const gate = new Promise(resolve => window.release = resolve)
  const { start, stop } = OscillatorNode.prototype
  const { resume } = AudioContext.prototype
  OscillatorNode.prototype.start = function (time) {
    window.audio = this.context
    window.stopped ??= Promise.resolve(audio).then(async first => {
      await first[how]()
      first.stoppedAt = how == "close" ? Infinity : first.currentTime
    })
    tones.push(this)
    start.call(this, time)
  }
  OscillatorNode.prototype.stop = function (time = 0) {
    this.endsAt = time
    stop.call(this, time)
  }
  AudioContext.prototype.resume = function () { return gate.then(() => resume.call(this)) }
  window.heard = () => tones
    .filter(tone => tone.endsAt > (tone.context.stoppedAt ?? 0))
    .map(tone => Math.round(tone.frequency.value))
"""

BLOCK, ONE_STAR = [587, 466], [523, 659, 784, 1047]
MOVES = {
    "build": lambda page: page.build_after(1),
    "remove": lambda page: page.press_in("#town", "Delete"),
    "undo": lambda page: page.press_in("[aria-label=Undo]", "Enter"),
    "mute": lambda page: page.press_in("[aria-label=Mute]", "Enter"),
}

for how, moves, wanted in [
    ("suspend", "build", ONE_STAR),
    ("suspend", "build remove", BLOCK),
    ("suspend", "build remove undo", BLOCK),
    ("suspend", "build mute", []),
    ("close", "build", ONE_STAR),
]:
    print(f"{how}, and then {moves}")
    with new_profile() as profile, open_page(profile, spy=LISTEN) as page:
        page.evaluate(f"window.how = {how!r}")
        page.build_after(3)
        page.evaluate("stopped")
        for move in moves.split():
            MOVES[move](page)
        page.evaluate("release()")
        expect(lambda: page.evaluate("audio.state"), "running")
        page.settle()
        expect(lambda: page.evaluate("heard()"), wanted)
