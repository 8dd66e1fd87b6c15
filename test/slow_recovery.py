#!/usr/bin/env python3
"""Whatever a crash took, and however late it comes back, a link does what it does without one."""
import json

from support.chromium import SMALL_TOWN, expect, new_profile, open_page

# A crash leaves localStorage as it was some time ago. What it took comes back from the first
# database that the page opens, and this holds that one up until `recover` is called.
CRASH = """(survived => {
  localStorage.clear()
  Object.assign(localStorage, survived)
  const recovery = new Promise(resolve => window.recover = resolve)
  indexedDB.open = (...options) => {
    delete indexedDB.open
    const request = indexedDB.open(...options)
    request.addEventListener("success", event => {
      event.stopImmediatePropagation()
      recovery.then(() => request.dispatchEvent(new Event("success")))
    }, { once: true })
    return request
  }
})"""

# Counts the writes that have reached the disk.
WATCH_DISK = """
  window.writes = 0
  const put = IDBObjectStore.prototype.put
  IDBObjectStore.prototype.put = function (...record) {
    this.transaction.addEventListener("complete", () => writes += 1)
    return put.apply(this, record)
  }
"""

MOVES = [
    lambda page: page.press_button("Free build"),
    lambda page: page.press_in("#town", "ArrowRight", "Delete"),
    lambda page: (page.press_button("Puzzles"), page.press_in(".cards > :nth-child(2)", "Enter")),
]


def play(page, moves):
    """Returns what localStorage held at the start, and after each move."""
    states = [{}]
    for move in moves:
        page.evaluate("writes = 0")
        move(page)
        expect(lambda: page.evaluate("writes > 0"), True)
        states.append(page.evaluate("({ ...localStorage })"))
    return states


def crash_and_visit(page, survived, address):
    source = f"{CRASH}({json.dumps(survived)})"
    script = page.call("Page.addScriptToEvaluateOnNewDocument", source=source)
    page.visit(address)
    page.call("Page.removeScriptToEvaluateOnNewDocument", **script)


def expect_to_last(page, wanted):
    expect(lambda: (*page.texts("#level"), page.score()), wanted)
    assert page.texts("dialog") == [] and "town" not in page.evaluate("location.search")
    page.reload()
    assert (*page.texts("#level"), page.score()) == wanted


for move_count, answer, outcome in [
    (1, None, ("The Open Harbor", "14 of 14")),
    (2, "Open it", ("The Open Harbor", "14 of 14")),
    (2, "Keep mine", ("The Open Harbor", "29 of 74")),
    (3, "Keep mine", ("2. The Bowl", "12 of 14")),
]:
    for moves_kept in range(move_count + 1):
        print(f"{moves_kept} of {move_count} moves outlast the crash, and the answer is {answer}")
        with new_profile() as profile, open_page(profile, spy=WATCH_DISK) as page:
            crash_and_visit(page, play(page, MOVES[:move_count])[moves_kept], SMALL_TOWN)

            # Until the player has been asked, a reload mustn't lose the link.
            page.settle()
            assert "town" in page.evaluate("location.search"), "the link has gone from the address"
            page.evaluate("recover()")
            if answer:
                page.press_button(answer)
            expect_to_last(page, outcome)
