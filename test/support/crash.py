"""Chooses what a crash takes from the save, and when it comes back."""
import json

from support.chromium import expect

# A crash leaves localStorage as it was some time ago. What it took comes back from the page's
# databases. Until `recover` is called, this holds up the first that's opened, and if the page gives
# that one up, it refuses the rest.
CRASH = """(survived => {
  localStorage.clear()
  Object.assign(localStorage, survived)
  const recovery = new Promise(resolve => window.recover = resolve)
  recovery.then(() => delete indexedDB.open)
  indexedDB.open = (...options) => {
    indexedDB.open = () => { throw new DOMException("", "UnknownError") }
    const request = IDBFactory.prototype.open.apply(indexedDB, options)
    request.addEventListener("success", event => {
      event.stopImmediatePropagation()
      recovery.then(() => request.dispatchEvent(new Event("success")))
    }, { once: true })
    return request
  }
})"""

# Counts the writes that have reached the disk.
WATCH_DISK = """
  window.writes = 0
  const put = IDBObjectStore.prototype.put
  IDBObjectStore.prototype.put = function (...record) {
    this.transaction.addEventListener("complete", () => writes += 1)
    return put.apply(this, record)
  }
"""


def play(page, moves):
    """Lets each move reach the disk. Returns what localStorage held at first, and after each."""
    states = [{}]
    for move in moves:
        page.evaluate("writes = 0")
        move(page)
        expect(lambda: page.evaluate("writes > 0"), True)
        states.append(page.evaluate("({ ...localStorage })"))
    return states


def crash_and_visit(page, survived, address):
    source = f"{CRASH}({json.dumps(survived)})"
    script = page.call("Page.addScriptToEvaluateOnNewDocument", source=source)
    page.visit(address)
    page.call("Page.removeScriptToEvaluateOnNewDocument", **script)


def play_and_crash(page, moves, moves_kept, address="/"):
    """Only the first `moves_kept` outlast the crash. Then this visits the address."""
    crash_and_visit(page, play(page, moves)[moves_kept], address)


def expect_to_last(page, wanted):
    expect(lambda: (*page.texts("#level"), page.score()), wanted)
    assert page.texts("dialog") == [] and page.evaluate("location.search") == ""
    page.reload()
    assert (*page.texts("#level"), page.score()) == wanted
