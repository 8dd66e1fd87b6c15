"""Has several tabs act at the same moment."""
import time

from support.chromium import site_address

# Holds each write up for this many milliseconds, during which the tab hears of no other's. So
# saves that would cross by chance always do.
SLOW_WRITES = """{
  const write = Storage.prototype.setItem
  Storage.prototype.setItem = function (...entry) {
    for (const end = Date.now() + %d; Date.now() < end;);
    write.apply(this, entry)
  }
}"""


def slow_tab(page, delay):
    return page.new_tab(spy=SLOW_WRITES % delay)


def follow_at_once(tabs, addresses):
    moment = time.time() * 1000 + 500
    for tab, address in zip(tabs, addresses):
        link = site_address() + address
        tab.evaluate(f"setTimeout(() => location = {link!r}, {moment} - Date.now())")
