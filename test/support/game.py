"""Plays the game in Chromium, for what a page test can't see or cause."""
import contextlib

from support.chromium import Tab, expect, open_browser


@contextlib.contextmanager
def open_page(profile, address="/", spy=""):
    """Runs the script `spy` ahead of the page's own. The browser ends by being killed."""
    with open_browser(profile) as browser:
        page = Page(browser, spy)
        page.visit(address)
        yield page


class Page(Tab):
    """A tab that has the game in it."""

    def visit(self, address):
        super().visit(address)
        expect(lambda: len(self.texts("#level")), 1)

    def build_after(self, steps_right):
        self.press_in("#town", *["ArrowRight"] * steps_right, "Enter")

    def score(self):
        return self.texts(".score")[0].removeprefix("Score ")


# These moves each change the save. The scores are those of a new browser.


def open_harbor(page):
    """It scores 34 of 74."""
    page.press_button("Free build")


def remove_first_ladder(page):
    """This leaves 29 of 74 in the harbor."""
    page.press_in("#town", "ArrowRight", "Delete")


def open_second_puzzle(page):
    """It scores 12 of 14."""
    page.press_button("Puzzles")
    page.press_in(".cards > :nth-child(2)", "Enter")
