"""Serves the built site, and drives Chromium. Nothing here knows the game."""
import contextlib
import functools
import http.server
import json
import os
import select
import shutil
import signal
import subprocess
import tempfile
import threading
import time

PATIENCE = 60  # Seconds, since the gate runs much else at the same time.


def expect(ask, wanted):
    """Waits until `ask()` gives what's wanted."""
    deadline = time.monotonic() + PATIENCE
    while (answer := ask()) != wanted:
        assert time.monotonic() < deadline, f"wanted {wanted!r}, but got {answer!r}"
        time.sleep(0.1)


class QuietHandler(http.server.SimpleHTTPRequestHandler):
    def log_message(self, *_):
        pass


@functools.cache
def site_address():
    handler = functools.partial(QuietHandler, directory=os.environ["SITE"])
    server = http.server.ThreadingHTTPServer(("127.0.0.1", 0), handler)
    threading.Thread(target=server.serve_forever, daemon=True).start()
    return f"http://127.0.0.1:{server.server_port}"


def new_profile():
    return tempfile.TemporaryDirectory(ignore_cleanup_errors=True)


@contextlib.contextmanager
def open_browser(profile):
    """The browser ends by being killed."""
    names = [os.environ.get("CHROME_PATH", ""), "chromium", "chromium-browser", "google-chrome"]
    command = [
        next(filter(None, map(shutil.which, names))),
        "--headless",
        "--disable-gpu",
        "--window-size=1280,900",
        "--disable-background-networking",
        "--remote-debugging-pipe",
        f"--user-data-dir={profile}",
    ]
    if os.geteuid() == 0:
        command.append("--no-sandbox")  # Chromium has none for root.

    # Chromium reads its commands from descriptor 3, and answers on 4.
    process = subprocess.Popen(
        ["sh", "-c", 'exec "$@" 3<&0 4>&1 </dev/null >/dev/null 2>&1', "sh", *command],
        stdin=subprocess.PIPE,
        stdout=subprocess.PIPE,
        bufsize=0,
        start_new_session=True,
    )
    process.calls, process.unread = 0, b""  # All of its tabs share the one pipe.
    try:
        yield process
    finally:
        os.killpg(process.pid, signal.SIGKILL)
        process.wait()


class Tab:
    """A tab, driven by the DevTools protocol. It runs the script `spy` ahead of each page's own."""

    def __init__(self, process, spy=""):
        self.process, self.session = process, {}
        target = self.call("Target.createTarget", url="about:blank")
        self.session = self.call("Target.attachToTarget", flatten=True, **target)
        self.call("Page.enable")
        self.call("Page.addScriptToEvaluateOnNewDocument", source=spy)

    def new_tab(self, spy=""):
        return type(self)(self.process, spy)

    def call(self, method, **params):
        self.process.calls += 1
        request = {"id": self.process.calls, "method": method, "params": params, **self.session}
        self.process.stdin.write(json.dumps(request).encode() + b"\0")
        while (reply := self.receive()).get("id") != self.process.calls:
            pass
        assert "result" in reply, reply
        return reply["result"]

    def receive(self):
        while b"\0" not in self.process.unread:
            assert select.select([self.process.stdout], [], [], PATIENCE)[0], "Chromium hung"
            more = self.process.stdout.read(1 << 20)
            assert more, "Chromium ended"
            self.process.unread += more
        message, self.process.unread = self.process.unread.split(b"\0", 1)
        return json.loads(message)

    def evaluate(self, code):
        reply = self.call("Runtime.evaluate", expression=code, returnByValue=True, awaitPromise=True)
        assert "exceptionDetails" not in reply, reply
        return reply["result"].get("value")

    def visit(self, address):
        self.call("Page.navigate", url=site_address() + address)

    def reload(self):
        self.visit(self.evaluate("location.pathname + location.search"))

    def texts(self, selector):
        return self.evaluate(f"[...document.querySelectorAll({selector!r})].map(e => e.textContent)")

    def settle(self):
        """Lets a few frames be drawn."""
        for _ in range(5):
            self.evaluate("new Promise(requestAnimationFrame)")

    def reduce_motion(self):
        setting = {"name": "prefers-reduced-motion", "value": "reduce"}
        self.call("Emulation.setEmulatedMedia", features=[setting])

    def press_in(self, selector, *keys):
        self.evaluate(f"document.querySelector({selector!r}).focus()")
        for key in keys:
            text = "\r" if key == "Enter" else ""
            code = {"windowsVirtualKeyCode": 27} if key == "Escape" else {}
            self.call("Input.dispatchKeyEvent", type="keyDown", key=key, text=text, **code)
            self.call("Input.dispatchKeyEvent", type="keyUp", key=key)
        self.settle()

    def press_button(self, label):
        """Waits for the button, and presses it by the keyboard."""
        expect(lambda: label in self.texts("button"), True)
        buttons = "[...document.querySelectorAll('button')]"
        self.evaluate(f"{buttons}.find(e => e.textContent == {label!r}).focus()")
        self.press_in(":focus", "Enter")

    def use_screen(self, width, height, has_touch=True):
        screen = {"width": width, "height": height, "deviceScaleFactor": 1, "mobile": has_touch}
        self.call("Emulation.setDeviceMetricsOverride", **screen)
        self.call("Emulation.setTouchEmulationEnabled", enabled=has_touch)

    def tap(self, selector, inset=None):
        """Taps its middle, or else `inset` pixels in from its top left corner."""
        target = f"document.querySelector({selector!r})"
        box = self.evaluate(f"{target}.getBoundingClientRect().toJSON()")
        across, down = (box["width"] / 2, box["height"] / 2) if inset is None else (inset, inset)
        finger = {"x": box["x"] + across, "y": box["y"] + down}
        self.call("Input.dispatchTouchEvent", type="touchStart", touchPoints=[finger])
        self.call("Input.dispatchTouchEvent", type="touchEnd", touchPoints=[])
        self.settle()
