"""Serves the built site, and drives a tab of it in Chromium. It knows nothing of the game.

A Tab can do what Stet's page tests can't: read the whole markup, press a place in the window
whatever is there, send an event to the window, and go back to a page that the browser has kept. It
also measures, resizes and presses keys, and its clock moves only when it's told to. It speaks the
DevTools protocol over a pipe, and needs no packages."""

import contextlib
import functools
import http.server
import json
import os
import shutil
import subprocess
import tempfile
import threading
import types

# Waits until the page has drawn whatever the last step changed.
SETTLE = """new Promise(done => {
  const channel = new MessageChannel()
  channel.port1.onmessage = () => done()
  channel.port2.postMessage(0)
})"""

FINISH_ANIMATIONS = "for (const animation of document.getAnimations()) animation.finish()"

# The page's clock only moves when the test calls `pass_time`.
FAKE_CLOCK = """{
  const timers = new Map(), start = Date.now()
  let now = 0, last_id = 0
  performance.now = () => now
  Date.now = () => start + now
  window.setTimeout = (run, delay = 0) => (timers.set(++last_id, {run, due: now + delay}), last_id)
  window.clearTimeout = id => timers.delete(id)
  window.pass_time = milliseconds => {
    now += milliseconds
    for (const [id, timer] of [...timers]) if (timer.due <= now && timers.delete(id)) timer.run()
  }
}"""


class Tab:
    def __init__(self, browser, address):
        self.browser, self.address = browser, address
        self.session, self.last_id, self.events = {}, 0, set()
        target = self.call("Target.createTarget", url="about:blank")
        self.session = self.call("Target.attachToTarget", flatten=True, **target)
        self.call("Page.enable")
        self.call("Page.addScriptToEvaluateOnNewDocument", source=FAKE_CLOCK)
        self.load()

    def receive(self):
        text = b""
        while not text.endswith(b"\0"):
            ready = self.browser.stdout.peek()
            assert ready, "Chromium has stopped"
            text += self.browser.stdout.read(ready.find(b"\0") + 1 or len(ready))
        message = json.loads(text[:-1])
        self.events.add(message.get("method"))
        return message

    def call(self, method, **params):
        self.last_id += 1
        request = {"id": self.last_id, "method": method, "params": params, **self.session}
        self.browser.stdin.write(json.dumps(request).encode() + b"\0")
        self.browser.stdin.flush()
        while (reply := self.receive()).get("id") != self.last_id:
            pass
        assert "error" not in reply, reply
        return reply["result"]

    def evaluate(self, script):
        reply = self.call("Runtime.evaluate", expression=script, awaitPromise=True, returnByValue=True)
        assert "exceptionDetails" not in reply, reply["result"]
        return reply["result"].get("value")

    def load(self, query=""):
        self.events.clear()
        self.call("Page.navigate", url=self.address + query)
        self.wait_for_page("Page.loadEventFired")

    def back(self):
        history = self.call("Page.getNavigationHistory")
        earlier = history["entries"][history["currentIndex"] - 1]
        self.events.clear()
        self.call("Page.navigateToHistoryEntry", entryId=earlier["id"])
        self.wait_for_page("Page.frameNavigated")

    def wait_for_page(self, event):
        while event not in self.events:
            self.receive()
        while not self.texts("main"):
            self.evaluate(SETTLE)
        self.evaluate(SETTLE)

    def click(self, selector="button", text="", nth=0):
        self.evaluate(f"""{{
          const found = [...document.querySelectorAll({json.dumps(selector)})]
            .filter(element => element.textContent.includes({json.dumps(text)}))[{nth}]
          if (!found || found.disabled) throw {json.dumps(f"can't click {selector} {text}")}
          found.click()
        }}
        {SETTLE}""")

    def resize(self, width, height):
        self.call(
            "Emulation.setDeviceMetricsOverride",
            width=width, height=height, deviceScaleFactor=1, mobile=False,
        )

    def finish_animations(self):
        self.evaluate(FINISH_ANIMATIONS)

    def box(self, selector, text=""):
        """Where the first match is in the window, once it has stopped moving."""
        return types.SimpleNamespace(**self.evaluate(f"""{{
          {FINISH_ANIMATIONS}
          const found = [...document.querySelectorAll({json.dumps(selector)})]
            .find(element => element.textContent.includes({json.dumps(text)}))
          found.getBoundingClientRect().toJSON()
        }}"""))

    def tap(self, x, y):
        """A finger lands on whatever is there. It's wide, so the browser may pick a button nearby."""
        finger = {"x": x, "y": y, "radiusX": 15, "radiusY": 15}
        self.call("Input.dispatchTouchEvent", type="touchStart", touchPoints=[finger])
        self.call("Input.dispatchTouchEvent", type="touchEnd", touchPoints=[])
        self.evaluate(SETTLE)

    def click_at(self, x, y):
        for kind in ["mousePressed", "mouseReleased"]:
            self.call("Input.dispatchMouseEvent", type=kind, x=x, y=y, button="left", clickCount=1)
        self.evaluate(SETTLE)

    def press(self, key):
        code, text = {"Tab": (9, ""), "Enter": (13, "\r"), "Escape": (27, "")}[key]
        for kind in ["keyDown", "keyUp"]:
            self.call("Input.dispatchKeyEvent", type=kind, key=key, text=text, windowsVirtualKeyCode=code)
        self.evaluate(SETTLE)

    def wait(self, seconds):
        self.evaluate(f"pass_time({seconds * 1000}); {SETTLE}")

    def send_to_window(self, event):
        self.evaluate(f"window.dispatchEvent(new Event({json.dumps(event)})); {SETTLE}")

    def texts(self, selector):
        return self.evaluate(
            f"[...document.querySelectorAll({json.dumps(selector)})].map(found => found.textContent)"
        )

    def markup(self):
        return self.evaluate("location.href + document.documentElement.outerHTML")


class QuietHandler(http.server.SimpleHTTPRequestHandler):
    def log_message(self, *_):
        pass


def start_browser(profile):
    names = [os.getenv("CHROME"), os.getenv("CHROME_PATH"), "chromium", "google-chrome"]
    program = next((name for name in names if name and shutil.which(name)), None)
    assert program, "this needs Chromium, on PATH or in CHROME_PATH"
    flags = ["--headless", "--remote-debugging-pipe", "--disable-background-networking"]
    if os.getenv("STET_NO_BROWSER_SANDBOX") == "1":
        flags.append("--no-sandbox")

    # Chromium reads its commands from descriptor 3, and replies on 4.
    shell = ["sh", "-c", 'exec "$@" 3<&0 4>&1 </dev/null >/dev/null 2>&1', "sh"]
    command = [*shell, program, f"--user-data-dir={profile}", *flags]
    return subprocess.Popen(command, stdin=subprocess.PIPE, stdout=subprocess.PIPE)


@contextlib.contextmanager
def open_tab():
    handler = functools.partial(QuietHandler, directory=os.environ["SITE"])
    server = http.server.ThreadingHTTPServer(("127.0.0.1", 0), handler)
    threading.Thread(target=server.serve_forever, daemon=True).start()
    with tempfile.TemporaryDirectory(ignore_cleanup_errors=True) as profile:
        with start_browser(profile) as browser:
            try:
                yield Tab(browser, f"http://127.0.0.1:{server.server_port}/")
            finally:
                browser.terminate()
