"""Drives one tab of Chromium over its debugging pipe, for what Stet's own tabs can't emulate."""
import contextlib
import itertools
import json
import os
import shutil
import subprocess
import tempfile
import time

from built_server import PASSWORD

PATH = os.environ.get("CHROME_PATH") or shutil.which("chromium") or shutil.which("google-chrome")

BOXES = """selector =>
  [...document.querySelectorAll(selector)].map(it => it.getBoundingClientRect().toJSON())"""

# Takes a picture and some boxes in it. Gives each box's colors, with the commonest first.
COLORS_IN = """async (picture, boxes) => {
  const bytes = Uint8Array.from(atob(picture), letter => letter.charCodeAt(0))
  const bitmap = await createImageBitmap(new Blob([bytes]))
  const canvas = new OffscreenCanvas(bitmap.width, bitmap.height).getContext("2d")
  canvas.drawImage(bitmap, 0, 0)
  return boxes.map(({ x, y, width, height }) => {
    const { data } = canvas.getImageData(x + 1, y + 1, width - 2, height - 2)
    return [...Map.groupBy(new Uint32Array(data.buffer), pixel => pixel)]
      .sort((a, b) => b[1].length - a[1].length)
      .map(([pixel]) => [0, 8, 16].map(by => pixel >> by & 255))
  })
}"""

# Waits until the page has stopped changing.
SETTLED = """() => new Promise(done => {
  let timer = setTimeout(done, 100)
  new MutationObserver(() => { clearTimeout(timer); timer = setTimeout(done, 100) })
    .observe(document, { subtree: true, childList: true, attributes: true })
})"""


class Tab:
    def __init__(self, browser):
        self.browser, self.ids, self.unread, self.session = browser, itertools.count(1), b"", {}
        target = self.send("Target.createTarget", url="about:blank")
        self.session = self.send("Target.attachToTarget", **target, flatten=True)
        size = {"width": 1200, "height": 2000, "deviceScaleFactor": 1, "mobile": False}
        self.send("Emulation.setDeviceMetricsOverride", **size)

    def send(self, method, **params):
        request = {"id": next(self.ids), "method": method, "params": params} | self.session
        self.browser.stdin.write(json.dumps(request).encode() + b"\0")
        self.browser.stdin.flush()
        while True:
            while b"\0" not in self.unread:
                received = self.browser.stdout.read1()
                assert received, "Chromium has stopped"
                self.unread += received
            message, self.unread = self.unread.split(b"\0", 1)
            reply = json.loads(message)
            if reply.get("id") == request["id"]:
                assert "error" not in reply, reply
                return reply["result"]

    def run(self, function, *arguments):
        js = f"({function})(...{json.dumps(arguments)})"
        reply = self.send("Runtime.evaluate", expression=js, awaitPromise=True, returnByValue=True)
        assert "exceptionDetails" not in reply, reply
        return reply["result"].get("value")

    def wait_for(self, selector):
        for _ in range(600):
            if self.run("selector => document.querySelector(selector) !== null", selector):
                return
            time.sleep(0.05)
        raise TimeoutError(f"the page never showed {selector}")

    def visit(self, address, selector):
        self.send("Page.navigate", url=os.environ["URL"] + address)
        self.wait_for(selector)
        self.run(SETTLED)

    def sign_in(self, email):
        self.send("Network.clearBrowserCookies")
        self.visit("/", "[name=password]")
        for name, text in ("email", email), ("password", PASSWORD):
            self.click(f"[name={name}]")
            self.send("Input.insertText", text=text)
        self.click("form button.primary")
        self.wait_for(".account")

    def set_theme(self, scheme, is_forced):
        features = {
            "prefers-color-scheme": scheme,
            "forced-colors": "active" if is_forced else "none",
            "prefers-reduced-motion": "reduce",
        }
        listed = [{"name": name, "value": value} for name, value in features.items()]
        self.send("Emulation.setEmulatedMedia", features=listed)

    def boxes(self, selector):
        return self.run(BOXES, selector)

    def click(self, selector):
        [box] = self.boxes(selector)
        middle = {"x": box["x"] + box["width"] / 2, "y": box["y"] + box["height"] / 2}
        for event in "mousePressed", "mouseReleased":
            self.send("Input.dispatchMouseEvent", type=event, button="left", clickCount=1, **middle)

    def picture(self):
        """Returns a PNG in base64, once every change of color has played out."""
        self.run("() => Promise.allSettled(document.getAnimations().map(it => it.finished))")
        return self.send("Page.captureScreenshot")["data"]

    def colors_in(self, boxes):
        return self.run(COLORS_IN, self.picture(), boxes)


@contextlib.contextmanager
def open_tab():
    with tempfile.TemporaryDirectory(ignore_cleanup_errors=True) as profile:
        # It only opens this project's page, so it needs no sandbox, which a container may refuse.
        flags = ["--headless", "--no-sandbox", "--no-proxy-server", "--remote-debugging-pipe"]
        command = [PATH, *flags, "--disable-background-networking", f"--user-data-dir={profile}"]
        browser = subprocess.Popen(
            ["sh", "-c", 'exec "$@" 3<&0 4>&1 >/dev/null 2>&1', "sh", *command],
            stdin=subprocess.PIPE,
            stdout=subprocess.PIPE,
        )
        try:
            yield Tab(browser)
        finally:
            browser.terminate()
            browser.wait()
