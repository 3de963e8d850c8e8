"""Opens the built site in Chromium, for what a page test can't do: read pixels, and force colors."""
import base64
import contextlib
import fcntl
import functools
import http.server
import json
import os
import shutil
import subprocess
import sys
import tempfile
import threading
import time

# Gives the page's scripts a screenshot, as a function from a point of the window to [r, g, b].
KEEP_PICTURE = """async png => {
  const image = await createImageBitmap(new Blob([Uint8Array.from(atob(png), c => c.charCodeAt())]))
  const canvas = new OffscreenCanvas(image.width, image.height).getContext("2d")
  canvas.drawImage(image, 0, 0)
  const { data } = canvas.getImageData(0, 0, image.width, image.height)
  window.pixel = (x, y) => {
    const at = 4 * (Math.floor(y * devicePixelRatio) * image.width + Math.floor(x * devicePixelRatio))
    return [data[at], data[at + 1], data[at + 2]]
  }
}"""


class Tab:
    def __init__(self, address, requests, replies):
        self.address, self.requests, self.replies = address, requests, replies
        self.session, self.unread, self.sent = {}, b"", 0
        target = self.send("Target.createTarget", url="about:blank")
        self.session = self.send("Target.attachToTarget", flatten=True, **target)
        self.send("Page.setBypassCSP", enabled=True)
        self.set_media()

    def send(self, method, **params):
        self.sent += 1
        request = {"id": self.sent, "method": method, "params": params, **self.session}
        self.requests.write(json.dumps(request).encode() + b"\0")
        self.requests.flush()
        while True:
            while b"\0" not in self.unread:
                self.unread += self.replies.read1() or sys.exit("Chromium has gone.")
            text, self.unread = self.unread.split(b"\0", 1)
            reply = json.loads(text)
            if reply.get("id") == self.sent:
                assert "error" not in reply, reply
                return reply["result"]

    def call(self, function, *arguments):
        """Calls a JavaScript function in the page."""
        code = f"({function})(...{json.dumps(arguments)})"
        reply = self.send("Runtime.evaluate", expression=code, awaitPromise=True, returnByValue=True)
        assert "exceptionDetails" not in reply, reply
        return reply["result"].get("value")

    def set_media(self, **features):
        # With no motion, everything is in its place as soon as it's drawn.
        features["prefers_reduced_motion"] = "reduce"
        listed = [{"name": name.replace("_", "-"), "value": value} for name, value in features.items()]
        self.send("Emulation.setEmulatedMedia", features=listed)

    def resize(self, width, height, pixel_ratio=1):
        self.send(
            "Emulation.setDeviceMetricsOverride",
            width=width, height=height, deviceScaleFactor=pixel_ratio, mobile=False,
        )

    def open(self, village):
        """Opens the village that has this code, with nothing saved."""
        self.call("() => document.querySelector('#web')?.remove()")
        self.send("Storage.clearDataForOrigin", origin=self.address, storageTypes="local_storage")
        self.send("Page.navigate", url=f"{self.address}/?village={village}")
        self.wait_for("#web")

    def wait_for(self, selector):
        deadline = time.monotonic() + 60
        while not self.call("selector => !!document.querySelector(selector)", selector):
            assert time.monotonic() < deadline, f"{selector} never came"
            time.sleep(0.02)

    def click(self, selector):
        self.wait_for(selector)
        self.call("selector => document.querySelector(selector).click()", selector)

    def screenshot(self):
        """Returns a PNG of the window, which the page's scripts can then read by `pixel(x, y)`."""
        png = self.send("Page.captureScreenshot", optimizeForSpeed=True)["data"]
        self.call(KEEP_PICTURE, png)
        return base64.b64decode(png)


class QuietHandler(http.server.SimpleHTTPRequestHandler):
    def log_message(self, *_):
        pass


@contextlib.contextmanager
def open_tab():
    program = os.environ.get("CHROME_PATH") or shutil.which("chromium")
    assert program, "Put chromium on the PATH, or set CHROME_PATH."
    handler = functools.partial(QuietHandler, directory=os.environ["SITE"])
    server = http.server.ThreadingHTTPServer(("127.0.0.1", 0), handler)
    threading.Thread(target=server.serve_forever, daemon=True).start()

    # Chromium reads requests from descriptor 3 and replies on 4. It stops when they close.
    (its_requests, requests), (replies, its_replies) = os.pipe(), os.pipe()

    def connect():
        ends = [fcntl.fcntl(end, fcntl.F_DUPFD_CLOEXEC, 5) for end in (its_requests, its_replies)]
        os.dup2(ends[0], 3)
        os.dup2(ends[1], 4)

    with tempfile.TemporaryDirectory(ignore_cleanup_errors=True) as profile:
        flags = ["--headless", "--no-sandbox", "--remote-debugging-pipe", f"--user-data-dir={profile}"]
        flags += ["--disable-background-networking", "--hide-scrollbars", "--disable-lcd-text"]
        browser = subprocess.Popen(
            [program, *flags], preexec_fn=connect, close_fds=False, stderr=subprocess.DEVNULL
        )
        os.close(its_requests)
        os.close(its_replies)
        try:
            address = f"http://127.0.0.1:{server.server_port}"
            yield Tab(address, open(requests, "wb"), open(replies, "rb"))
        finally:
            browser.terminate()
            browser.wait()
