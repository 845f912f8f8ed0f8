"""Drives the built site in Chromium, for what a page test can't do to the browser."""
import base64
import contextlib
import functools
import http.server
import json
import os
import signal
import subprocess
import sys
import tempfile
import threading
import time


class Tab:
    """Speaks the DevTools protocol, down a pair of pipes."""

    def __init__(self, requests, replies, site):
        self.requests, self.replies, self.site = requests, replies, site
        self.last_id, self.unread = 0, b""
        target = self.ask_browser("Target.createTarget", url="about:blank")
        self.session = self.ask_browser("Target.attachToTarget", flatten=True, **target)

    def ask_browser(self, method, session={}, **params):
        self.last_id += 1
        request = {"id": self.last_id, "method": method, "params": params, **session}
        self.requests.write(json.dumps(request).encode() + b"\0")
        self.requests.flush()
        while True:
            while b"\0" not in self.unread:
                self.unread += self.replies.read1() or sys.exit("Chromium has gone")
            text, self.unread = self.unread.split(b"\0", 1)
            reply = json.loads(text)
            if reply.get("id") == self.last_id:
                assert "result" in reply, reply
                return reply["result"]

    def ask(self, method, **params):
        return self.ask_browser(method, self.session, **params)

    def run(self, script):
        reply = self.ask("Runtime.evaluate", expression=script, awaitPromise=True, returnByValue=True)
        assert "exceptionDetails" not in reply, reply
        return reply["result"].get("value")

    def wait_until(self, script):
        deadline = time.monotonic() + 120
        while not self.run(f"Boolean({script})"):
            assert time.monotonic() < deadline, f"never true: {script}"
            time.sleep(0.05)
        self.settle()

    def settle(self):
        for _ in range(4):
            self.run("new Promise(requestAnimationFrame)")

    def visit(self, pasture, media, width=1280, height=800):
        """Opens a pasture afresh. `media` is like {"forced-colors": "active"}."""
        self.ask("Page.navigate", url="about:blank")
        self.ask("Storage.clearDataForOrigin", origin=self.site, storageTypes="local_storage")
        features = [{"name": name, "value": value} for name, value in media.items()]
        self.ask("Emulation.setEmulatedMedia", features=features)
        screen = {"width": width, "height": height, "deviceScaleFactor": 1, "mobile": False}
        self.ask("Emulation.setDeviceMetricsOverride", **screen)
        self.ask("Page.navigate", url=f"{self.site}/?pasture={pasture}")
        self.wait_until("document.querySelector('#board[width]')")

    def box(self, selector):
        return self.run(f"document.querySelector({selector!r}).getBoundingClientRect().toJSON()")

    def click(self, selector):
        box = self.box(selector)
        point = {"x": box["x"] + box["width"] / 2, "y": box["y"] + box["height"] / 2}
        for event in ["mousePressed", "mouseReleased"]:
            self.ask("Input.dispatchMouseEvent", type=event, button="left", clickCount=1, **point)
        self.settle()

    def press(self, key, times=1):
        for event in ["keyDown", "keyUp"] * times:
            self.ask("Input.dispatchKeyEvent", type=event, key=key)
        self.settle()

    def win(self):
        while not self.run("Boolean(document.querySelector('.finale'))"):
            self.press("h", times=20)

    def pixels(self, selector):
        """What the screen shows where an element is, as rows of (red, green, blue)."""
        box = self.box(selector)
        left, top, width, height = (round(box[name]) for name in ["x", "y", "width", "height"])
        picture = self.ask("Page.captureScreenshot")["data"]
        data = base64.b64decode(self.run(f"""(async () => {{
          const picture = await createImageBitmap(new Blob([Uint8Array.fromBase64('{picture}')]))
          const pen = new OffscreenCanvas({width}, {height}).getContext('2d', {{ willReadFrequently: true }})
          pen.drawImage(picture, {-left}, {-top})
          return new Uint8Array(pen.getImageData(0, 0, {width}, {height}).data).toBase64()
        }})()"""))
        colors = list(zip(data[0::4], data[1::4], data[2::4]))
        return [colors[row * width:(row + 1) * width] for row in range(height)]

    def board_pixels(self):
        """Leaves out the herd, whose pose depends on the clock even when it stands still."""
        self.run("document.querySelector('#herd').style.visibility = 'hidden'")
        rows = self.pixels("#board")
        self.run("document.querySelector('#herd').style.visibility = ''")
        return rows


class QuietFiles(http.server.SimpleHTTPRequestHandler):
    def log_message(self, *_):
        pass


@contextlib.contextmanager
def open_tab(*flags):
    signal.signal(signal.SIGALRM, lambda *_: sys.exit("timed out"))
    signal.alarm(300)
    files = functools.partial(QuietFiles, directory=os.environ["SITE"])
    server = http.server.ThreadingHTTPServer(("127.0.0.1", 0), files)
    threading.Thread(target=server.serve_forever, daemon=True).start()

    program = os.environ.get("CHROME") or os.environ.get("CHROME_PATH") or "chromium"
    with tempfile.TemporaryDirectory(ignore_cleanup_errors=True) as profile:
        # Chromium reads requests from descriptor 3, and replies on 4. Its sandbox won't run as root.
        command = ["sh", "-c", 'exec "$@" 3<&0 4>&1 </dev/null >/dev/null 2>&1', "sh", program]
        command += ["--headless", "--remote-debugging-pipe", f"--user-data-dir={profile}", *flags]
        command += ["--no-sandbox"] if os.geteuid() == 0 else []
        with subprocess.Popen(command, stdin=subprocess.PIPE, stdout=subprocess.PIPE, start_new_session=True) as browser:
            try:
                yield Tab(browser.stdin, browser.stdout, f"http://127.0.0.1:{server.server_port}")
            finally:
                os.killpg(browser.pid, signal.SIGKILL)
