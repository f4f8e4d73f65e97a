"""Drives the built page in Chromium, for what a page test can't set up or see."""
import base64
import contextlib
import functools
import http.server
import json
import math
import os
import select
import subprocess
import tempfile
import threading

PATIENCE_SECONDS = 120


class Tab:
    def __init__(self, browser, origin):
        self.browser, self.origin = browser, origin
        self.last_id, self.unread, self.session = 0, bytearray(), {}
        target = self.send("Target.createTarget", url="about:blank")
        self.session = self.send("Target.attachToTarget", flatten=True, **target)
        self.wait_for_draw()
        self.send("Page.enable")

    def send(self, method, **params):
        """Runs a command of the DevTools protocol, and returns its result."""
        self.last_id += 1
        command = {"id": self.last_id, "method": method, "params": params, **self.session}
        self.browser.stdin.write(json.dumps(command).encode() + b"\0")
        self.browser.stdin.flush()
        reply = self.read_until("id", self.last_id)
        assert "error" not in reply, reply
        return reply["result"]

    def read_until(self, field, value):
        while True:
            while b"\0" not in self.unread:
                is_ready = select.select([self.browser.stdout], [], [], PATIENCE_SECONDS)[0]
                more = is_ready and os.read(self.browser.stdout.fileno(), 1 << 20)
                assert more, "Chromium has stopped answering"
                self.unread += more
            text, self.unread = self.unread.split(b"\0", 1)
            message = json.loads(text)
            if message.get(field) == value:
                return message

    def evaluate(self, code):
        reply = self.send("Runtime.evaluate", expression=code, awaitPromise=True, returnByValue=True)
        assert "exceptionDetails" not in reply, reply
        return reply["result"].get("value")

    def wait_for_draw(self, until="true"):
        self.evaluate(f"""(async () => {{
            do await new Promise(requestAnimationFrame); while (!({until}))
            await new Promise(requestAnimationFrame)
        }})()""")

    def visit(self, ending=""):
        # The page ignores a query, and a new one makes it load afresh.
        self.send("Page.navigate", url=f"{self.origin}/?{self.last_id}{ending}")
        self.read_until("method", "Page.loadEventFired")
        self.wait_for_draw(until="document.querySelector('.needle')")

    def resize(self, width, height):
        self.send(
            "Emulation.setDeviceMetricsOverride",
            width=width, height=height, deviceScaleFactor=0, mobile=False,
        )
        self.wait_for_draw()

    def ask(self, selector, question):
        """What `question` gives for each match, which it knows as `it`."""
        return self.evaluate(
            f"[...document.querySelectorAll({json.dumps(selector)})].map(it => {question})"
        )

    def boxes(self, selector):
        return self.ask(selector, "it.getBoundingClientRect().toJSON()")

    def set_slider(self, selector, value):
        self.ask(selector, f"(it.value = {value}, it.dispatchEvent(new Event('input', {{bubbles: true}})))")
        self.wait_for_draw()

    def print(self, inches):
        """The page as a PDF, on paper of this width and height."""
        reply = self.send("Page.printToPDF", paperWidth=inches[0], paperHeight=inches[1])
        self.wait_for_draw()
        return base64.b64decode(reply["data"])

    def drag(self, start, end):
        for kind, (x, y) in [("mousePressed", start), ("mouseMoved", end), ("mouseReleased", end)]:
            self.send("Input.dispatchMouseEvent", type=kind, x=x, y=y, button="left", clickCount=1)
        self.wait_for_draw()

    def pixels(self, box):
        """What's painted in a box of the window, as columns of (red, green, blue)."""
        x, y, width, height = (round(box[side]) for side in ["x", "y", "width", "height"])
        picture = self.send("Page.captureScreenshot")["data"]
        rgba = self.evaluate(f"""(async () => {{
            const bytes = Uint8Array.from(atob("{picture}"), c => c.charCodeAt(0))
            const pen = new OffscreenCanvas({width}, {height}).getContext("2d")
            pen.drawImage(await createImageBitmap(new Blob([bytes])), {-x}, {-y})
            return [...pen.getImageData(0, 0, {width}, {height}).data]
        }})()""")
        colours = [tuple(rgba[i:i + 3]) for i in range(0, len(rgba), 4)]
        return [colours[column::width] for column in range(width)]


class Files(http.server.SimpleHTTPRequestHandler):
    def log_message(self, *_):
        pass


@contextlib.contextmanager
def open_tab(zoom=1.0):
    files = functools.partial(Files, directory=os.environ["SITE"])
    with (
        http.server.ThreadingHTTPServer(("127.0.0.1", 0), files) as server,
        tempfile.TemporaryDirectory(ignore_cleanup_errors=True) as profile,
    ):
        threading.Thread(target=server.serve_forever, daemon=True).start()
        os.mkdir(f"{profile}/Default")
        with open(f"{profile}/Default/Preferences", "w") as preferences:
            json.dump({"partition": {"default_zoom_level": {"x": math.log(zoom, 1.2)}}}, preferences)

        command = [
            os.environ.get("CHROME_PATH", "chromium"), "--headless", "--remote-debugging-pipe",
            "--disable-background-networking", f"--user-data-dir={profile}",
        ]

        # Root can't have Chromium's sandbox.
        if os.geteuid() == 0:
            command.append("--no-sandbox")

        # Chromium talks on descriptors 3 and 4, and quits when they're closed.
        with subprocess.Popen(
            ["sh", "-c", 'exec "$@" 3<&0 4>&1 >/dev/null 2>&1', "sh", *command],
            stdin=subprocess.PIPE, stdout=subprocess.PIPE,
        ) as browser:
            yield Tab(browser, f"http://127.0.0.1:{server.server_port}")
        server.shutdown()
