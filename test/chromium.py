"""Drives the built site in Chromium, for the browser's settings that test_tabs can't change."""
import contextlib
import functools
import http.server
import json
import os
import shutil
import subprocess
import tempfile
import threading


class QuietHandler(http.server.SimpleHTTPRequestHandler):
    def log_message(self, *_):
        pass


class Tab:
    def __init__(self, commands, replies):
        self.commands, self.replies, self.session, self.sent = commands, replies, {}, 0
        self.unread = b""
        target = self.send("Target.createTarget", url="about:blank")
        self.session = self.send("Target.attachToTarget", **target, flatten=True)

    def send(self, method, **params):
        self.sent += 1
        command = {"id": self.sent, "method": method, "params": params, **self.session}
        self.commands.write(json.dumps(command).encode() + b"\0")
        while True:
            while b"\0" not in self.unread:
                more = self.replies.read(1 << 16)
                assert more, "Chromium has quit"
                self.unread += more
            message, self.unread = self.unread.split(b"\0", 1)
            reply = json.loads(message)
            if reply.get("id") == self.sent:
                assert "error" not in reply, reply
                return reply["result"]

    def run(self, script):
        reply = self.send("Runtime.evaluate", expression=script, awaitPromise=True, returnByValue=True)
        assert "exceptionDetails" not in reply, (script, reply["exceptionDetails"])
        return reply["result"].get("value")

    def each(self, selector, answer):
        """Works out a JavaScript expression for each match that's drawn, which it calls `it`."""
        matches = f"[...document.querySelectorAll({json.dumps(selector)})]"
        return self.run(f"{matches}.filter(it => it.checkVisibility()).map(it => {answer})")

    def settle(self):
        self.run("new Promise(done => requestAnimationFrame(() => requestAnimationFrame(done)))")

    def click(self, selector):
        for _ in range(600):
            if self.each(selector, "it.click()"):
                return self.settle()
            self.settle()
        raise AssertionError(f"there's no {selector}")

    def go_to(self, title):
        self.click(f'[aria-label="Go to {title}"]')

    def resize(self, width, height):
        self.send("Emulation.setDeviceMetricsOverride", width=width, height=height, deviceScaleFactor=1, mobile=False)
        self.settle()

    def texts(self, selector):
        return self.each(selector, r"it.innerText.replace(/\s+/g, ' ').trim()")

    def boxes(self, selector):
        return self.each(selector, "it.getBoundingClientRect().toJSON()")

    def colors_at(self, points):
        """The red, green and blue that the window shows at each (x, y)."""
        picture = self.send("Page.captureScreenshot")["data"]
        return self.run(f"""(async () => {{
            const bytes = Uint8Array.from(atob("{picture}"), letter => letter.charCodeAt(0))
            const pen = new OffscreenCanvas(innerWidth, innerHeight).getContext("2d")
            pen.drawImage(await createImageBitmap(new Blob([bytes])), 0, 0)
            return {json.dumps(points)}.map(([x, y]) => [...pen.getImageData(x, y, 1, 1).data].slice(0, 3))
        }})()""")

    def set_media(self, features):
        features = {"prefers-reduced-motion": "reduce", **features}
        self.send("Emulation.setEmulatedMedia", features=[{"name": n, "value": v} for n, v in features.items()])
        self.settle()


@contextlib.contextmanager
def open_story(width, height, type_size=16):
    """Opens the page, and plays the first trial so that the rest of the story is there."""
    program = os.environ.get("CHROME_PATH") or shutil.which("chromium") or shutil.which("google-chrome")
    assert program, "Chromium isn't on PATH"
    handler = functools.partial(QuietHandler, directory=os.environ["SITE"])
    server = http.server.ThreadingHTTPServer(("127.0.0.1", 0), handler)
    threading.Thread(target=server.serve_forever, daemon=True).start()
    with tempfile.TemporaryDirectory(ignore_cleanup_errors=True) as profile:
        flags = ["--headless", "--remote-debugging-pipe", "--hide-scrollbars", f"--user-data-dir={profile}"]
        if os.environ.get("STET_NO_BROWSER_SANDBOX") == "1":
            flags.append("--no-sandbox")
        # Chromium takes its commands on descriptor 3, and replies on 4.
        browser = subprocess.Popen(
            ["sh", "-c", 'exec "$@" 3<&0 4>&1 >/dev/null 2>&1', "sh", program, *flags],
            stdin=subprocess.PIPE, stdout=subprocess.PIPE, bufsize=0,
        )
        try:
            tab = Tab(browser.stdin, browser.stdout)
            tab.set_media({})
            tab.send("Page.setFontSizes", fontSizes={"standard": type_size})
            tab.resize(width, height)
            tab.send("Page.navigate", url=f"http://127.0.0.1:{server.server_port}/")
            tab.click("#plant .primary")
            tab.click('[aria-label="Name Bluejay"]')
            yield tab
        finally:
            browser.terminate()
            browser.wait()
            server.shutdown()
