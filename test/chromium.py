"""What the scripts here share: a server for the built site, and a Chromium to play it in."""
import functools
import http.server
import json
import os
import select
import shutil
import signal
import subprocess
import tempfile
import threading
import time
from concurrent.futures import ThreadPoolExecutor

CHROMIUM = os.environ.get("CHROME") or os.environ.get("CHROME_PATH") or shutil.which("chromium")

# With this media feature, nothing on the page moves while it's being measured.
STILL = {"name": "prefers-reduced-motion", "value": "reduce"}

# A callback runs before its frame is drawn, so it takes a second one to know that the first was.
FRAME_DRAWN = "new Promise(done => requestAnimationFrame(() => requestAnimationFrame(done)))"


class Site(http.server.SimpleHTTPRequestHandler):
    def log_message(self, *_):
        pass


class Browser:
    """One tab of a Chromium that's driven through its debugging pipe, and killed at the end."""

    def __init__(self, profile):
        their_input, self.commands = os.pipe()
        self.replies, their_output = os.pipe()
        flags = ["--headless", "--remote-debugging-pipe", f"--user-data-dir={profile}"]
        if os.geteuid() == 0:
            flags.append("--no-sandbox")
        self.process = subprocess.Popen(
            ["sh", "-c", 'exec "$@" 3<&0 4>&1 </dev/null >/dev/null', "-", CHROMIUM, *flags],
            stdin=their_input,
            stdout=their_output,
            stderr=subprocess.DEVNULL,
            start_new_session=True,
        )
        os.close(their_input)
        os.close(their_output)
        self.unread, self.sent, self.session = b"", 0, {}

    def __enter__(self):
        target = self.call("Target.createTarget", url="about:blank")["targetId"]
        self.session = self.call("Target.attachToTarget", targetId=target, flatten=True)
        return self

    def __exit__(self, *_):
        os.killpg(self.process.pid, signal.SIGKILL)
        self.process.wait()
        os.close(self.commands)
        os.close(self.replies)

    def call(self, method, **params):
        self.sent += 1
        command = {"id": self.sent, "method": method, "params": params, **self.session}
        os.write(self.commands, json.dumps(command).encode() + b"\0")
        while True:
            while b"\0" not in self.unread:
                is_ready, _, _ = select.select([self.replies], [], [], 60)
                assert is_ready, f"Chromium hasn't answered {method} in a minute"
                more = os.read(self.replies, 1 << 16)
                assert more, "Chromium has gone"
                self.unread += more
            text, self.unread = self.unread.split(b"\0", 1)
            reply = json.loads(text)
            if reply.get("id") == self.sent:
                assert "result" in reply, reply
                return reply["result"]

    def run(self, script):
        answer = self.call(
            "Runtime.evaluate", expression=script, returnByValue=True, awaitPromise=True
        )
        assert "exceptionDetails" not in answer, answer
        return answer["result"].get("value")

    def texts(self, selector):
        return self.run(f"[...document.querySelectorAll('{selector}')].map(it => it.textContent)")

    def click(self, label):
        self.run(
            "[...document.querySelectorAll('button, [role=tab]')]"
            f".find(it => (it.ariaLabel || it.textContent.trim()) == '{label}').click()"
        )
        time.sleep(0.2)

    def resize(self, width, height):
        """This waits for the new size to be drawn, since a tab that's resized faster can freeze."""
        self.call(
            "Emulation.setDeviceMetricsOverride",
            width=width, height=height, deviceScaleFactor=1, mobile=False,
        )
        self.run(FRAME_DRAWN)

    def set_font_size(self, pixels):
        """This is the browser's own setting, which media queries follow too."""
        self.call("Page.setFontSizes", fontSizes={"standard": pixels})
        assert self.run("getComputedStyle(document.documentElement).fontSize") == f"{pixels}px"

    def open(self, address, day):
        """What a crash took comes back a moment after the page opens, so this waits for it."""
        self.call("Page.navigate", url=address)
        deadline = time.monotonic() + 20
        while (shown := self.texts(".sun")) != [f"Day {day}"]:
            assert time.monotonic() < deadline, f"expected day {day}, but the page shows {shown}"
            time.sleep(0.1)


def run_checks(*checks, at_once=1):
    """Calls each check with the site's address and an empty profile."""
    if not CHROMIUM:
        with open(os.environ["SKIP_FILE"], "w") as reason:
            reason.write("Chromium wasn't found.")
        return

    site = functools.partial(Site, directory=os.environ["SITE"])
    server = http.server.ThreadingHTTPServer(("127.0.0.1", 0), site)
    threading.Thread(target=server.serve_forever, daemon=True).start()

    def run(check):
        with tempfile.TemporaryDirectory(ignore_cleanup_errors=True) as profile:
            check(f"http://127.0.0.1:{server.server_port}/", profile)

    with ThreadPoolExecutor(at_once) as pool:
        list(pool.map(run, checks))  # This raises the first failure.
