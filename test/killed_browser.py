#!/usr/bin/env python3
"""Plays the built site in Chromium, kills it as a dying tablet would, and opens the page again.

A page test can't do this, since its browser always writes out what the page has stored.
"""
import functools
import http.server
import json
import os
import shutil
import signal
import subprocess
import tempfile
import threading
import time

CHROMIUM = os.environ.get("CHROME") or os.environ.get("CHROME_PATH") or shutil.which("chromium")

MOVE_ON_DAY_21 = """
new MutationObserver((_, observer) => {
  if (document.querySelector('.sun')?.textContent != 'Day 21') return
  observer.disconnect()
  const buttons = [...document.querySelectorAll('button')]
  buttons.find(it => it.textContent.trim() == 'Next day').click()
}).observe(document, { subtree: true, childList: true })
"""


class Site(http.server.SimpleHTTPRequestHandler):
    def log_message(self, *_):
        pass


class Browser:
    """One tab of a Chromium that's driven through its debugging pipe, and killed at the end."""

    def __init__(self, profile):
        their_input, self.commands = os.pipe()
        self.replies, their_output = os.pipe()
        flags = ["--headless", "--remote-debugging-pipe", f"--user-data-dir={profile}"]
        if os.geteuid() == 0:
            flags.append("--no-sandbox")
        self.process = subprocess.Popen(
            ["sh", "-c", 'exec "$@" 3<&0 4>&1 </dev/null >/dev/null', "-", CHROMIUM, *flags],
            stdin=their_input,
            stdout=their_output,
            stderr=subprocess.DEVNULL,
            start_new_session=True,
        )
        os.close(their_input)
        os.close(their_output)
        self.unread, self.sent, self.session = b"", 0, {}

    def __enter__(self):
        target = self.call("Target.createTarget", url="about:blank")["targetId"]
        self.session = self.call("Target.attachToTarget", targetId=target, flatten=True)
        return self

    def __exit__(self, *_):
        os.killpg(self.process.pid, signal.SIGKILL)
        self.process.wait()
        os.close(self.commands)
        os.close(self.replies)

    def call(self, method, **params):
        self.sent += 1
        command = {"id": self.sent, "method": method, "params": params, **self.session}
        os.write(self.commands, json.dumps(command).encode() + b"\0")
        while True:
            while b"\0" not in self.unread:
                more = os.read(self.replies, 1 << 16)
                assert more, "Chromium has gone"
                self.unread += more
            text, self.unread = self.unread.split(b"\0", 1)
            reply = json.loads(text)
            if reply.get("id") == self.sent:
                assert "result" in reply, reply
                return reply["result"]

    def run(self, script):
        answer = self.call("Runtime.evaluate", expression=script, returnByValue=True)
        assert "exceptionDetails" not in answer, answer
        return answer["result"].get("value")

    def texts(self, selector):
        return self.run(f"[...document.querySelectorAll('{selector}')].map(it => it.textContent)")

    def click(self, label):
        self.run(
            "[...document.querySelectorAll('button, [role=tab]')]"
            f".find(it => (it.ariaLabel || it.textContent.trim()) == '{label}').click()"
        )
        time.sleep(0.2)

    def open(self, address, day):
        """What a crash took comes back a moment after the page opens, so this waits for it."""
        self.call("Page.navigate", url=address)
        deadline = time.monotonic() + 20
        while (shown := self.texts(".sun")) != [f"Day {day}"]:
            assert time.monotonic() < deadline, f"expected day {day}, but the page shows {shown}"
            time.sleep(0.1)

    def album(self):
        self.click("Album")
        return self.texts("main")


def twenty_days_outlast_a_kill(address, profile):
    with Browser(profile) as browser:
        browser.open(address, day=1)
        for _ in range(20):
            browser.click("Next day")
            time.sleep(0.8)
        album = browser.album()
        time.sleep(2)

    with Browser(profile) as browser:
        browser.open(address, day=21)
        assert browser.album() == album


def an_older_game_does_not_come_back(address, profile):
    with open("site/src/day-21.json") as file:
        older = file.read()

    # Chromium writes out the first text within seconds, and then waits far longer.
    with Browser(profile) as browser:
        browser.open(address, day=1)
        browser.run(f"localStorage.setItem('menagerie', {json.dumps(older)})")
        time.sleep(7)
        browser.open(address, day=21)
        for label in ["How to play", "Start again", "Clear it all", "Next day"]:
            browser.click(label)
        time.sleep(3)

    # A child who's quick can make a move on the older game, before the latest has been put back.
    with Browser(profile) as browser:
        browser.call("Page.enable")
        browser.call("Page.addScriptToEvaluateOnNewDocument", source=MOVE_ON_DAY_21)
        browser.open(address, day=2)
        time.sleep(3)

    with Browser(profile) as browser:
        browser.open(address, day=2)


def main():
    if not CHROMIUM:
        with open(os.environ["SKIP_FILE"], "w") as reason:
            reason.write("Chromium wasn't found.")
        return

    site = functools.partial(Site, directory=os.environ["SITE"])
    server = http.server.ThreadingHTTPServer(("127.0.0.1", 0), site)
    threading.Thread(target=server.serve_forever, daemon=True).start()
    for check in [twenty_days_outlast_a_kill, an_older_game_does_not_come_back]:
        with tempfile.TemporaryDirectory(ignore_cleanup_errors=True) as profile:
            check(f"http://127.0.0.1:{server.server_port}/", profile)


main()
