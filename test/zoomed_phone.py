#!/usr/bin/env python3
"""Swipes on the built page in Chromium, as on a phone that's zoomed in.

This can't be a page test, since a pinch's zoom ends there when the fingers lift.
"""
import functools
import http.server
import json
import os
import shutil
import signal
import subprocess
import tempfile
import threading
import time

MONDAY = [("rest", 0, 6), ("driving", 6, 12), ("rest", 12, 13), ("driving", 13, 19)]
PERIODS = [{"status": status, "span": {"from": a * 60, "until": b * 60}} for status, a, b in MONDAY]
ACCOUNT = {"first_day": "2027-02-22", "periods": PERIODS}
SAVED = json.dumps({"open": {"id": 0, "log": {"account": ACCOUNT}}})


class Phone:
    """A Chromium with a phone's screen, which is driven over its debugging pipe."""

    def __init__(self, profile):
        chromium = os.environ.get("CHROME_PATH") or os.environ.get("CHROME") or shutil.which("chromium")
        flags = ["--headless", "--no-sandbox", "--remote-debugging-pipe", f"--user-data-dir={profile}"]
        self.process = subprocess.Popen(
            ["sh", "-c", 'exec "$@" 3<&0 4>&1 >/dev/null 2>&1', "sh", chromium, *flags],
            stdin=subprocess.PIPE,
            stdout=subprocess.PIPE,
        )
        self.session, self.calls, self.unread = {}, 0, b""

    def call(self, method, **params):
        self.calls += 1
        request = {"id": self.calls, "method": method, "params": params, **self.session}
        self.process.stdin.write(json.dumps(request).encode() + b"\0")
        self.process.stdin.flush()
        while True:
            while b"\0" not in self.unread:
                more = self.process.stdout.read1()
                assert more, "Chromium has ended"
                self.unread += more
            message, self.unread = self.unread.split(b"\0", 1)
            reply = json.loads(message)
            if reply.get("id") == self.calls:
                assert "error" not in reply, reply
                return reply["result"]

    def ask(self, script):
        reply = self.call("Runtime.evaluate", expression=script, returnByValue=True, awaitPromise=True)
        assert "exceptionDetails" not in reply, reply
        return reply["result"].get("value")

    def wait_for(self, condition):
        deadline = time.monotonic() + 20
        while not self.ask(f"Boolean({condition})"):
            assert time.monotonic() < deadline, f"this never came true: {condition}"
            time.sleep(0.05)

    def wait_for_frames(self):
        for _ in range(5):
            self.ask("new Promise(requestAnimationFrame)")

    def open(self, url):
        target = self.call("Target.createTarget", url="about:blank")
        self.session = self.call("Target.attachToTarget", **target, flatten=True)
        self.call("Emulation.setDeviceMetricsOverride", width=390, height=800, deviceScaleFactor=1, mobile=True)
        self.call("Emulation.setTouchEmulationEnabled", enabled=True, maxTouchPoints=5)
        self.call("Page.enable")
        self.call("Page.addScriptToEvaluateOnNewDocument", source=f"localStorage['duty-logs'] = {SAVED!r}")
        self.call("Page.navigate", url=url)
        self.wait_for("document.querySelectorAll('#day-0 .bar').length == 4")

    def close(self):
        self.process.terminate()
        self.process.wait()

    def texts(self, selector):
        return self.ask(f"[...document.querySelectorAll({selector!r})].map(it => it.textContent)")

    def click(self, selector, text):
        self.ask(f"[...document.querySelectorAll({selector!r})].find(it => it.textContent == {text!r}).click()")

    def zoom(self, scale):
        self.call("Emulation.setPageScaleFactor", pageScaleFactor=scale)
        self.wait_for(f"visualViewport.scale == {scale}")
        self.wait_for_frames()

    def points(self, selector, *hours):
        """Scrolls to a drawing, and gives where some hours of a day are in its top lane."""
        element = f"document.querySelector({selector!r})"
        self.ask(f"{element}.scrollIntoView({{block: 'center', inline: 'center'}})")
        self.wait_for_frames()
        box = self.ask(f"{element}.getBoundingClientRect().toJSON()")
        left, top = self.ask("[visualViewport.offsetLeft, visualViewport.offsetTop]")
        y = box["y"] + box["height"] / 6 - top
        return [{"x": box["x"] + box["width"] * hour / 24 - left, "y": y} for hour in hours]

    def touch(self, selector, *hours):
        first, *rest = self.points(selector, *hours)
        left = self.ask("visualViewport.pageLeft")
        self.call("Input.dispatchTouchEvent", type="touchStart", touchPoints=[first])
        for point in rest:
            self.call("Input.dispatchTouchEvent", type="touchMove", touchPoints=[point])
            self.wait_for_frames()
        self.call("Input.dispatchTouchEvent", type="touchEnd", touchPoints=[])
        self.wait_for_frames()
        return self.ask("visualViewport.pageLeft") - left

    def swipe(self, selector):
        """Swipes from 16:00 to 14:00, and gives how far the view moved. It ends still, with no fling."""
        return self.touch(selector, 16, 15.5, 15, 14.5, 14.25, 14, 14, 14)

    def drag_mouse(self, selector, start, end):
        steps = zip(["mousePressed", "mouseMoved", "mouseReleased"], self.points(selector, start, end, end))
        for step, point in steps:
            self.call("Input.dispatchMouseEvent", type=step, button="left", clickCount=1, **point)
            self.wait_for_frames()


def check_every_section(phone):
    """While the page is zoomed in, nothing on it keeps a finger from moving the view."""
    holders = """[...document.querySelectorAll('body *')]
      .filter(it => !['auto', 'manipulation'].includes(getComputedStyle(it).touchAction))
      .map(it => it.classList[0] ?? it.tagName)"""

    phone.zoom(2)
    found = {}
    for section in ["Entries", "Clocks", "Log", "Week"]:
        phone.click("[role=tab]", section)
        phone.wait_for(f"document.querySelector('[role=tab][aria-selected=true]').textContent == {section!r}")
        found[section] = set(phone.ask(holders))
    assert not any(found.values()), f"these hold a zoomed view still: {found}"


def check_mondays_log(phone):
    def monday():
        return phone.texts("#day-0 dd")[1], phone.texts(".overruns b")

    phone.zoom(2)
    moved = phone.swipe("#day-0 .surface")
    assert monday() == ("12h", ["Daily driving clock, 1h over"]), f"a zoomed swipe drew: {monday()}"
    assert moved > 0, "a zoomed swipe didn't move the view"

    phone.drag_mouse("#day-0 .surface", 16, 15)
    assert monday() == ("11h", []), f"a mouse didn't draw while zoomed in: {monday()}"

    phone.touch("#day-0 .surface", 17)
    phone.wait_for("document.querySelector('dialog #end-time')?.value == '19:00'")
    phone.click("dialog button", "Cancel")
    phone.wait_for("!document.querySelector('dialog[open]')")

    phone.zoom(1)
    phone.swipe("#day-0 .surface")
    assert monday() == ("10h", []), f"a swipe at normal size didn't draw: {monday()}"


class QuietHandler(http.server.SimpleHTTPRequestHandler):
    def log_message(self, *_):
        pass


def give_up(*_):
    raise TimeoutError("Chromium took over three minutes")


def main():
    signal.signal(signal.SIGALRM, give_up)
    signal.alarm(180)
    handler = functools.partial(QuietHandler, directory=os.environ["SITE"])
    server = http.server.ThreadingHTTPServer(("127.0.0.1", 0), handler)
    threading.Thread(target=server.serve_forever, daemon=True).start()
    with tempfile.TemporaryDirectory(ignore_cleanup_errors=True) as profile:
        phone = Phone(profile)
        try:
            phone.open(f"http://127.0.0.1:{server.server_port}/")
            check_every_section(phone)
            check_mondays_log(phone)
        finally:
            phone.close()


if __name__ == "__main__":
    main()
