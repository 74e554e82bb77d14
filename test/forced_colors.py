#!/usr/bin/env python3
"""Looks at the built page's pixels with forced colors on, which a Stet test can't turn on."""
import fcntl
import functools
import http.server
import json
import math
import os
import shutil
import signal
import statistics
import subprocess
import tempfile
import threading
import time


class Tab:
    """A tab of a headless Chromium, driven through its DevTools pipe."""

    def __init__(self, profile, address):
        self.address = address
        program = os.environ.get("CHROME_PATH") or shutil.which("chromium") or "google-chrome"
        (its_input, commands), (replies, its_output) = os.pipe(), os.pipe()

        # Chromium reads descriptor 3 and writes 4.
        def connect():
            ends = [fcntl.fcntl(end, fcntl.F_DUPFD, 5) for end in (its_input, its_output)]
            os.dup2(ends[0], 3)
            os.dup2(ends[1], 4)

        flags = ["--headless", "--no-sandbox", "--remote-debugging-pipe", "--window-size=1200,2400"]
        self.process = subprocess.Popen(
            [program, *flags, f"--user-data-dir={profile}"],
            preexec_fn=connect, close_fds=False, stderr=subprocess.DEVNULL)
        os.close(its_input)
        os.close(its_output)
        self.commands, self.replies = commands, replies
        self.unread, self.count, self.session = b"", 0, {}
        target = self.send("Target.createTarget", url="about:blank")
        self.session = self.send("Target.attachToTarget", flatten=True, **target)

    def send(self, method, **params):
        self.count += 1
        command = {"id": self.count, "method": method, "params": params, **self.session}
        os.write(self.commands, json.dumps(command).encode() + b"\0")
        while True:
            while b"\0" not in self.unread:
                more = os.read(self.replies, 1 << 20)
                assert more, "Chromium has gone"
                self.unread += more
            text, self.unread = self.unread.split(b"\0", 1)
            reply = json.loads(text)
            if reply.get("id") == self.count:
                assert "result" in reply, reply
                return reply["result"]

    def run(self, code):
        reply = self.send("Runtime.evaluate", expression=code, awaitPromise=True, returnByValue=True)
        assert "exceptionDetails" not in reply, reply
        return reply["result"].get("value")

    def wait_for(self, selector):
        while not self.run(f"document.querySelector({json.dumps(selector)}) != null"):
            time.sleep(0.05)

    def click(self, selector):
        self.wait_for(selector)
        self.run(f"document.querySelector({json.dumps(selector)}).click()")
        time.sleep(0.3)

    def set_colors(self, scheme, forced):
        media = {"prefers-color-scheme": scheme, "forced-colors": forced, "prefers-reduced-motion": "reduce"}
        self.send("Emulation.setEmulatedMedia", features=[{"name": k, "value": v} for k, v in media.items()])

    def open_race(self, moves):
        lineup = {"course": "rabbit", "opponent": "friend", "red_name": "", "blue_name": "", "first": "red"}
        self.send("Page.navigate", url=self.address + "/icon.svg")
        self.wait_for("svg:root")
        self.run(f"localStorage.race = {json.dumps(json.dumps({'lineup': lineup, 'moves': moves}))}")
        self.send("Page.navigate", url=self.address)
        self.wait_for(".board")

    def pictures(self, selector):
        """What's on the screen in each matching element's box, as rows of [red, green, blue]."""
        png = self.send("Page.captureScreenshot")["data"]
        return self.run("""(async (png, selector) => {
          const image = await createImageBitmap(new Blob([Uint8Array.from(atob(png), c => c.charCodeAt(0))]))
          const screen = new OffscreenCanvas(image.width, image.height).getContext("2d")
          screen.drawImage(image, 0, 0)
          return [...document.querySelectorAll(selector)].map(element => {
            const box = element.getBoundingClientRect()
            const {data, width, height} = screen.getImageData(...[box.x, box.y, box.width, box.height].map(Math.round))
            const pixel = (x, y) => [...data.subarray(4 * (y * width + x), 4 * (y * width + x) + 3)]
            return Array.from({length: height}, (_, y) => Array.from({length: width}, (_, x) => pixel(x, y)))
          })
        })""" + f"({json.dumps(png)}, {json.dumps(selector)})")

    def close(self):
        self.process.terminate()
        self.process.wait()


def hops(*dice):
    return [move for die in dice for move in ({"roll": [die] * 3}, {"keep": 0})]


WINNING_RUN = hops(6, 3, 6, 3, 6, 4, 6)
BOTH_GAMBLE = hops(6, 3, 5) + ["rest"] + hops(6) + ["rest"] + hops(3, 4, 3, 4, 6, 3, 5, 5, 3, 3, 6)
PAPER = {"light": [255, 255, 255], "dark": [0, 0, 0]}


def contrast(one, other):
    """The ratio that WCAG defines, from 1 to 21. A shape needs 3."""
    def brightness(color):
        linear = [part / 3294 if part <= 10 else (part / 269 + 0.0521) ** 2.4 for part in color]
        return 0.2126 * linear[0] + 0.7152 * linear[1] + 0.0722 * linear[2] + 0.05

    return max(brightness(one), brightness(other)) / min(brightness(one), brightness(other))


def inked(picture, scheme):
    """The share of a picture that stands out from the page."""
    pixels = [pixel for row in picture for pixel in row]
    return sum(contrast(pixel, PAPER[scheme]) >= 3 for pixel in pixels) / len(pixels)


def is_drawn(picture, scheme):
    """A poor call's bar has pale stripes over nearly half of it."""
    return inked(picture, scheme) > 0.4


def check_winning_run(tab, scheme):
    tab.open_race(WINNING_RUN)
    tab.wait_for(".bar")
    for selector, count in [(".bar:not(.down)", 5), (".bar.down", 1), (".swatch", 2), (".gauge span", 2)]:
        drawn = sum(is_drawn(picture, scheme) for picture in tab.pictures(selector))
        if drawn != count:
            yield f"{drawn} of {selector} are drawn, and not {count}"


# A shape has no words of its own, and a solid background that's neither the page's nor a dialog's.
MARK_SHAPES = """{
  const dialog = [...document.querySelectorAll("dialog[open]")].at(-1)
  const area = dialog ?? document.querySelector("main")
  const panel = dialog ?? document.querySelector(".board")
  const fill = element => getComputedStyle(element).backgroundColor
  for (const element of document.querySelectorAll("*")) {
    element.toggleAttribute("data-shape", area.contains(element)
      && !element.matches("button, input, svg, svg *, details *")
      && ![...element.childNodes].some(node => node instanceof Text && node.data.trim())
      && fill(element).startsWith("rgb(") && fill(element) != fill(panel))
  }
  [...document.querySelectorAll("[data-shape]")].map(element => element.className)
}"""


def check_every_shape(tab, scheme):
    """Forced colors paint over backgrounds, so look for whatever is drawn by one, on each screen."""
    tab.open_race(BOTH_GAMBLE)
    seen = 0
    for button in [".gamble", "header button", "[aria-label='Copy Home Paddock']"]:
        tab.click(button)
        tab.set_colors(scheme, "none")
        names = tab.run(MARK_SHAPES)
        tab.set_colors(scheme, "active")
        seen += len(names)
        for name, picture in zip(names, tab.pictures("[data-shape]")):
            if not is_drawn(picture, scheme):
                yield f"a shape of class '{name}' doesn't stand out"
    assert seen >= 16, "twelve bars, two swatches and two gauges are shapes"


def main_color(picture):
    return statistics.mode(tuple(pixel) for row in picture for pixel in row)


def check_sides_and_pick(tab, scheme):
    tab.open_race(BOTH_GAMBLE)
    for side in ["red", "blue"]:
        tab.click(f".gamble.side-{side}")
        red, blue = map(main_color, tab.pictures(".swatch"))
        if math.dist(red, blue) < 100:
            yield "the legend's two colors are alike"
        shapes = tab.pictures(f".side-{side} :is(.bar, .gauge span)")
        if {main_color(picture) for picture in shapes} != {red if side == "red" else blue}:
            yield f"{side}'s bars and gauges aren't all in its color"

        left_edges = [[row[:2] for row in picture] for picture in tab.pictures(".gamble")]
        framed = [at for at, edge in enumerate(left_edges) if is_drawn(edge, scheme)]
        if framed != [0 if side == "red" else 3]:
            yield f"with {side}'s first gamble picked, those with a frame are {framed}"


class QuietHandler(http.server.SimpleHTTPRequestHandler):
    def log_message(self, *_):
        pass


def main():
    signal.signal(signal.SIGALRM, signal.default_int_handler)
    signal.alarm(180)
    handler = functools.partial(QuietHandler, directory=os.environ["SITE"])
    server = http.server.ThreadingHTTPServer(("127.0.0.1", 0), handler)
    faults = []
    with tempfile.TemporaryDirectory(ignore_cleanup_errors=True) as profile:
        tab = Tab(profile, f"http://127.0.0.1:{server.server_port}")
        try:
            threading.Thread(target=server.serve_forever, daemon=True).start()
            for scheme in PAPER:
                tab.set_colors(scheme, "active")
                for check in [check_winning_run, check_every_shape, check_sides_and_pick]:
                    faults += [f"{scheme}: {fault}" for fault in check(tab, scheme)]
        finally:
            tab.close()
    if faults:
        raise SystemExit("\n".join(dict.fromkeys(faults)))


if __name__ == "__main__":
    main()
