#!/usr/bin/env python3
"""Taps the built page on a real clock, in a Chromium that's slowed as a cheap phone would be.

A test's tab can't do this, since its frames take no time, so no tap is ever made during one.
"""
import functools
import http.server
import json
import os
import shutil
import subprocess
import tempfile
import threading
import time

DEEP_BLUE = (100, 669)
REMEMBERED = [[1, 7, 8, 10], [58, 72, 22]]

# The GPU is drawn in software, and would be far slower than any phone's.
DRAW_NOTHING = """
for (const name of ["draw", "drawIndexed"]) GPURenderPassEncoder.prototype[name] = () => {}
"""

# However fast this machine is, the frame that follows the next click takes three seconds or more.
HOLD_UP_NEXT_FRAME = """
addEventListener("click", click => requestAnimationFrame(() => {
    while (performance.now() < click.timeStamp + 3000) {}
}), { capture: true, once: true })
"""


class QuietFiles(http.server.SimpleHTTPRequestHandler):
    def log_message(self, *_):
        pass


class Phone:
    """One tab, which is driven through Chromium's DevTools pipe."""

    def __init__(self, chromium, profile):
        flags = (
            "--headless --no-sandbox --remote-debugging-pipe --disable-background-networking "
            "--enable-unsafe-webgpu --use-webgpu-adapter=swiftshader --use-angle=swiftshader "
            "--enable-features=Vulkan --use-vulkan=swiftshader"
        ).split()
        self.process = subprocess.Popen(
            ["sh", "-c", 'exec "$@" 3<&0 4>&1 >/dev/null 2>&1', "sh", chromium, *flags,
             f"--user-data-dir={profile}"],
            stdin=subprocess.PIPE, stdout=subprocess.PIPE,
        )
        self.sent, self.unread, self.replies, self.session = 0, b"", {}, {}
        tab = self.call("Target.createTarget", url="about:blank")
        self.session = self.call("Target.attachToTarget", flatten=True, **tab)
        self.call("Emulation.setDeviceMetricsOverride",
                  width=390, height=844, deviceScaleFactor=1, mobile=True)
        self.call("Emulation.setTouchEmulationEnabled", enabled=True)
        self.call("Page.enable")
        self.call("Page.addScriptToEvaluateOnNewDocument", source=DRAW_NOTHING)

    def send(self, method, **params):
        self.sent += 1
        message = {"id": self.sent, "method": method, "params": params, **self.session}
        self.process.stdin.write(json.dumps(message).encode() + b"\0")
        self.process.stdin.flush()
        return self.sent

    def call(self, method, **params):
        number = self.send(method, **params)
        while number not in self.replies:
            more = self.process.stdout.read1()
            assert more, "Chromium has gone"
            *messages, self.unread = (self.unread + more).split(b"\0")
            self.replies.update((reply.get("id"), reply) for reply in map(json.loads, messages))
        assert "error" not in self.replies[number], self.replies[number]
        return self.replies[number]["result"]

    def ask(self, code):
        return self.call("Runtime.evaluate", expression=code, returnByValue=True)["result"].get("value")

    def wait_for(self, code):
        while not self.ask(code):
            time.sleep(0.05)

    def slow_down(self, times):
        self.call("Emulation.setCPUThrottlingRate", rate=times)

    # It doesn't wait for the page, just as a finger doesn't.
    def tap(self, place):
        self.send("Input.dispatchTouchEvent", type="touchStart",
                  touchPoints=[{"x": place[0], "y": place[1]}])
        time.sleep(0.04)
        self.send("Input.dispatchTouchEvent", type="touchEnd", touchPoints=[])

    def mouse(self, change, place):
        self.send("Input.dispatchMouseEvent", type=change, x=place[0], y=place[1],
                  button="left", clickCount=1)

    def place_of(self, name):
        return self.ask(f"""{{
            const control = [...document.querySelectorAll("button, input")]
                .find(control => (control.ariaLabel ?? control.textContent) == "{name}");
            control.scrollIntoView({{ block: "nearest" }});
            const box = control.getBoundingClientRect();
            [box.x + box.width / 2, box.y + box.height / 2]
        }}""")

    def press(self, name):
        self.tap(self.place_of(name))
        self.settle()

    # Waits for half a second and ten frames, however busy the machine is.
    def settle(self):
        self.call("Runtime.evaluate", awaitPromise=True, expression="""(async () => {
            for (let k = 0; k < 10; k++) await new Promise(requestAnimationFrame)
            await new Promise(done => setTimeout(done, 500))
        })()""")

    def lamps(self):
        return self.ask("""[
            [...document.querySelectorAll(".sockets button")]
                .flatMap((socket, k) => socket.ariaPressed == "true" ? [k + 1] : []),
            [...document.querySelectorAll(".slider input")].map(slider => +slider.value),
        ]""")


def open_with_a_setting(phone, address):
    phone.slow_down(1)
    phone.call("Page.navigate", url=address)
    phone.wait_for('!!document.querySelector(".sockets")')
    phone.settle()

    # Lamp 2 isn't remembered, so it shows whether Recall has done anything.
    for name in ["Lamp 1", "Remember", "Lamp 2", "Challenges"]:
        phone.press(name)


def choose_slowly(phone, place):
    phone.slow_down(4)
    phone.ask(HOLD_UP_NEXT_FRAME)
    phone.tap(place)


def wait_for_sea(phone, title):
    phone.wait_for(f'document.querySelector(".filling dt")?.textContent == "{title}"')


def recall_in_free_play(phone):
    phone.slow_down(1)
    phone.settle()
    for name in ["Free play", "Recall"]:
        phone.press(name)
    return phone.lamps()


def a_second_tap_on_the_list_keeps_the_setting(phone):
    choose_slowly(phone, DEEP_BLUE)
    time.sleep(1)
    phone.tap(DEEP_BLUE)
    wait_for_sea(phone, "Deep blue")
    expect(recall_in_free_play(phone), REMEMBERED)


def remember_works_half_a_second_after_the_sea_appears(phone):
    choose_slowly(phone, DEEP_BLUE)
    wait_for_sea(phone, "Deep blue")
    time.sleep(0.5)
    phone.tap(DEEP_BLUE)
    expect(recall_in_free_play(phone), [list(range(1, 13)), [65, 62, 12]])


def no_press_reaches_a_control_that_has_yet_to_appear(phone):
    phone.press("First light")
    places = [phone.place_of(name) for name in ["Lamp 3", "Red", "Remember", "Recall", "Free play"]]
    belly = (218, 220)
    for way_in in [["Challenges", "First light"], ["Challenges", "Close"], ["Try again"]]:
        for name in way_in[:-1]:
            phone.press(name)
        choose_slowly(phone, phone.place_of(way_in[-1]))
        time.sleep(0.6)
        for place in [belly, *places]:
            phone.tap(place)
            time.sleep(0.1)

        # The mouse clicks each too, and its last press is only let go once Remember is on show.
        for place in [belly, *places]:
            phone.mouse("mousePressed", place)
            phone.mouse("mouseReleased", place)
        phone.mouse("mousePressed", places[2])
        phone.slow_down(1)
        phone.settle()
        phone.mouse("mouseReleased", places[2])
        phone.settle()
        expect(phone.lamps(), [[], [50, 50, 50]])

    expect(recall_in_free_play(phone), REMEMBERED)


def expect(lamps, wanted):
    assert lamps == wanted, f"the lamps are {lamps}, and should be {wanted}"


CHECKS = [
    a_second_tap_on_the_list_keeps_the_setting,
    remember_works_half_a_second_after_the_sea_appears,
    no_press_reaches_a_control_that_has_yet_to_appear,
]


def main():
    chromium = os.environ.get("CHROME") or os.environ.get("CHROME_PATH") or shutil.which("chromium")
    if not chromium:
        with open(os.environ["SKIP_FILE"], "w") as reason:
            reason.write("it needs Chromium")
        return

    files = functools.partial(QuietFiles, directory=os.environ["SITE"])
    server = http.server.ThreadingHTTPServer(("127.0.0.1", 0), files)
    threading.Thread(target=server.serve_forever, daemon=True).start()
    with tempfile.TemporaryDirectory(ignore_cleanup_errors=True) as profile:
        phone = Phone(chromium, profile)
        deadline = threading.Timer(540, phone.process.kill)
        deadline.start()
        try:
            for check in CHECKS:
                open_with_a_setting(phone, f"http://127.0.0.1:{server.server_port}/")
                check(phone)
        finally:
            phone.send("Browser.close")
            phone.process.wait()
            deadline.cancel()


if __name__ == "__main__":
    main()
