"""The built page in Chromium, on a touch screen and in real time, which page tests don't have."""

import contextlib
import fcntl
import functools
import http.server
import json
import os
import shutil
import signal
import subprocess
import tempfile
import threading
import time

TIME_LIMIT = 480  # seconds, for a whole script


class QuietFiles(http.server.SimpleHTTPRequestHandler):
    def log_message(self, *_):
        pass


class Phone:
    """Input isn't waited for, and says when it was made, however late a busy machine sends it."""

    def __init__(self, commands, replies, address):
        self.commands, self.replies, self.address = commands, replies, address
        self.last_id, self.unread, self.session = 0, b"", {}
        target = self.call("Target.createTarget", url="about:blank")
        self.session = self.call("Target.attachToTarget", flatten=True, **target)
        self.call("Emulation.setTouchEmulationEnabled", enabled=True)
        self.resize(390, 800)

    def send(self, method, **params):
        self.last_id += 1
        command = {"id": self.last_id, "method": method, "params": params, **self.session}
        os.write(self.commands, json.dumps(command).encode() + b"\0")
        return self.last_id

    def call(self, method, **params):
        return self.reply_to(self.send(method, **params))

    def reply_to(self, command_id):
        while True:
            while b"\0" not in self.unread:
                more = os.read(self.replies, 1 << 16)
                assert more, "Chromium has ended"
                self.unread += more
            text, self.unread = self.unread.split(b"\0", 1)
            reply = json.loads(text)
            assert "error" not in reply, reply
            if reply.get("id") == command_id:
                return reply["result"]

    def evaluate(self, code):
        reply = self.call("Runtime.evaluate", expression=code, returnByValue=True, awaitPromise=True)
        assert "exceptionDetails" not in reply, reply
        return reply["result"].get("value")

    def resize(self, width, height):
        size = {"width": width, "height": height, "deviceScaleFactor": 1}
        self.call("Emulation.setDeviceMetricsOverride", mobile=True, **size)

    def slow_down(self, times):
        self.call("Emulation.setCPUThrottlingRate", rate=times)

    def open_with(self, progress):
        self.slow_down(1)
        self.call("Page.navigate", url=self.address + "/licenses.txt")
        self.evaluate(f"localStorage.progress = {json.dumps(json.dumps(progress))}")
        self.call("Page.navigate", url=self.address)
        self.wait_for(f"Map {progress.get('answered', 0) + 1} ·")

    def wait_for(self, text):
        """Returns once the text is on the screen, and the page is at rest."""
        while text not in self.evaluate("document.body?.innerText ?? ''"):
            time.sleep(0.05)
        self.rest()

    def rest(self):
        for _ in range(4):
            self.evaluate("new Promise(requestAnimationFrame)")

    def text(self, selector):
        return self.evaluate(f"document.querySelector({json.dumps(selector)}).innerText")

    def saved(self):
        return json.loads(self.evaluate("localStorage.progress"))

    def middle_of(self, label):
        return self.evaluate(f"""{{
          const button = [...document.querySelectorAll("button")]
            .find(it => (it.ariaLabel ?? it.innerText.trim()) == {json.dumps(label)})
          button.scrollIntoView({{ block: "nearest" }})
          const box = button.getBoundingClientRect();
          [box.x + box.width / 2, box.y + box.height / 2]
        }}""")

    def send_at(self, moment, method, **params):
        time.sleep(max(0, moment - time.time()))
        self.send(method, timestamp=moment, **params)

    def touch(self, step, moment, place=None):
        points = [{"x": place[0], "y": place[1]}] if place else []
        self.send_at(moment, "Input.dispatchTouchEvent", type=step, touchPoints=points)

    def tap(self, place, moment):
        self.touch("touchStart", moment, place)
        self.touch("touchEnd", moment + 0.001)

    def tap_button(self, label):
        """Returns the moment of the tap, as soon as the page begins to handle it."""
        place = self.middle_of(label)
        listener = "new Promise(done => addEventListener('click', () => done(), true))"
        heard = self.send("Runtime.evaluate", expression=listener, awaitPromise=True)
        self.rest()
        moment = time.time()
        self.tap(place, moment)
        self.reply_to(heard)
        return moment

    def choose(self, label):
        """Taps a button, and then pauses, so that the next tap doesn't make a double one."""
        self.tap_button(label)
        self.rest()
        time.sleep(0.6)


@contextlib.contextmanager
def open_phone():
    names = [os.environ.get("CHROME"), os.environ.get("CHROME_PATH"), "chromium", "google-chrome"]
    chromium = next(filter(None, (shutil.which(name) for name in names if name)), None)
    assert chromium, "this script needs Chromium"

    files = functools.partial(QuietFiles, directory=os.environ["SITE"])
    server = http.server.ThreadingHTTPServer(("127.0.0.1", 0), files)
    threading.Thread(target=server.serve_forever, daemon=True).start()

    # Chromium reads commands from descriptor 3, and replies on 4.
    (its_input, commands), (replies, its_output) = os.pipe(), os.pipe()
    its_ends = [fcntl.fcntl(end, fcntl.F_DUPFD, 5) for end in (its_input, its_output)]
    with tempfile.TemporaryDirectory(ignore_cleanup_errors=True) as profile:
        flags = ["--headless", "--no-sandbox", "--remote-debugging-pipe", f"--user-data-dir={profile}"]
        browser = subprocess.Popen(
            ["bash", "-c", 'exec "$@" 3<&{} 4>&{}'.format(*its_ends), "bash", chromium, *flags],
            pass_fds=its_ends,
            stderr=subprocess.DEVNULL,
        )
        for end in (its_input, its_output, *its_ends):
            os.close(end)
        signal.signal(signal.SIGALRM, signal.default_int_handler)
        signal.alarm(TIME_LIMIT)
        try:
            yield Phone(commands, replies, f"http://127.0.0.1:{server.server_port}")
        finally:
            browser.terminate()
            browser.wait()
