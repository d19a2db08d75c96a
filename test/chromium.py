"""Drives the built site in a real Chromium, for what a page test can't do to a browser."""
import fcntl
import functools
import http.server
import json
import os
import shutil
import signal
import subprocess
import sys
import threading
import time

# Sets a slider or a list by its label. A slider that's still held hasn't reported a "change" yet.
SET_FIELD = """(label, value, { isHeld } = {}) => {
    const field = document.querySelector(`[aria-label="${label}"]`)
    field.value = value
    field.dispatchEvent(new Event("input", { bubbles: true }))
    if (!isHeld) field.dispatchEvent(new Event("change", { bubbles: true }))
}"""


class QuietHandler(http.server.SimpleHTTPRequestHandler):
    def log_message(self, *_):
        pass


def serve_site():
    """Serves the site until the script ends, in four minutes at most, and gives its address."""
    signal.signal(signal.SIGALRM, lambda *_: sys.exit("the script ran out of time"))
    signal.alarm(240)
    handler = functools.partial(QuietHandler, directory=os.environ["SITE"])
    server = http.server.ThreadingHTTPServer(("127.0.0.1", 0), handler)
    threading.Thread(target=server.serve_forever, daemon=True).start()
    return f"http://127.0.0.1:{server.server_port}/"


class Chromium:
    """One tab. At the end of its `with`, the browser is killed with no chance to save."""

    def __init__(self, profile):
        program = os.environ.get("CHROME_PATH") or shutil.which("chromium")
        flags = ["--headless", "--disable-background-networking", "--remote-debugging-pipe"]
        if os.geteuid() == 0:
            flags.append("--no-sandbox")  # It won't start as root with one.

        # Chromium reads commands from descriptor 3, and replies on 4.
        its_input, self.commands = os.pipe()
        self.replies, its_output = os.pipe()

        def connect():
            ends = [fcntl.fcntl(end, fcntl.F_DUPFD, 5) for end in (its_input, its_output)]
            os.dup2(ends[0], 3)
            os.dup2(ends[1], 4)

        self.process = subprocess.Popen(
            [program, f"--user-data-dir={profile}", *flags],
            preexec_fn=connect, close_fds=False, start_new_session=True,
            stdout=subprocess.DEVNULL, stderr=subprocess.DEVNULL,
        )
        os.close(its_input)
        os.close(its_output)
        self.unread, self.calls, self.session = b"", 0, {}

    def __enter__(self):
        return self

    def __exit__(self, *_):
        os.killpg(self.process.pid, signal.SIGKILL)
        self.process.wait()

    def call(self, method, **params):
        self.calls += 1
        command = {"id": self.calls, "method": method, "params": params, **self.session}
        os.write(self.commands, json.dumps(command).encode() + b"\0")
        while True:
            while b"\0" not in self.unread:
                self.unread += os.read(self.replies, 65536) or sys.exit("Chromium has gone")
            text, self.unread = self.unread.split(b"\0", 1)
            reply = json.loads(text)
            if reply.get("id") == self.calls:
                assert "error" not in reply, reply
                return reply["result"]

    def open(self, address):
        tab = self.call("Target.createTarget", url="about:blank")
        self.session = self.call("Target.attachToTarget", flatten=True, **tab)
        self.call("Page.navigate", url=address)
        assert becomes_true(lambda: self.text("#beam")), "the page didn't open"

    def run(self, script):
        reply = self.call("Runtime.evaluate", expression=script, awaitPromise=True)
        assert "exceptionDetails" not in reply, reply
        return reply["result"].get("value")

    def text(self, selector):
        return self.run(
            f"[...document.querySelectorAll({selector!r})].map(it => it.textContent).join('')"
        )

    def click(self, selector):
        self.run(f"document.querySelector({selector!r}).click()")

    def set_field(self, label, value):
        self.run(f"({SET_FIELD})({label!r}, {value!r})")

    def still_toes(self):
        self.click("#tools [role=switch]")


def becomes_true(condition):
    deadline = time.monotonic() + 20
    while not condition() and time.monotonic() < deadline:
        time.sleep(0.2)
    return condition()
