"""Opens the built site in Chromium, for what a page test can't do: read every pixel of every frame,
turn on a high-contrast theme, or change the browser's font size."""
import contextlib
import functools
import http.server
import json
import os
import shutil
import signal
import subprocess
import tempfile
import threading
from pathlib import Path


class QuietHandler(http.server.SimpleHTTPRequestHandler):
    def log_message(self, *_):
        pass


class Tab:
    def __init__(self, requests, replies, address):
        self.requests, self.replies, self.address = requests, replies, address
        self.unread, self.last_id, self.session = b"", 0, {}
        target = self.send("Target.createTarget", url="about:blank")
        self.session = self.send("Target.attachToTarget", flatten=True, **target)
        self.send("Page.enable")
        self.send("Page.addScriptToEvaluateOnNewDocument",
                  source=Path(__file__).with_name("player.js").read_text())

    def receive(self, is_wanted):
        while True:
            while b"\0" not in self.unread:
                more = self.replies.read(1 << 20)
                assert more, "Chromium has gone"
                self.unread += more
            text, self.unread = self.unread.split(b"\0", 1)
            if is_wanted(message := json.loads(text)):
                return message

    def send(self, method, **params):
        signal.alarm(300)  # A page that hangs ends the script, and Chromium goes with it.
        self.last_id += 1
        request = {"id": self.last_id, "method": method, "params": params, **self.session}
        self.requests.write(json.dumps(request).encode() + b"\0")
        self.requests.flush()
        reply = self.receive(lambda message: message.get("id") == self.last_id)
        assert "error" not in reply, reply
        return reply["result"]

    def run(self, code):
        """Runs the body of an async function in the page, which has all that's in player.js."""
        reply = self.send("Runtime.evaluate", expression=f"(async () => {{ {code} }})()",
                          awaitPromise=True, returnByValue=True)
        assert "exceptionDetails" not in reply, reply["exceptionDetails"]
        return reply["result"].get("value")

    def resize(self, width, height):
        self.send("Emulation.setDeviceMetricsOverride",
                  width=width, height=height, deviceScaleFactor=1, mobile=False)

    def set_media(self, features):
        self.send("Emulation.setEmulatedMedia",
                  features=[{"name": name, "value": value} for name, value in features.items()])

    def load(self):
        self.send("Page.navigate", url=self.address)
        self.receive(lambda message: message.get("method") == "Page.loadEventFired")
        self.run("while (!find('.lobby')) await settle()")


@contextlib.contextmanager
def open_tab():
    handler = functools.partial(QuietHandler, directory=os.environ["SITE"])
    server = http.server.ThreadingHTTPServer(("127.0.0.1", 0), handler)
    threading.Thread(target=server.serve_forever, daemon=True).start()
    program = os.environ.get("CHROME_PATH") or shutil.which("chromium") or "google-chrome"
    with tempfile.TemporaryDirectory(ignore_cleanup_errors=True) as profile:
        flags = ["--headless", "--disable-gpu", "--mute-audio", f"--user-data-dir={profile}"]
        if os.geteuid() == 0:
            flags.append("--no-sandbox")  # Chromium won't start as root with one.

        # It reads its requests from file 3, and writes its replies to file 4.
        browser = subprocess.Popen(
            ["sh", "-c", 'exec "$@" --remote-debugging-pipe 3<&0 4>&1 >&2', "sh", program, *flags],
            stdin=subprocess.PIPE, stdout=subprocess.PIPE, stderr=subprocess.DEVNULL)
        try:
            yield Tab(browser.stdin, browser.stdout.raw, f"http://127.0.0.1:{server.server_port}/")
        finally:
            browser.terminate()
            browser.wait()
