"""Drives the built site in Chromium, for what Stet's page tests can't emulate or measure."""
import contextlib
import functools
import http.server
import json
import os
import shutil
import subprocess
import tempfile
import threading
import time


class Chromium:
    """Speaks the DevTools protocol, which Chromium reads on descriptor 3 and writes on 4."""

    def __init__(self, profile):
        program = os.environ.get("CHROME_PATH") or shutil.which("chromium")
        self.process = subprocess.Popen(
            ["sh", "-c", 'exec "$@" 3<&0 4>&1 >/dev/null 2>&1', "sh", program, "--headless",
             "--no-sandbox", "--remote-debugging-pipe", f"--user-data-dir={profile}"],
            stdin=subprocess.PIPE, stdout=subprocess.PIPE)
        self.unread = b""
        self.last_id = 0

    def call(self, method, session=None, **params):
        self.last_id += 1
        request = {"id": self.last_id, "method": method, "params": params}
        if session:
            request["sessionId"] = session
        self.process.stdin.write(json.dumps(request).encode() + b"\0")
        self.process.stdin.flush()
        while True:
            while b"\0" not in self.unread:
                more = self.process.stdout.read1(1 << 20)
                assert more, "Chromium has stopped"
                self.unread += more
            text, self.unread = self.unread.split(b"\0", 1)
            reply = json.loads(text)
            if reply.get("id") == self.last_id:
                assert "result" in reply, reply
                return reply["result"]


class Tab:
    def __init__(self, chromium, address):
        self.chromium, self.address = chromium, address
        target = chromium.call("Target.createTarget", url="about:blank")["targetId"]
        self.session = chromium.call("Target.attachToTarget", targetId=target, flatten=True)["sessionId"]

    def call(self, method, **params):
        return self.chromium.call(method, self.session, **params)

    def run(self, script):
        reply = self.call("Runtime.evaluate", expression=script, awaitPromise=True, returnByValue=True)
        assert "exceptionDetails" not in reply, reply
        return reply["result"].get("value")

    def resize(self, width, height, pixel_ratio=1):
        self.call("Emulation.setDeviceMetricsOverride", width=width, height=height,
                  deviceScaleFactor=pixel_ratio, mobile=False)

    def load(self):
        self.run("window.isOld = true")
        self.call("Page.navigate", url=self.address)
        deadline = time.monotonic() + 60
        while not self.run("!window.isOld && !!document.querySelector('main')"):
            assert time.monotonic() < deadline, "the page didn't load"
            time.sleep(0.05)

    def load_save(self, save):
        self.load()
        self.run(f"localStorage['what-do-i-call-her'] = {json.dumps(save)}")
        self.load()

    def click(self, *labels):
        """Clicks the last control whose label is, or else starts with, each of these."""
        for label in labels:
            self.run("""(async label => {
              const controls = [...document.querySelectorAll('button, [role=button], [role=tab]')]
              const name = it => it.ariaLabel ?? it.textContent.trim()
              const found = controls.findLast(it => name(it) == label)
                ?? controls.findLast(it => name(it).startsWith(label))
              if (!found) throw Error('nothing is labeled ' + label)
              found.dispatchEvent(new MouseEvent('click', { bubbles: true }))
              await new Promise(done => setTimeout(done, 30))
            })(%s)""" % json.dumps(label))


@contextlib.contextmanager
def served(site):
    """Gives a function that opens a blank tab, which can load the site."""
    class Quiet(http.server.SimpleHTTPRequestHandler):
        def log_message(self, *_):
            pass

    server = http.server.ThreadingHTTPServer(("127.0.0.1", 0), functools.partial(Quiet, directory=site))
    threading.Thread(target=server.serve_forever, daemon=True).start()
    with tempfile.TemporaryDirectory(ignore_cleanup_errors=True) as profile:
        chromium = Chromium(profile)
        try:
            yield lambda: Tab(chromium, f"http://127.0.0.1:{server.server_port}/")
        finally:
            chromium.process.terminate()
            chromium.process.wait()
