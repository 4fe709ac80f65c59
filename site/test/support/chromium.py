"""Opens a built site in a headless Chromium, and drives it over the DevTools pipe."""
import contextlib
import functools
import http.server
import json
import os
import pathlib
import shutil
import subprocess
import tempfile
import threading


class Tab:
    def __init__(self, browser, address):
        self.browser, self.address = browser, address
        self.last_id, self.session, self.events = 0, {}, set()
        target = self.call("Target.createTarget", url="about:blank")
        self.session = self.call("Target.attachToTarget", flatten=True, **target)
        self.call("Page.enable")

    def receive(self):
        text = bytearray()
        while (byte := self.browser.stdout.read(1)) != b"\0":
            if not byte:
                raise RuntimeError("Chromium has quit")
            text += byte
        message = json.loads(text)
        self.events.add(message.get("method"))

        # The page may ask before it's left, and nothing happens until that's answered.
        if message.get("method") == "Page.javascriptDialogOpening":
            self.send("Page.handleJavaScriptDialog", accept=True)
        return message

    def send(self, method, **params):
        self.last_id += 1
        request = {"id": self.last_id, "method": method, "params": params, **self.session}
        self.browser.stdin.write(json.dumps(request).encode() + b"\0")
        self.browser.stdin.flush()
        return self.last_id

    def call(self, method, **params):
        sent = self.send(method, **params)
        while (reply := self.receive()).get("id") != sent:
            pass
        if "error" in reply:
            raise RuntimeError(f"{method}: {reply['error']}")
        return reply["result"]

    def wait_for(self, event):
        while event not in self.events:
            self.receive()

    def load(self, *names):
        """Loads the page on a new tape."""
        self.visit(self.address, *names, first="sessionStorage.clear()")

    def visit(self, address, *names, first=""):
        """Goes to an address, and runs these scripts from this folder before the page's own."""
        scripts = [pathlib.Path(__file__).with_name(name).read_text() for name in names]
        added = self.call("Page.addScriptToEvaluateOnNewDocument", source="\n".join([first, *scripts]))
        self.events.clear()
        self.call("Page.navigate", url=address)
        self.wait_for("Page.loadEventFired")
        self.call("Page.removeScriptToEvaluateOnNewDocument", **added)

    def run(self, code):
        """Runs the body of an async function, as part of a person's gesture."""
        outcome = self.call(
            "Runtime.evaluate",
            expression=f"(async () => {{ {code} }})()",
            awaitPromise=True,
            returnByValue=True,
            userGesture=True,
        )
        if "exceptionDetails" in outcome:
            raise RuntimeError(outcome["exceptionDetails"]["exception"]["description"])
        return outcome["result"].get("value")


class QuietHandler(http.server.SimpleHTTPRequestHandler):
    def log_message(self, *_):
        pass


def find_chromium():
    names = [os.environ.get("CHROME"), os.environ.get("CHROME_PATH")]
    names += ["chromium", "chromium-browser", "google-chrome", "chrome-headless-shell"]
    for name in names:
        if name and shutil.which(name):
            return name
    raise RuntimeError("Chromium isn't on PATH, and CHROME_PATH doesn't name it")


@contextlib.contextmanager
def open_site(folder):
    handler = functools.partial(QuietHandler, directory=folder)
    server = http.server.ThreadingHTTPServer(("127.0.0.1", 0), handler)
    threading.Thread(target=server.serve_forever, daemon=True).start()
    profile = tempfile.mkdtemp()
    flags = ["--headless", "--mute-audio", "--disable-background-networking"]
    flags += ["--remote-debugging-pipe", f"--user-data-dir={profile}"]

    # This is the setting that Stet's own page tests go by.
    if os.environ.get("STET_NO_BROWSER_SANDBOX") == "1":
        flags.append("--no-sandbox")

    # Chromium reads requests from descriptor 3, and answers on descriptor 4.
    browser = subprocess.Popen(
        ["sh", "-c", 'exec "$@" 3<&0 4>&1 </dev/null >/dev/null', "sh", find_chromium(), *flags],
        stdin=subprocess.PIPE,
        stdout=subprocess.PIPE,
        stderr=subprocess.DEVNULL,
    )
    try:
        yield Tab(browser, f"http://127.0.0.1:{server.server_port}/")
    finally:
        browser.terminate()
        browser.wait()
        server.shutdown()
        shutil.rmtree(profile, ignore_errors=True)
