"""Opens the built site in headless Chromium, and runs JavaScript in it."""
import contextlib
import fcntl
import functools
import http.server
import itertools
import json
import os
import pathlib
import shutil
import subprocess
import tempfile
import threading


def scripts(*names):
    """The text of these files, which are beside this one."""
    return "\n".join((pathlib.Path(__file__).parent / name).read_text() for name in names)


class Tab:
    """One visit to the page."""

    def __init__(self, browser, session):
        self.browser, self.session = browser, session

    def devtools(self, method, **params):
        return self.browser.call(method, self.session, **params)

    def evaluate(self, code, is_gesture=False):
        return self.devtools(
            "Runtime.evaluate", expression=code, userGesture=is_gesture, awaitPromise=True, returnByValue=True
        )["result"].get("value")

    def press(self, *labels, is_gesture=False):
        """Presses each button in turn. Only a gesture lets the page make a sound."""
        self.evaluate(f"controls.pressEach({json.dumps(labels)})", is_gesture)

    def buttons(self):
        return self.evaluate("[...controls.buttons().keys()]")

    def texts(self, selector):
        return self.evaluate(f"controls.texts({json.dumps(selector)})")

    def become_phone(self, width, height):
        self.devtools(
            "Emulation.setDeviceMetricsOverride", width=width, height=height, deviceScaleFactor=1, mobile=True
        )
        self.devtools("Emulation.setTouchEmulationEnabled", enabled=True)


class Browser:
    """Speaks the DevTools protocol over a pair of pipes."""

    def __init__(self, commands, replies, address):
        self.commands, self.replies, self.address = commands, replies, address
        self.ids = itertools.count(1)
        self.unread = b""

    def call(self, method, session=None, **params):
        command = {"id": next(self.ids), "method": method, "params": params}
        if session:
            command["sessionId"] = session
        self.commands.write(json.dumps(command).encode() + b"\0")
        self.commands.flush()
        while (reply := self.read()).get("id") != command["id"]:
            pass
        if "error" in reply or "exceptionDetails" in reply["result"]:
            raise RuntimeError(f"{method} failed: {reply}")
        return reply["result"]

    def read(self):
        while b"\0" not in self.unread:
            more = self.replies.read1()
            if not more:
                raise RuntimeError("Chromium has quit")
            self.unread += more
        message, self.unread = self.unread.split(b"\0", 1)
        return json.loads(message)

    @contextlib.contextmanager
    def first_visit(self, preamble="", phone=None):
        """Runs controls.js and `preamble`, loads the page, and gives its Tab.

        `phone` is the width and height of a phone's screen to load it on.
        """
        profile = self.call("Target.createBrowserContext")
        try:
            self.call("Browser.setDownloadBehavior", behavior="deny", **profile)
            target = self.call("Target.createTarget", url="about:blank", **profile)
            tab = Tab(self, self.call("Target.attachToTarget", flatten=True, **target)["sessionId"])
            if phone:
                tab.become_phone(*phone)
            tab.devtools("Page.enable")
            tab.devtools("Page.addScriptToEvaluateOnNewDocument", source=scripts("controls.js") + ";" + preamble)
            tab.devtools("Page.navigate", url=self.address)
            tab.evaluate("controls.loaded")
            yield tab
        finally:
            self.call("Target.disposeBrowserContext", **profile)


class QuietHandler(http.server.SimpleHTTPRequestHandler):
    def log_message(self, *_):
        pass


def find_chromium():
    names = [os.environ.get("CHROME_PATH"), os.environ.get("CHROME")]
    for name in filter(None, names + ["chromium", "chromium-browser", "google-chrome"]):
        if path := shutil.which(name):
            return path
    raise RuntimeError("Put Chromium on PATH, or set CHROME_PATH")


@contextlib.contextmanager
def launch(site, preferences=None):
    (their_commands, commands), (replies, their_replies) = os.pipe(), os.pipe()

    def hand_over_pipes():
        # Chromium expects them as descriptors 3 and 4, where one of them may be already.
        ends = [fcntl.fcntl(end, fcntl.F_DUPFD_CLOEXEC, 5) for end in (their_commands, their_replies)]
        os.dup2(ends[0], 3)
        os.dup2(ends[1], 4)

    with tempfile.TemporaryDirectory(ignore_cleanup_errors=True) as folder:
        os.mkdir(f"{folder}/Default")
        with open(f"{folder}/Default/Preferences", "w") as file:
            json.dump(preferences or {}, file)
        chromium = subprocess.Popen(
            [
                find_chromium(), "--headless", "--no-sandbox", "--remote-debugging-pipe",
                "--disable-background-networking", "--mute-audio", f"--user-data-dir={folder}",
            ],
            preexec_fn=hand_over_pipes, close_fds=False, stderr=subprocess.DEVNULL,
        )
        os.close(their_commands)
        os.close(their_replies)
        handler = functools.partial(QuietHandler, directory=site)
        server = http.server.ThreadingHTTPServer(("127.0.0.1", 0), handler)
        threading.Thread(target=server.serve_forever, daemon=True).start()
        try:
            # Chromium quits when its pipes are closed.
            with open(commands, "wb") as writer, open(replies, "rb") as reader:
                yield Browser(writer, reader, f"http://127.0.0.1:{server.server_port}/")
        finally:
            server.shutdown()
            server.server_close()
            chromium.wait()
