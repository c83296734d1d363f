"""What the scripts share: this builds the page, serves it on the loopback address, and runs JavaScript
on it in Chromium."""
import contextlib
import functools
import http.server
import json
import os
import pathlib
import shutil
import signal
import subprocess
import sys
import tempfile
import threading

HELPERS = pathlib.Path(__file__).with_name("helpers.js").read_text()
MOST_SECONDS = 600


class QuietHandler(http.server.SimpleHTTPRequestHandler):
    def log_message(self, *_):
        pass

    def handle(self):
        # A page that's being left hangs up on what it has asked for.
        with contextlib.suppress(ConnectionError):
            super().handle()


class Tab:
    """Speaks Chromium's DevTools protocol, whose messages are JSON with a zero byte after each."""

    def __init__(self, process, address):
        self.process, self.address, self.unread, self.session = process, address, b"", {}
        target = self.call("Target.createTarget", url="about:blank")
        self.session = self.call("Target.attachToTarget", flatten=True, **target)
        self.call("Page.enable")
        self.load()

    def receive(self, is_awaited):
        while True:
            while b"\0" not in self.unread:
                more = self.process.stdout.read1()
                assert more, "Chromium has stopped"
                self.unread += more
            text, self.unread = self.unread.split(b"\0", 1)
            if is_awaited(message := json.loads(text)):
                return message

    def call(self, method, **params):
        request = {"id": 1, "method": method, "params": params, **self.session}
        self.process.stdin.write(json.dumps(request).encode() + b"\0")
        self.process.stdin.flush()
        reply = self.receive(lambda message: "id" in message)
        assert "result" in reply, reply
        return reply["result"]

    def load(self, query=""):
        self.call("Page.navigate", url=self.address + query)
        self.receive(lambda message: message.get("method") == "Page.loadEventFired")
        self.run("() => until(() => one('.tally'))")

    def resize(self, width, height):
        self.call("Emulation.setDeviceMetricsOverride", width=width, height=height, deviceScaleFactor=1, mobile=False)

    def run(self, function, *arguments):
        """Calls a JavaScript function on the page, and waits for its result. It may use helpers.js."""
        code = f"{{ {HELPERS}; ({function})(...{json.dumps(arguments)}) }}"
        reply = self.call("Runtime.evaluate", expression=code, awaitPromise=True, returnByValue=True)
        assert "exceptionDetails" not in reply, reply["exceptionDetails"]
        return reply["result"].get("value")

    def open_save(self, number, flight="dawn", signs=()):
        """Opens a shift in which only these signs have been held up, on the flight with this name."""
        log = [{"flight": flight, "move": {"hold_up": sign}} for sign in signs]
        self.run("save => localStorage.setItem('shift', save)", json.dumps({"number": number, "log": log}))
        self.load()


@contextlib.contextmanager
def open_page(project=".", build_flags=()):
    """Builds the project's page, and gives a tab that shows it. A script that then hangs is ended."""
    signal.signal(signal.SIGALRM, lambda *_: sys.exit("This has hung."))
    signal.alarm(MOST_SECONDS)
    with tempfile.TemporaryDirectory() as scratch:
        subprocess.run(["stet", "build", *build_flags, "-o", f"{scratch}/built"], cwd=project, check=True)
        with open_site(f"{scratch}/built") as tab:
            yield tab


@contextlib.contextmanager
def open_site(folder):
    handler = functools.partial(QuietHandler, directory=folder)
    program = os.environ.get("CHROME") or os.environ.get("CHROME_PATH") or shutil.which("chromium")
    assert program, "Put chromium on the PATH, or name it in CHROME_PATH."
    with (
        http.server.ThreadingHTTPServer(("127.0.0.1", 0), handler) as server,
        tempfile.TemporaryDirectory(ignore_cleanup_errors=True) as profile,
    ):
        threading.Thread(target=server.serve_forever, daemon=True).start()
        flags = ["--headless", "--remote-debugging-pipe", f"--user-data-dir={profile}"]
        flags.append("--disable-background-networking")
        if os.geteuid() == 0:
            flags.append("--no-sandbox")  # Chromium won't start as root without it.

        # Chromium reads its commands from descriptor 3, and answers on 4.
        command = ["sh", "-c", 'exec "$@" 3<&0 4>&1 >/dev/null 2>&1', "sh", program, *flags]
        with subprocess.Popen(command, stdin=subprocess.PIPE, stdout=subprocess.PIPE) as process:
            try:
                yield Tab(process, f"http://127.0.0.1:{server.server_port}/")
            finally:
                process.terminate()
                server.shutdown()
