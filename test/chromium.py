"""Drives one tab in Chromium, for a script that needs more than a scene can see."""
import contextlib
import json
import os
import shutil
import subprocess
import tempfile
import time

PATH = shutil.which("chromium") or shutil.which("chrome-headless-shell")


class Tab:
    def __init__(self, commands, replies):
        self.commands, self.replies, self.count, self.session = commands, replies, 0, {}
        target = self.send("Target.createTarget", url="about:blank")
        self.session = self.send("Target.attachToTarget", **target, flatten=True)

    def send(self, method, **params):
        self.count += 1
        command = {"id": self.count, "method": method, "params": params} | self.session
        self.commands.write(json.dumps(command).encode() + b"\0")
        self.commands.flush()
        while True:
            reply = json.loads(b"".join(iter(self.next_byte, b"\0")))
            if reply.get("id") == self.count:
                return reply.get("result", {})

    def next_byte(self):
        byte = self.replies.read(1)
        assert byte, "Chromium has stopped"
        return byte

    def wait_for(self, expression):
        """Returns the JavaScript expression's value, once it has one that's true."""
        for _ in range(600):
            reply = self.send("Runtime.evaluate", expression=expression, returnByValue=True)
            if "exceptionDetails" not in reply and (value := reply.get("result", {}).get("value")):
                return value
            time.sleep(0.1)
        raise TimeoutError(expression)

    def visit(self, address):
        self.wait_for("window.isEarlierPage = true")
        self.send("Page.navigate", url=address)
        self.wait_for("!window.isEarlierPage && document.readyState == 'complete'")

    def click(self, selector):
        self.wait_for(f"document.querySelector({json.dumps(selector)}).click() ?? true")


@contextlib.contextmanager
def open_tab():
    with tempfile.TemporaryDirectory(ignore_cleanup_errors=True) as profile:
        flags = ["--headless", "--remote-debugging-pipe", f"--user-data-dir={profile}"]
        if os.environ.get("STET_NO_BROWSER_SANDBOX"):
            flags.append("--no-sandbox")

        # Chromium reads its commands from descriptor 3, and replies on 4.
        command = ["sh", "-c", 'exec "$@" 3<&0 4>&1 >/dev/null 2>&1', "sh", PATH, *flags]
        with subprocess.Popen(command, stdin=subprocess.PIPE, stdout=subprocess.PIPE) as browser:
            try:
                yield Tab(browser.stdin, browser.stdout)
            finally:
                browser.terminate()
