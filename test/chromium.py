"""Serves the built site and drives a real Chromium, for the scripts beside this file."""
import fcntl
import functools
import http.server
import json
import os
import shutil
import signal
import subprocess
import sys
import threading
import time

CHROMIUM = os.environ.get("CHROME_PATH") or shutil.which("chromium")


class Browser:
    """A Chromium with the page open, which is driven through its debugging pipe."""

    def __init__(self, profile, url):
        its_input, our_output = os.pipe()
        our_input, its_output = os.pipe()

        def connect():
            # Chromium listens on descriptor 3 and answers on 4.
            moved = [fcntl.fcntl(end, fcntl.F_DUPFD, 5) for end in (its_input, its_output)]
            os.dup2(moved[0], 3)
            os.dup2(moved[1], 4)

        flags = ["--headless", "--no-sandbox", "--remote-debugging-pipe"]
        flags += ["--disable-background-networking", f"--user-data-dir={profile}"]
        self.process = subprocess.Popen(
            [CHROMIUM, *flags],
            preexec_fn=connect,
            close_fds=False,
            start_new_session=True,
            stderr=subprocess.DEVNULL,
        )
        os.close(its_input)
        os.close(its_output)
        self.input, self.output = open(our_input, "rb"), open(our_output, "wb", buffering=0)
        self.session = {}
        tab = self.send("Target.createTarget", url=url)
        self.session = self.send("Target.attachToTarget", flatten=True, **tab)

    def send(self, method, **params):
        request = {"id": 1, "method": method, "params": params, **self.session}
        self.output.write(json.dumps(request).encode() + b"\0")
        while True:
            reply = json.loads(b"".join(iter(self.next_byte, b"\0")))
            if "id" in reply:
                return reply.get("result", {})

    def next_byte(self):
        return self.input.read(1) or sys.exit("Chromium has gone.")

    def evaluate(self, script):
        reply = self.send("Runtime.evaluate", expression=script, returnByValue=True)
        return reply.get("result", {}).get("value")

    def expect(self, script, expected):
        """Runs the script until it gives that answer."""
        for _ in range(200):
            found = self.evaluate(script)
            if found == expected:
                return
            time.sleep(0.1)
        sys.exit(f"Expected {expected!r}, and found {found!r}.")

    def click(self, selector):
        self.expect(f"document.querySelector('{selector}').click(); true", True)

    def choose_sample(self, name):
        """Presses it in the menu of samples, which has to be open."""
        samples = "[...document.querySelectorAll('.sample')]"
        self.expect(f"{samples}.find(it => it.textContent == '{name}').click(); true", True)

    def enter(self, selector, text):
        self.expect(f"document.querySelector('{selector}').select(); true", True)
        self.send("Input.insertText", text=text)
        self.expect("document.activeElement.blur(); true", True)

    def press(self, key, code=0, modifiers=0, **effect):
        """Presses a real key. Its effect is the `text` that it types, or its editing `commands`."""
        named = {"key": key, "windowsVirtualKeyCode": code, "modifiers": modifiers}
        self.send("Input.dispatchKeyEvent", type="keyDown", **named, **effect)
        self.send("Input.dispatchKeyEvent", type="keyUp", **named)

    def shows(self, selector, texts):
        self.expect(f"[...document.querySelectorAll('{selector}')].map(it => it.innerText)", texts)

    def close(self):
        os.killpg(self.process.pid, signal.SIGKILL)
        self.process.wait()


class QuietFiles(http.server.SimpleHTTPRequestHandler):
    def log_message(self, *_):
        pass


def serve_site():
    """Returns the page's address. If there's no Chromium, it skips the script instead."""
    if not CHROMIUM:
        with open(os.environ["SKIP_FILE"], "w") as reason:
            reason.write("There's no Chromium.")
        sys.exit()

    files = functools.partial(QuietFiles, directory=os.environ["SITE"])
    server = http.server.ThreadingHTTPServer(("127.0.0.1", 0), files)
    threading.Thread(target=server.serve_forever, daemon=True).start()
    return f"http://127.0.0.1:{server.server_port}/"
