"""Serves the built site, and drives it in Chromium, for the scripts beside this file."""
import contextlib
import http.server
import json
import os
import shutil
import signal
import subprocess
import tempfile
import threading
import time

SITE = os.environ["SITE"]

# This runs before each page. It makes today 1 March 2027, and gives the steps their helpers.
PRELUDE = """{
  const realNow = Date.now, shift = Date.UTC(2027, 2, 1, 9) - realNow();
  Date.now = () => realNow() + shift;
  window.find = (selector, text) =>
    [...document.querySelectorAll(selector)].find(it => it.textContent.trim() == text);
  localStorage.setItem("shows-sample", "false");
}"""


class Site(http.server.SimpleHTTPRequestHandler):
    def translate_path(self, path):
        file = os.path.join(SITE, os.path.relpath(super().translate_path(path)))
        return file if os.path.isfile(file) else os.path.join(SITE, "index.html")

    def log_message(self, *_):
        pass


class Chromium:
    """A browser with empty storage, driven over the pipe of its DevTools protocol."""

    def __init__(self, profile):
        names = [os.environ.get("CHROME"), os.environ.get("CHROME_PATH")]
        names += ["chrome-headless-shell", "chromium", "chromium-browser", "google-chrome"]
        program = next(filter(None, (shutil.which(name) for name in names if name)))
        flags = ["--headless", "--remote-debugging-pipe", f"--user-data-dir={profile}"]
        if os.environ.get("STET_NO_BROWSER_SANDBOX"):
            flags.append("--no-sandbox")

        # Chromium reads commands from descriptor 3, and answers on 4.
        command = ["sh", "-c", 'exec "$@" 3<&0 4>&1 >/dev/null 2>&1', "sh", program, *flags]
        self.process = subprocess.Popen(command, stdin=subprocess.PIPE, stdout=subprocess.PIPE)
        self.unread, self.last_id = b"", 0

    def call(self, method, session=None, **params):
        self.last_id += 1
        message = {"id": self.last_id, "method": method, "params": params}
        if session:
            message["sessionId"] = session
        self.process.stdin.write(json.dumps(message).encode() + b"\0")
        self.process.stdin.flush()
        while True:
            while b"\0" not in self.unread:
                more = self.process.stdout.read1()
                assert more, "Chromium has stopped"
                self.unread += more
            text, self.unread = self.unread.split(b"\0", 1)
            answer = json.loads(text)
            if answer.get("id") == self.last_id:
                return answer.get("result", {})

    def close(self):
        self.process.stdin.close()  # Chromium quits when its pipe closes.
        try:
            self.process.wait(10)
        finally:
            self.process.kill()


class Tab:
    def __init__(self, browser, address):
        self.browser = browser
        target = browser.call("Target.createTarget", url="about:blank", newWindow=True)
        self.session = browser.call("Target.attachToTarget", flatten=True, **target)["sessionId"]
        browser.call("Page.enable", self.session)
        browser.call("Page.setInterceptFileChooserDialog", self.session, enabled=True)
        browser.call("Page.addScriptToEvaluateOnNewDocument", self.session, source=PRELUDE)
        url = f"http://127.0.0.1:{server.server_port}{address}"
        browser.call("Page.navigate", self.session, url=url)

    def run(self, script):
        options = {"expression": script, "awaitPromise": True, "returnByValue": True}
        answer = self.browser.call("Runtime.evaluate", self.session, **options)
        return answer.get("result", {}).get("value")

    def wait_for(self, script):
        deadline = time.monotonic() + 30
        while not (value := self.run(script)):
            assert time.monotonic() < deadline, f"{script}\n{self.run('document.body.innerText')}"
            time.sleep(0.05)
        return value

    def click(self, label):
        x, y = self.wait_for(f"""{{
          const button = find("button", {label!r});
          document.getAnimations().forEach(it => it.finish());
          button.scrollIntoView({{ block: "center" }});
          const box = button.getBoundingClientRect();
          [box.x + box.width / 2, box.y + box.height / 2];
        }}""")
        for kind in ["mousePressed", "mouseReleased"]:
            event = {"type": kind, "x": x, "y": y, "button": "left", "clickCount": 1}
            self.browser.call("Input.dispatchMouseEvent", self.session, **event)

    def choose_file(self, button, name, text):
        self.click(button)
        self.run(f"""{{
          const field = document.querySelector("input[type=file]"), chosen = new DataTransfer();
          chosen.items.add(new File([{json.dumps(text)}], {name!r}));
          field.files = chosen.files;
          field.dispatchEvent(new Event("change", {{ bubbles: true }}));
        }}""")

    def restore(self, book):
        self.choose_file("Restore a backup", "backup.json", json.dumps(book))
        self.click("Restore")
        self.wait_for("document.body.innerText.includes('Backup restored.')")

    def text(self, selector):
        return self.wait_for(f"document.querySelector({selector!r}).innerText")

    def has_reported_change(self):
        """A form closes when its change is made, and otherwise says why it wasn't."""
        self.wait_for("!document.querySelector('dialog[open]:not(:has(.alert))')")
        return self.run("!document.querySelector('dialog[open]')")


@contextlib.contextmanager
def fresh_browser():
    with tempfile.TemporaryDirectory(ignore_cleanup_errors=True) as profile:
        browser = Chromium(profile)
        try:
            yield browser
        finally:
            browser.close()


def give_up(*_):
    raise TimeoutError("the browser isn't answering")


signal.signal(signal.SIGALRM, give_up)
signal.alarm(180)
server = http.server.ThreadingHTTPServer(("127.0.0.1", 0), Site)
threading.Thread(target=server.serve_forever, daemon=True).start()
