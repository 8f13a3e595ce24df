"""Drives the built site in Chromium, for what a page test can't see, such as paper and time."""
import base64
import contextlib
import fcntl
import functools
import http.server
import json
import os
import select
import shutil
import signal
import subprocess
import sys
import tempfile
import threading
import time


class Frozen(Exception):
    """The page didn't answer in time."""


class QuietFiles(http.server.SimpleHTTPRequestHandler):
    def log_message(self, *_):
        pass


@contextlib.contextmanager
def open_tab():
    """The page, in a browser of its own."""
    names = [os.environ.get("CHROME_PATH"), os.environ.get("CHROME"), "chromium", "google-chrome"]
    program = next((name for name in names if name and shutil.which(name)), None)
    if program is None:
        with open(os.environ["SKIP_FILE"], "w") as skip:
            skip.write("Chromium wasn't found.")
        sys.exit(0)

    files = functools.partial(QuietFiles, directory=os.environ["SITE"])
    with http.server.ThreadingHTTPServer(("127.0.0.1", 0), files) as server, \
            tempfile.TemporaryDirectory(ignore_cleanup_errors=True) as profile:
        threading.Thread(target=server.serve_forever, daemon=True).start()
        tab = Tab(program, profile)
        try:
            tab.start(f"http://127.0.0.1:{server.server_port}/")
            yield tab
        finally:
            os.killpg(tab.browser.pid, signal.SIGKILL)
            tab.browser.wait()
            server.shutdown()


class Tab:
    def __init__(self, program, profile):
        (their_input, self.commands), (self.replies, their_output) = os.pipe(), os.pipe()

        # Chromium reads commands from descriptor 3, and answers on 4.
        def connect():
            ends = [fcntl.fcntl(end, fcntl.F_DUPFD, 5) for end in (their_input, their_output)]
            os.dup2(ends[0], 3)
            os.dup2(ends[1], 4)

        self.browser = subprocess.Popen(
            [program, "--headless", "--no-sandbox", "--disable-background-networking",
             "--remote-debugging-pipe", f"--user-data-dir={profile}"],
            preexec_fn=connect, close_fds=False, start_new_session=True,
            stdout=subprocess.DEVNULL, stderr=subprocess.DEVNULL)
        os.close(their_input)
        os.close(their_output)
        self.unread, self.last_id, self.session, self.patience = b"", 0, {}, 60

    def start(self, address):
        target = self.send("Target.createTarget", url="about:blank")
        self.session = self.send("Target.attachToTarget", flatten=True, **target)
        self.resize(1440, 900)
        self.send("Page.navigate", url=address)
        self.wait_for(".totals")

    def send(self, method, **params):
        self.last_id += 1
        command = {"id": self.last_id, "method": method, "params": params, **self.session}
        with open(self.commands, "wb", closefd=False) as pipe:
            pipe.write(json.dumps(command).encode() + b"\0")
        while True:
            while b"\0" not in self.unread:
                if not select.select([self.replies], [], [], self.patience)[0]:
                    raise Frozen(f"no answer for {self.patience} s")
                more = os.read(self.replies, 1 << 20)
                assert more, "Chromium has quit"
                self.unread += more
            message, self.unread = self.unread.split(b"\0", 1)
            reply = json.loads(message)
            if reply.get("id") == self.last_id:
                assert "error" not in reply, reply
                return reply["result"]

    def run(self, script):
        answer = self.send("Runtime.evaluate",
                           expression=script, returnByValue=True, awaitPromise=True)
        assert "exceptionDetails" not in answer, answer
        return answer["result"].get("value")

    def resize(self, width, height):
        self.send("Emulation.setDeviceMetricsOverride",
                  width=width, height=height, deviceScaleFactor=1, mobile=False)

    def settle(self):
        """Waits until the page has drawn what it has to."""
        self.run("new Promise(done => requestAnimationFrame(() => requestAnimationFrame(done)))")

    def finish_animations(self):
        self.run("""Promise.allSettled(document.getAnimations()
            .filter(it => it.effect.getTiming().iterations < Infinity).map(it => it.finished))""")

    def wait_for(self, selector):
        give_up = time.monotonic() + self.patience
        while not self.run(f"document.querySelector({json.dumps(selector)}) !== null"):
            assert time.monotonic() < give_up, f"{selector} never came"
            time.sleep(0.02)
        self.settle()

    def texts(self, selector):
        return self.run(f"""[...document.querySelectorAll({json.dumps(selector)})]
            .filter(it => it.checkVisibility()).map(it => it.innerText.trim())""")

    def click(self, name):
        self.run(f"""[...document.querySelectorAll("button, [role]")]
            .find(it => (it.ariaLabel ?? it.textContent).startsWith({json.dumps(name)})
                && it.matches("button, [role=button], [role=tab]"))
            .dispatchEvent(new MouseEvent("click", {{ bubbles: true }}))""")
        self.settle()

    def reload(self):
        self.run("document.querySelector('.totals').className = ''")
        self.send("Page.reload")
        self.wait_for(".totals")

    def open_scheme(self, scheme):
        """Opens a scheme as a file, in place of whichever is there."""
        self.run(f"""{{
            const files = new DataTransfer(), field = document.querySelector(".masthead input")
            files.items.add(new File([{json.dumps(json.dumps(scheme))}], "scheme.json"))
            field.files = files.files
            field.dispatchEvent(new Event("change", {{ bubbles: true }}))
        }}""")
        self.wait_for("[aria-label=Undo]:enabled")

    def print_to_pdf(self, paper):
        # A dialog fades in, and nobody could print it before that's over.
        self.finish_animations()
        width, height = {"Letter": (8.5, 11), "A4": (8.27, 11.69)}[paper]
        pdf = self.send("Page.printToPDF", paperWidth=width, paperHeight=height)
        return base64.b64decode(pdf["data"])
