"""Opens the built site in Chromium, for what a page test can't do: set the browser's font size."""
import contextlib
import fcntl
import functools
import http.server
import json
import os
import shutil
import subprocess
import tempfile
import threading

# The page only has frames when it's asked to, each a quarter of a second long. Nothing is drawn in
# them, since drawing in software is slow.
FRAMES = """
  const waiting = [];
  let now = 0;
  window.requestAnimationFrame = callback => waiting.push(callback);
  window.frame = async () => {
    now += 250;
    for (const callback of waiting.splice(0)) callback(now);
    await new Promise(done => setTimeout(done));
  };
  GPURenderPassEncoder.prototype.draw = () => {};
"""


class QuietHandler(http.server.SimpleHTTPRequestHandler):
    def log_message(self, *_):
        pass


class Tab:
    """Speaks the DevTools protocol over a pair of pipes."""

    def __init__(self, commands, replies):
        self.commands, self.replies = commands, replies
        self.unread, self.count, self.session = b"", 0, {}
        target = self.send("Target.createTarget", url="about:blank")
        self.session = self.send("Target.attachToTarget", flatten=True, **target)

    def send(self, method, **params):
        self.count += 1
        command = {"id": self.count, "method": method, "params": params, **self.session}
        os.write(self.commands, json.dumps(command).encode() + b"\0")
        while True:
            reply = self.receive()
            if reply.get("id") == self.count:
                assert "error" not in reply, reply
                return reply["result"]

    def receive(self):
        while b"\0" not in self.unread:
            more = os.read(self.replies, 1 << 16)
            assert more, "Chromium has stopped"
            self.unread += more
        message, self.unread = self.unread.split(b"\0", 1)
        return json.loads(message)

    def run(self, script):
        """The value of a JavaScript expression, which may await."""
        reply = self.send(
            "Runtime.evaluate",
            expression=f"(async () => {script})()",
            awaitPromise=True,
            returnByValue=True,
        )
        assert "exceptionDetails" not in reply, reply
        return reply["result"].get("value")

    def run_until(self, condition):
        self.run(f"{{ while (!({condition})) await frame() }}")

    def settle(self):
        self.run("{ for (let k = 0; k < 3; k++) await frame() }")

    def set_font_size(self, pixels):
        self.send("Page.setFontSizes", fontSizes={"standard": pixels})

    def set_touch_screen(self, has_one):
        self.send("Emulation.setTouchEmulationEnabled", enabled=has_one)

    def resize(self, width, height):
        self.send(
            "Emulation.setDeviceMetricsOverride",
            width=width,
            height=height,
            deviceScaleFactor=1,
            mobile=False,
        )

    def press(self, *keys):
        for key in keys:
            for kind in ["keyDown", "keyUp"]:
                self.send("Input.dispatchKeyEvent", type=kind, key=key)
        self.settle()

    def tap(self, x, y):
        for kind in ["mousePressed", "mouseReleased"]:
            self.send("Input.dispatchMouseEvent", type=kind, x=x, y=y, button="left", clickCount=1)
        self.settle()


@contextlib.contextmanager
def open_site(folder, setup):
    """A tab that shows the site in this folder, and has run the JavaScript in `setup` first."""
    handler = functools.partial(QuietHandler, directory=folder)
    server = http.server.ThreadingHTTPServer(("127.0.0.1", 0), handler)
    threading.Thread(target=server.serve_forever, daemon=True).start()
    (its_input, commands), (replies, its_output) = os.pipe(), os.pipe()

    def lend_pipes():
        spares = [fcntl.fcntl(end, fcntl.F_DUPFD, 10) for end in [its_input, its_output]]
        for number, spare in zip([3, 4], spares):
            os.dup2(spare, number)

    with tempfile.TemporaryDirectory(ignore_cleanup_errors=True) as profile:
        browser = subprocess.Popen(
            [
                os.environ.get("CHROME_PATH") or shutil.which("chromium") or "google-chrome",
                "--headless",
                "--remote-debugging-pipe",
                f"--user-data-dir={profile}",
                "--disable-background-networking",
                "--enable-unsafe-webgpu",
                "--enable-features=Vulkan",
                "--use-vulkan=swiftshader",
                "--use-angle=swiftshader",
                "--use-webgpu-adapter=swiftshader",
                # Chromium won't start its own sandbox for root.
                *(["--no-sandbox"] if os.geteuid() == 0 else []),
            ],
            preexec_fn=lend_pipes,
            close_fds=False,
            stderr=subprocess.DEVNULL,
        )
        os.close(its_input)
        os.close(its_output)
        try:
            tab = Tab(commands, replies)
            tab.send("Page.enable")
            tab.send("Page.addScriptToEvaluateOnNewDocument", source=FRAMES + setup)
            tab.send("Page.navigate", url=f"http://127.0.0.1:{server.server_port}/")
            tab.run_until("document.querySelector('.clock')")
            yield tab
        finally:
            browser.terminate()
            browser.wait()
            server.shutdown()
