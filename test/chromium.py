"""Drives Chromium through its debugging pipe. A script that starts it is skipped if it's missing."""
import base64
import fcntl
import json
import os
import pathlib
import select
import shutil
import subprocess
import sys

# Reports what a window has on show at each of some moments.
PROBE = """(moments, selectors) => {
  const svg = document.querySelector("svg"), all = selector => [...svg.querySelectorAll(selector)];
  const opacities = selector => all(selector).map(one => +getComputedStyle(one).opacity);
  svg.pauseAnimations();
  return moments.map(seconds => {
    svg.setCurrentTime(seconds);
    const frame = {
      radii: all(".ring").map(ring => ring.r.animVal.value),
      places: all(".mushroom")
        .filter(mushroom => getComputedStyle(mushroom).visibility == "visible")
        .map(mushroom => mushroom.transform.animVal.getItem(0).matrix)
        .map(matrix => [matrix.e, matrix.f]),
    };
    for (const name in selectors) frame[name] = opacities(selectors[name]);
    return frame;
  });
}"""


def window(options):
    return subprocess.check_output([os.environ["PROGRAM"], *options.split()], text=True)


class Chromium:
    def __init__(self, width, height, *flags):
        if not shutil.which("chromium"):
            pathlib.Path(os.environ["SKIP_FILE"]).write_text("chromium isn't installed")
            sys.exit()

        (its_input, commands), (replies, its_output) = os.pipe(), os.pipe()

        # It reads descriptor 3 and writes to 4, and quits when they're closed.
        def connect():
            spares = [fcntl.fcntl(end, fcntl.F_DUPFD_CLOEXEC, 5) for end in (its_input, its_output)]
            for descriptor, spare in enumerate(spares, 3):
                os.dup2(spare, descriptor)

        command = ["chromium", "--headless", "--no-sandbox", "--disable-gpu", "--hide-scrollbars"]
        command += ["--user-data-dir=profile", "--remote-debugging-pipe", *flags]
        self.process = subprocess.Popen(
            command, preexec_fn=connect, close_fds=False, stderr=subprocess.DEVNULL
        )
        os.close(its_input)
        os.close(its_output)
        self.commands, self.replies, self.unread, self.session = commands, replies, b"", {}

        tab = self.call("Target.createTarget", url="about:blank")
        self.session = self.call("Target.attachToTarget", flatten=True, **tab)
        screen = {"width": width, "height": height, "deviceScaleFactor": 1, "mobile": False}
        self.call("Emulation.setDeviceMetricsOverride", **screen)
        self.call("Page.enable")

    def __enter__(self):
        return self

    def __exit__(self, *_):
        os.close(self.commands)
        self.process.wait(timeout=60)

    def send(self, method, **params):
        message = {"id": 1, "method": method, "params": params, **self.session}
        os.write(self.commands, json.dumps(message).encode() + b"\0")

    def receive(self):
        while b"\0" not in self.unread:
            assert select.select([self.replies], [], [], 120)[0], "Chromium doesn't answer"
            more = os.read(self.replies, 1 << 20)
            assert more, "Chromium has quit"
            self.unread += more
        text, self.unread = self.unread.split(b"\0", 1)
        message = json.loads(text)
        assert "error" not in message, message
        return message

    def call(self, method, **params):
        self.send(method, **params)
        while "id" not in (message := self.receive()):
            pass
        return message["result"]

    def run(self, script):
        result = self.call("Runtime.evaluate", expression=script, awaitPromise=True, returnByValue=True)
        assert "exceptionDetails" not in result, result
        return result["result"].get("value")

    def open(self, body):
        page = pathlib.Path("page.html").resolve()
        style = "<style>body { margin: 0 } svg { display: block; width: 100vw; height: 100vh }</style>"
        page.write_text("<!doctype html>" + style + body)
        self.send("Page.navigate", url=page.as_uri())
        is_answered = is_loaded = False
        while not (is_answered and is_loaded):
            message = self.receive()
            is_answered |= "id" in message
            is_loaded |= is_answered and message.get("method") == "Page.loadEventFired"

        # An SVG's clock only starts after the load event.
        self.run("new Promise(done => setTimeout(done))")

    def frames_at(self, moments, **selectors):
        """Returns, for each moment, the rings' "radii" and the visible mushrooms' "places".

        Under each name in `selectors`, a frame also has the opacities of the elements that it selects.
        """
        return self.run(f"({PROBE})({json.dumps(moments)}, {json.dumps(selectors)})")

    def picture_at(self, seconds):
        """Stops every window at a time, and returns a PNG of the screen."""
        self.run(f"""for (const svg of document.querySelectorAll("svg")) {{
          svg.pauseAnimations();
          svg.setCurrentTime({seconds});
        }}""")
        return base64.b64decode(self.call("Page.captureScreenshot")["data"])
