"""What the scripts here need to open the built site in Chromium, and hear its loudspeaker."""
import functools
import http.server
import json
import os
import shutil
import subprocess
import sys
import tempfile
import threading
import time

# Puts two analysers beside whatever the page connects to its loudspeaker. The slow one takes in a
# third of a second at once, so a held note stands out in it, and a bubble doesn't.
EAVESDROP = """
const connect = AudioNode.prototype.connect
AudioNode.prototype.connect = function (target) {
  if (target instanceof AudioDestinationNode) {
    window.ear = new AnalyserNode(this.context, { smoothingTimeConstant: 0 })
    window.slowEar = new AnalyserNode(this.context, { smoothingTimeConstant: 0, fftSize: 16384 })
    connect.call(this, window.ear)
    connect.call(this, window.slowEar)
  }
  return connect.call(this, target)
}
window.loudest = (ear = window.ear, lowestHertz = 0) => {
  if (!ear) return null
  const levels = new Float32Array(ear.frequencyBinCount)
  ear.getFloatFrequencyData(levels)
  levels.fill(-Infinity, 0, lowestHertz * ear.fftSize / ear.context.sampleRate)
  const peak = Math.max(...levels)
  const hertz = levels.indexOf(peak) * ear.context.sampleRate / ear.fftSize
  return { hertz, decibels: Math.max(peak, -200) }
}
"""

NOTICE = "document.querySelector('.rocker').innerText.includes(\"can't play\")"
SOUND = "loudest()?.decibels > -50"
TILT = "document.querySelector('#jar').transform.baseVal[0].angle"

# A browser may refuse to start its sound again during a phone call, or with no loudspeaker.
REFUSABLE = """
const resume = AudioContext.prototype.resume
AudioContext.prototype.resume = function () {
  const refusal = new DOMException('refused', 'InvalidStateError')
  return window.isRefusing ? Promise.reject(refusal) : resume.call(this)
}
"""

# Each of these takes away one step on the way to the loudspeaker.
BREAKAGES = [
    "delete window.AudioContext",
    "AudioContext = function () { throw new DOMException('none', 'NotSupportedError') }",
    "delete BaseAudioContext.prototype.audioWorklet; delete window.AudioWorkletNode",
    "AudioWorklet.prototype.addModule = () => Promise.reject(new DOMException('', 'AbortError'))",
]


class Tab:
    """A Chromium tab, driven through the DevTools protocol on a pair of pipes."""

    def __init__(self, chromium, profile):
        command = [chromium, "--headless", "--no-sandbox", "--remote-debugging-pipe"]
        command.append(f"--user-data-dir={profile}")
        self.process = subprocess.Popen(
            ["sh", "-c", 'exec "$@" 3<&0 4>&1 >/dev/null 2>&1', "sh", *command],
            stdin=subprocess.PIPE,
            stdout=subprocess.PIPE,
        )
        self.last_id, self.session = 0, {}
        target = self.call("Target.createTarget", url="about:blank")
        self.session = self.call("Target.attachToTarget", flatten=True, **target)

    def call(self, method, **params):
        self.last_id += 1
        request = {"id": self.last_id, "method": method, "params": params, **self.session}
        self.process.stdin.write(json.dumps(request).encode() + b"\0")
        self.process.stdin.flush()
        while True:
            reply = self.read()
            if reply.get("id") == self.last_id:
                return reply["result"]

    def read(self):
        message = bytearray()
        while (byte := self.process.stdout.read(1)) != b"\0":
            if not byte:
                sys.exit("Chromium stopped")
            message += byte
        return json.loads(message)

    def open_site(self, first=""):
        """Opens the page, in which the script `first` runs before any of its own."""
        self.call("Page.enable")
        self.call("Page.addScriptToEvaluateOnNewDocument", source=EAVESDROP + first)
        self.call("Page.navigate", url=serve_site())

    def open_on_phone(self, first="", screen=(390, 844)):
        size = {"width": screen[0], "height": screen[1], "deviceScaleFactor": 1, "mobile": True}
        self.call("Emulation.setDeviceMetricsOverride", **size)
        self.call("Emulation.setTouchEmulationEnabled", enabled=True)
        self.open_site(first)
        self.wait_for("the jar", "!!document.querySelector('.stage')")

    def evaluate(self, code, is_gesture=False):
        """The browser allows sound after a gesture, so just looking at the page mustn't be one."""
        options = {"returnByValue": True, "userGesture": is_gesture}
        return self.call("Runtime.evaluate", expression=code, **options)["result"].get("value")

    def wait_for(self, what, code):
        deadline = time.monotonic() + 30
        while not self.evaluate(code):
            if time.monotonic() > deadline:
                sys.exit(f"gave up waiting for {what}, and heard {self.evaluate('loudest()')}")
            time.sleep(0.03)
        print(f"ok: {what}")

    def click(self, label):
        buttons = "[...document.querySelectorAll('button')]"
        button = f"{buttons}.find(b => b.innerText.startsWith('{label}'))"
        self.wait_for(f"the button {label}", f"!!{button}")
        self.evaluate(f"{button}.click()", is_gesture=True)

    def slide(self, label, value):
        slider = f"document.querySelector('[aria-label=\"{label}\"]')"
        self.wait_for(f"the slider {label}", f"!!{slider}")
        event = "new Event('input', { bubbles: true })"
        self.evaluate(f"{slider}.value = {value}; {slider}.dispatchEvent({event})")

    def place(self, selector, x, y):
        """The point that's at a share of an element's width and height."""
        element = f"document.querySelector('{selector}')"
        box = self.evaluate(f"{element}.getBoundingClientRect().toJSON()")
        return {"x": box["x"] + x * box["width"], "y": box["y"] + y * box["height"]}

    def mouse(self, kind, x, y, button="none", buttons=0):
        place = self.place(".stage", x, y)
        self.call("Input.dispatchMouseEvent", type=kind, button=button, buttons=buttons, **place)

    def finger(self, kind, *places):
        self.call("Input.dispatchTouchEvent", type=kind, touchPoints=places)

    def swipe_jar_toward_bird(self):
        """Leaves the finger down."""
        self.finger("touchStart", self.place(".stage", 0.75, 0.25))
        self.finger("touchMove", self.place(".stage", 0.8, 0.65))
        self.wait_for("the jar to tilt", f"{TILT} > 25")

    def close(self):
        self.process.stdin.close()
        self.process.wait(timeout=30)


class QuietHandler(http.server.SimpleHTTPRequestHandler):
    def log_message(self, *_):
        pass


def serve_site():
    handler = functools.partial(QuietHandler, directory=os.environ["SITE"])
    server = http.server.ThreadingHTTPServer(("127.0.0.1", 0), handler)
    threading.Thread(target=server.serve_forever, daemon=True).start()
    return f"http://127.0.0.1:{server.server_port}/"


def run(*checks):
    """Gives each check a browser of its own."""
    chromium = os.environ.get("CHROME_PATH") or shutil.which("chromium")
    if not chromium:
        with open(os.environ["SKIP_FILE"], "w") as reason:
            reason.write("Chromium isn't installed")
        return

    for check in checks:
        with tempfile.TemporaryDirectory(ignore_cleanup_errors=True) as profile:
            tab = Tab(chromium, profile)
            try:
                check(tab)
            finally:
                tab.close()
