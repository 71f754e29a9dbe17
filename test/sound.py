#!/usr/bin/env python3
"""No noise is queued while the browser still forbids sound, and noises play once it allows them.

A page test can't hear, so this drives the built site in Chromium, and notes each tone that starts.
"""
import functools, http.server, itertools, json, math, os, shutil, subprocess, tempfile, threading, time

LISTENER = """
localStorage.setItem("logbook", '{"has_sound":true}');
window.tones = [];
const start = OscillatorNode.prototype.start;
OscillatorNode.prototype.start = function (when) {
  tones.push(navigator.userActivation.hasBeenActive ? "played" : "queued");
  start.call(this, when);
};
"""

WHEEL = 'document.querySelector(".axis-x .handwheel")?.getBoundingClientRect().toJSON()'


class QuietHandler(http.server.SimpleHTTPRequestHandler):
    def log_message(self, *_):
        pass


class Tab:
    """A Chromium tab, reached by the DevTools protocol on the browser's descriptors 3 and 4."""

    def __init__(self, profile):
        chromium = os.environ.get("CHROME_PATH") or shutil.which("chromium") or "google-chrome"
        self.browser = subprocess.Popen(
            ["sh", "-c", 'exec "$@" 3<&0 4>&1 >/dev/null 2>&1', "sh", chromium, "--headless",
             "--no-sandbox", "--remote-debugging-pipe", f"--user-data-dir={profile}"],
            stdin=subprocess.PIPE, stdout=subprocess.PIPE)
        self.ids, self.session = itertools.count(), {}
        target = self.call("Target.createTarget", url="about:blank")
        self.session = self.call("Target.attachToTarget", flatten=True, **target)

    def call(self, method, **params):
        request = {"id": next(self.ids), "method": method, "params": params, **self.session}
        self.browser.stdin.write(json.dumps(request).encode() + b"\0")
        self.browser.stdin.flush()
        while (reply := self.next_message()).get("id") != request["id"]:
            pass
        return reply["result"]

    def next_message(self):
        message = b""
        while (byte := self.browser.stdout.read(1)) != b"\0":
            assert byte, "Chromium has gone"
            message += byte
        return json.loads(message)

    def wait_for(self, script):
        for _ in range(300):
            result = self.call("Runtime.evaluate", expression=script, returnByValue=True)["result"]
            if result.get("value"):
                return result["value"]
            time.sleep(0.1)
        raise TimeoutError(script)

    def turn_wheel(self, box):
        for step in range(13):
            angle = step / 12 * math.tau
            finger = {"x": box["x"] + box["width"] * (0.5 + 0.4 * math.cos(angle)),
                      "y": box["y"] + box["height"] * (0.5 + 0.4 * math.sin(angle))}
            kind = "touchMove" if step else "touchStart"
            self.call("Input.dispatchTouchEvent", type=kind, touchPoints=[finger])
        self.call("Input.dispatchTouchEvent", type="touchEnd", touchPoints=[])


handler = functools.partial(QuietHandler, directory=os.environ["SITE"])
server = http.server.ThreadingHTTPServer(("127.0.0.1", 0), handler)
threading.Thread(target=server.serve_forever, daemon=True).start()

with tempfile.TemporaryDirectory(ignore_cleanup_errors=True) as profile:
    tab = Tab(profile)
    try:
        tab.call("Page.enable")
        tab.call("Emulation.setDeviceMetricsOverride",
                 width=1280, height=800, deviceScaleFactor=1, mobile=False)
        tab.call("Emulation.setTouchEmulationEnabled", enabled=True)
        tab.call("Page.addScriptToEvaluateOnNewDocument", source=LISTENER)
        tab.call("Page.navigate", url=f"http://127.0.0.1:{server.server_port}/?mill=97")

        # A browser allows sound only once the first finger has lifted.
        for _ in range(2):
            tab.turn_wheel(tab.wait_for(WHEEL))
        tones = tab.wait_for('tones.includes("played") && tones')
        assert "queued" not in tones, f"{tones.count('queued')} tones were queued to play at once"
    finally:
        tab.browser.terminate()
        tab.browser.wait()
