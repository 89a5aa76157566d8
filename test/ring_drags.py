#!/usr/bin/env python3
# Drags a pose's ring in the two ways that a page test can't: with the mouse's other buttons, and out
# of the window. It works the built page through Chromium's own protocol.
import functools, http.server, json, os, signal, subprocess, tempfile, threading, time


class QuietFiles(http.server.SimpleHTTPRequestHandler):
    def log_message(self, *_):
        pass


class Tab:
    def __init__(self, chromium):
        self.chromium, self.unread, self.calls, self.session = chromium, b"", 0, {}
        target = self.call("Target.createTarget", url="about:blank")
        self.session = self.call("Target.attachToTarget", flatten=True, **target)
        self.call("Emulation.setDeviceMetricsOverride", width=1400, height=900, deviceScaleFactor=1, mobile=False)

    def call(self, method, **params):
        self.calls += 1
        request = {"id": self.calls, "method": method, "params": params, **self.session}
        self.chromium.stdin.write(json.dumps(request).encode() + b"\0")
        while True:
            while b"\0" not in self.unread:
                more = self.chromium.stdout.read(65536)
                assert more, "Chromium has stopped"
                self.unread += more
            message, self.unread = self.unread.split(b"\0", 1)
            reply = json.loads(message)
            if reply.get("id") == self.calls:
                return reply["result"]

    def value(self, script):
        return self.call("Runtime.evaluate", expression=script, returnByValue=True, awaitPromise=True)["result"].get("value")

    def settle(self):
        while not self.value("document.querySelector('.findings') != null && !document.querySelector('.packing')"):
            time.sleep(0.1)

    def visit(self, address):
        self.call("Page.navigate", url=address)
        self.settle()

    def drag(self, element, button, left=0, up=0):
        x, y = self.value(f"""{{
          {element}.scrollIntoView({{ block: "center" }})
          const box = {element}.getBoundingClientRect();
          [box.x + box.width / 2, box.y + box.height / 2]
        }}""")
        start, end = {"x": x, "y": y}, {"x": x - left, "y": y - up}
        for kind, place in [("mousePressed", start), ("mouseMoved", end), ("mouseReleased", end)]:
            self.call("Input.dispatchMouseEvent", type=kind, button=button, clickCount=1, **place)
        self.value("new Promise(requestAnimationFrame)")
        self.settle()

    def click(self, label):
        self.drag(button_named(label), "left")


def button_named(label):
    return f"[...document.querySelectorAll('button')].find(it => it.textContent == '{label}')"


nose = "document.querySelector('[aria-label=Nose]')"


def nose_and_undo(tab):
    return tab.value(f"[{nose}.getAttribute('cy'), {button_named('Undo')}.disabled]")


def saved_poses(tab):
    return json.loads(tab.value("localStorage[Object.keys(localStorage).find(key => key.endsWith('design'))]"))["poses"]["adjusted"]


def try_other_buttons(tab, address):
    tab.visit(address)
    tab.click("Poses")
    height, _ = nose_and_undo(tab)
    for button in ["right", "middle"]:
        tab.drag(nose, button, up=30)
        assert nose_and_undo(tab) == [height, True], f"the {button} button moved the ring"

    # Neither has left a drag under way, which would keep the design from being saved.
    tab.click("Toss again")
    tab.visit(address)
    assert tab.value("document.querySelector('header .number').textContent") == "Toss 2"
    tab.click("Start over")


def try_leaving_the_window(tab, address):
    tab.visit(address)
    tab.click("Poses")
    height, _ = nose_and_undo(tab)
    tab.drag(nose, "left", left=500)
    assert [pose["nap"] for pose in saved_poses(tab)] == ["roach"], "the new pose wasn't saved"
    tab.click("Undo")
    assert nose_and_undo(tab) == [height, True] and saved_poses(tab) == [], "the drag wasn't one step"


def main():
    signal.signal(signal.SIGALRM, lambda *_: exit("the page took too long"))
    signal.alarm(120)
    server = http.server.ThreadingHTTPServer(("127.0.0.1", 0), functools.partial(QuietFiles, directory=os.environ["SITE"]))
    threading.Thread(target=server.serve_forever, daemon=True).start()
    with tempfile.TemporaryDirectory(ignore_cleanup_errors=True) as profile:
        # Chromium takes its calls on descriptor 3, and answers on 4.
        command = 'exec "${CHROME_PATH:-chromium}" --headless --no-sandbox --remote-debugging-pipe --user-data-dir="$0" 3<&0 4>&1 &>/dev/null'
        with subprocess.Popen(["bash", "-c", command, profile], stdin=subprocess.PIPE, stdout=subprocess.PIPE, bufsize=0) as chromium:
            try:
                tab, address = Tab(chromium), f"http://127.0.0.1:{server.server_port}/"
                try_other_buttons(tab, address)
                try_leaving_the_window(tab, address)
            finally:
                chromium.terminate()


if __name__ == "__main__":
    main()
