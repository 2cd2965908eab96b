#!/usr/bin/env python3
"""Every canvas of the built site comes back by itself when the browser restarts its graphics.

A page test can't wipe a canvas, so this drives Chromium itself, over DevTools' pipe.
"""
import contextlib, functools, http.server, json, os, shutil, signal, subprocess, sys
import tempfile, threading, time

PATIENCE_SECONDS = 40

# These give the canvases a GPU to lose, which is drawn in software.
GPU_FLAGS = [
    "--enable-gpu", "--use-angle=swiftshader", "--enable-unsafe-swiftshader",
    "--ignore-gpu-blocklist", "--enable-gpu-rasterization",
]


class QuietFiles(http.server.SimpleHTTPRequestHandler):
    def log_message(self, *_):
        pass


class Tab:
    def __init__(self, chromium):
        self.chromium, self.unread, self.calls, self.session = chromium, b"", 0, {}
        target = self.call("Target.createTarget", url="about:blank")
        self.session = self.call("Target.attachToTarget", flatten=True, **target)

    def call(self, method, in_tab=True, **params):
        self.calls += 1
        request = {"id": self.calls, "method": method, "params": params}
        request.update(self.session if in_tab else {})
        self.chromium.stdin.write(json.dumps(request).encode() + b"\0")
        self.chromium.stdin.flush()
        while True:
            while b"\0" not in self.unread:
                self.unread += self.chromium.stdout.read1() or sys.exit("Chromium has gone")
            message, self.unread = self.unread.split(b"\0", 1)
            reply = json.loads(message)
            if reply.get("id") == self.calls:
                return reply["result"] if "result" in reply else sys.exit(f"{method}: {reply}")

    def run(self, script):
        reply = self.call(
            "Runtime.evaluate", expression=script, returnByValue=True, awaitPromise=True
        )
        if "exceptionDetails" in reply:
            sys.exit(f"{script}: {reply}")
        return reply["result"].get("value")

    def click(self, selector):
        wait_for(selector, lambda: self.run(f"!!document.querySelector('{selector}')"))
        self.run(f"document.querySelector('{selector}').click()")

    def press(self, keys):
        for key in keys.split():
            for kind in ["keyDown", "keyUp"]:
                self.call("Input.dispatchKeyEvent", type=kind, key=key)

    def pictures(self):
        return self.run("""Object.fromEntries(
            [...document.querySelectorAll("canvas")].map(canvas => [canvas.id, canvas.toDataURL()])
        )""")

    def still_pictures(self):
        """The pictures, once twenty frames have changed none of them."""
        before, now = None, self.pictures()
        while now != before:
            for _ in range(20):
                self.run("new Promise(requestAnimationFrame)")
            before, now = now, self.pictures()
        return now

    def expect_pictures(self, expected):
        with contextlib.suppress(TimeoutError):
            wait_for("the pictures", lambda: self.pictures() == expected)
        lost = [name for name, picture in self.still_pictures().items() if picture != expected[name]]
        if lost:
            sys.exit(f"These didn't come back as they were: {', '.join(lost)}")


def wait_for(what, is_ready):
    deadline = time.monotonic() + PATIENCE_SECONDS
    while not is_ready():
        if time.monotonic() > deadline:
            raise TimeoutError(f"waited too long for {what}")
        time.sleep(0.1)


@contextlib.contextmanager
def missed_game(flags):
    """A new browser that shows the second card, with a mark and a miss."""
    names = [os.environ.get("CHROME"), os.environ.get("CHROME_PATH"), "chromium", "google-chrome"]
    program = next(filter(shutil.which, filter(None, names)), None) or sys.exit("no Chromium")
    files = functools.partial(QuietFiles, directory=os.environ["SITE"])
    with http.server.ThreadingHTTPServer(("127.0.0.1", 0), files) as server, \
            tempfile.TemporaryDirectory(ignore_cleanup_errors=True) as profile:
        threading.Thread(target=server.serve_forever, daemon=True).start()

        # Chromium reads from descriptor 3 and writes to 4, and quits when they're closed.
        command = [
            "sh", "-c", 'exec "$@" 3<&0 4>&1 >/dev/null 2>&1', "sh", program, "--headless",
            "--no-sandbox", "--remote-debugging-pipe", f"--user-data-dir={profile}",
            "--window-size=1000,700", *flags,
        ]
        with subprocess.Popen(command, stdin=subprocess.PIPE, stdout=subprocess.PIPE) as chromium:
            try:
                tab = Tab(chromium)
                tab.call("Page.navigate", url=f"http://127.0.0.1:{server.server_port}/?card=2")
                tab.click("#cell-0-0")
                tab.press("1 ArrowDown 2 ArrowDown ArrowDown t")
                expect_miss(tab)
                yield tab
            finally:
                chromium.terminate()
                server.shutdown()


def expect_miss(tab):
    shown = tab.run("[...document.querySelectorAll('#taps, #gap')].map(part => part.textContent)")
    assert shown == ["1 tap", "19.9° off"], shown


def crash_the_gpu():
    with missed_game(GPU_FLAGS) as tab:
        tab.click("header button")
        before = tab.still_pictures()
        assert len(before) == 5 + 12, list(before)
        tab.run("restored = 0; addEventListener('contextrestored', () => restored++, true)")
        tab.call("Browser.crashGpuProcess", in_tab=False)
        wait_for("every canvas to be restored", lambda: tab.run("restored") >= len(before))
        tab.expect_pictures(before)
        expect_miss(tab)


def wipe_each_canvas():
    """Canvases are restored one at a time, so each has to come back without the others' help."""
    with missed_game([]) as tab:
        tried = set()
        for opener in [None, "header button", "[aria-label=Help]"]:
            if opener:
                tab.click(opener)
            before = tab.still_pictures()
            assert before.keys() - tried, f"{opener} showed no pictures"
            for name in [name for name in before if name not in tried]:
                canvas = f"document.getElementById('{name}')"
                tab.run(f"{canvas}.dispatchEvent(new Event('contextlost'))")
                tab.run(f"{canvas}.getContext('2d').reset()")
                is_back = lambda: tab.run(f"{canvas}.toDataURL()") == before[name]
                assert not is_back(), f"{name} was blank to begin with"
                tab.run(f"{canvas}.dispatchEvent(new Event('contextrestored'))")
                wait_for(f"{name} to come back", is_back)
            tab.expect_pictures(before)
            if opener:
                tab.click("[aria-label=Close]")
            else:
                tried = set(before)
        expect_miss(tab)


# This ends the script if Chromium hangs.
signal.signal(signal.SIGALRM, lambda *_: sys.exit("Chromium took too long"))
signal.alarm(300)
wipe_each_canvas()
crash_the_gpu()
