"""Drives a real Chromium through its debugging pipe, and reads back the pixels that it draws."""
import base64
import fcntl
import json
import os
import select
import shutil
import struct
import subprocess
import tempfile
import time
import zlib

URL = os.environ["URL"]


def eventually(attempt, wanted):
    deadline = time.monotonic() + 30
    while not (result := attempt()):
        assert time.monotonic() < deadline, f"Never saw {wanted}"
        time.sleep(0.2)
    return result


class Browser:
    """One tab, in a browser of its own that's signed in as `member`, or else as nobody."""

    def __init__(self, member=None):
        self.member, self.session, self.last_id, self.unread = member, {}, 0, b""

    def __enter__(self):
        named = os.environ.get("CHROME") or os.environ.get("CHROME_PATH")
        usual = ["chromium", "chromium-browser", "google-chrome", "chrome-headless-shell"]
        program = named or next(filter(shutil.which, usual), "chromium")
        self.profile = tempfile.TemporaryDirectory(ignore_cleanup_errors=True)
        flags = ["--headless", "--remote-debugging-pipe", f"--user-data-dir={self.profile.name}"]
        flags += ["--disable-background-networking", "--force-color-profile=srgb"]
        if os.environ.get("STET_NO_BROWSER_SANDBOX"):  # Stet's own tests go by this too.
            flags.append("--no-sandbox")
        (commands, self.commands), (self.replies, replies) = os.pipe(), os.pipe()

        def connect():  # Chromium reads descriptor 3 and writes to 4.
            ends = [fcntl.fcntl(end, fcntl.F_DUPFD, 5) for end in (commands, replies)]
            os.dup2(ends[0], 3)
            os.dup2(ends[1], 4)

        with open("chromium.log", "a") as log:
            self.process = subprocess.Popen(
                [program, *flags], preexec_fn=connect, close_fds=False, stdout=log, stderr=log
            )
        os.close(commands)
        os.close(replies)
        tab = self.call("Target.createTarget", url="about:blank")
        self.session = self.call("Target.attachToTarget", flatten=True, **tab)
        for cookie in self.member.cookie.split("; ") if self.member else []:
            name, value = cookie.split("=", 1)
            self.call("Network.setCookie", url=URL, name=name, value=value, path="/", secure=True)
        return self

    def __exit__(self, *_):
        os.close(self.commands)  # Chromium quits when its pipe is closed.
        self.process.wait(60)
        self.profile.cleanup()

    def call(self, method, **params):
        self.last_id += 1
        command = {"id": self.last_id, "method": method, "params": params} | self.session
        os.write(self.commands, json.dumps(command).encode() + b"\0")
        while True:
            while b"\0" not in self.unread:
                assert select.select([self.replies], [], [], 60)[0], f"No answer to {method}"
                chunk = os.read(self.replies, 1 << 20)
                assert chunk, "Chromium has quit"
                self.unread += chunk
            message, self.unread = self.unread.split(b"\0", 1)
            reply = json.loads(message)
            if reply.get("id") == self.last_id:
                assert "result" in reply, reply
                return reply["result"]

    def visit(self, path, width=1280, height=800):
        self.open(URL + path, width, height)

    def open(self, url, width=1280, height=800):
        size = {"width": width, "height": height, "deviceScaleFactor": 1, "mobile": False}
        self.call("Emulation.setDeviceMetricsOverride", **size)
        self.call("Page.navigate", url=url)

    def run(self, script):
        return self.call("Runtime.evaluate", expression=script)["result"]

    def find(self, selector, text=""):
        """Waits for an element whose text begins with `text`, and scrolls to it."""
        matches = f"[...document.querySelectorAll({json.dumps(selector)})]"
        script = f"{matches}.find(it => it.textContent.trim().startsWith({json.dumps(text)}))"
        element = eventually(lambda: self.run(script).get("objectId"), f"{selector} {text}")
        self.run(script + ".scrollIntoView({ block: 'center' })")
        return element

    def texts(self, selector):
        script = f"[...document.querySelectorAll({json.dumps(selector)})].map(it => it.innerText)"
        return json.loads(self.run(f"JSON.stringify({script})")["value"])

    def click(self, selector, text=""):
        corners = self.call("DOM.getContentQuads", objectId=self.find(selector, text))["quads"][0]
        middle = {"x": sum(corners[::2]) / 4, "y": sum(corners[1::2]) / 4}
        for kind in ("mousePressed", "mouseReleased"):
            self.call("Input.dispatchMouseEvent", type=kind, button="left", clickCount=1, **middle)

    def type(self, selector, text):
        """Replaces what's in a field."""
        self.click(selector)
        self.run("document.activeElement.select()")
        self.call("Input.insertText", text=text)

    def press_tab(self):
        for kind in ("keyDown", "keyUp"):
            self.call("Input.dispatchKeyEvent", type=kind, key="Tab", windowsVirtualKeyCode=9)

    def pixels(self):
        """The window's rows, each a list of (red, green, blue)."""
        shot = self.call("Page.captureScreenshot", optimizeForSpeed=True)
        return read_png(base64.b64decode(shot["data"]))


def read_png(png):
    width, height, depth, kind = struct.unpack(">IIBB", png[16:26])
    assert depth == 8 and kind in (2, 6)
    step, packed, at = 3 if kind == 2 else 4, b"", 8
    while at < len(png):
        size, name = struct.unpack(">I4s", png[at : at + 8])
        packed += png[at + 8 : at + 8 + size] if name == b"IDAT" else b""
        at += size + 12
    data, stride = zlib.decompress(packed), width * step + 1
    rows, above = [], bytes(step + stride)
    for start in range(0, height * stride, stride):
        row = bytearray(step) + data[start + 1 : start + stride]
        for i in range(step, len(row)):
            row[i] = (row[i] + guess(data[start], row[i - step], above[i], above[i - step])) % 256
        rows.append([tuple(row[i : i + 3]) for i in range(step, len(row), step)])
        above = row
    return rows


def guess(method, left, up, corner):
    """A PNG stores each byte's difference from this."""
    if method < 4:
        return (0, left, up, (left + up) // 2)[method]
    return min(left, up, corner, key=lambda near: abs(left + up - corner - near))


def plain_png(color, side):
    def chunk(name, data):
        body = name + data
        return struct.pack(">I", len(data)) + body + struct.pack(">I", zlib.crc32(body))

    header = struct.pack(">IIBBBBB", side, side, 8, 2, 0, 0, 0)
    rows = zlib.compress((b"\0" + bytes(color) * side) * side)
    chunks = chunk(b"IHDR", header) + chunk(b"IDAT", rows) + chunk(b"IEND", b"")
    return b"\x89PNG\r\n\x1a\n" + chunks
