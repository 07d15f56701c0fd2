"""Does what someone new to the project does: copies it, starts it as README.md says, and opens the
links that their terminal prints. Only the ports differ, so that a running app isn't in the way."""
import os
import re
import shutil
import signal
import subprocess
import tempfile
import time
from contextlib import contextmanager
from pathlib import Path

from chromium import eventually

PROJECT = Path(__file__).resolve().parent.parent
SOURCES = ["proofs", "saved", "share", "site", "src"]

# The server takes PORT in place of 8080, and `--watch` takes the next one in place of 8081.
PORT = int(os.environ["PORT"])
README = (PROJECT / "README.md").read_text()
README = re.sub(r"(?<=127\.0\.0\.1:)808([01])", lambda it: str(PORT + int(it[1])), README)

# The other variables that `stet test` sets would change what `stet run` does, and where it saves.
USUAL = ("HOME", "LANG", "PATH", "PORT", "STET_ROOT", "TMPDIR")
SETTINGS = {name: value for name, value in os.environ.items() if name in USUAL}


def ways_to_start():
    """Each command in README.md that runs the app, with the next address that it gives."""
    return re.findall(r"^    ([^\n]*stet run[^\n]*)$.*?(http://[\d.]+:\d+)", README, re.M | re.S)


@contextmanager
def fresh_copy():
    with tempfile.TemporaryDirectory() as folder:
        shutil.copy(PROJECT / "package.stet", folder)
        built = shutil.ignore_patterns("tmp", "dist*", "node_modules")
        for name in SOURCES:
            shutil.copytree(PROJECT / name, Path(folder, name), ignore=built)
        yield folder


def build(folder):
    subprocess.run(["stet", "build", "--dev"], cwd=folder, env=SETTINGS, check=True)


class Terminal:
    """Runs a command that starts the app, and ends it with Ctrl-C."""

    def __init__(self, folder, command):
        self.folder, self.log = folder, Path("terminal.log")
        self.is_watching = "--watch" in command
        self.command = f"{command} -- {PORT + 1}" if self.is_watching else command

    def __enter__(self):
        with self.log.open("w") as log:
            self.process = subprocess.Popen(
                self.command,
                shell=True,
                cwd=self.folder,
                env=SETTINGS,
                stdin=subprocess.DEVNULL,
                stdout=log,
                stderr=log,
                start_new_session=True,
                # A job in the background inherits a Ctrl-C that's ignored.
                preexec_fn=lambda: signal.signal(signal.SIGINT, signal.SIG_DFL),
            )
        ready = r"^Open http" if self.is_watching else r"^ready \d+"
        deadline = time.monotonic() + 300  # The first start builds the app.
        while not re.search(ready, self.log.read_text(), re.M):
            if self.process.poll() is not None or time.monotonic() > deadline:
                self.__exit__()
                raise AssertionError(f"{self.command} didn't start:\n{self.log.read_text()}")
            time.sleep(0.1)
        return self

    def __exit__(self, *_):
        self.send(signal.SIGINT)
        try:
            eventually(lambda: self.process.poll() is not None and not self.send(0), "the app stop")
        finally:
            self.send(signal.SIGKILL)

    def send(self, number):
        """Signals all that the command started, and says whether any of it was left."""
        try:
            os.killpg(self.process.pid, number)
        except ProcessLookupError:
            return False
        return True

    def link_for(self, email):
        mail = rf'to "{re.escape(email)}".*?"([^"\s]*/reset#[^"\s]*)"'
        found = eventually(lambda: re.search(mail, self.log.read_text(), re.S), f"{email}'s link")
        return found[1]


def sign_in(browser, email, password):
    browser.type("[name=email]", email)
    browser.type("[autocomplete=current-password]", password)
    browser.click("button", "Sign in")

    # The server draws the next screen first, and the menu only opens once the script has come.
    def menu_opens():
        browser.click("[aria-label='Your menu']")
        return browser.texts("[role=menuitem]")

    eventually(menu_opens, "the menu open")
    browser.click("h1")


def sign_in_as_admin(browser, address):
    browser.open(address)
    sign_in(browser, "admin@example.com", "try-some-raku")


def invite(admin, name, email):
    admin.click("[aria-label='Your menu']")
    admin.click("[role=menuitem]", "People")
    admin.type("[name=name]", name)
    admin.type("[name=email]", email)
    admin.click("button", "Invite")
    admin.find(".people small", email)


def choose_password(browser, link, password):
    print(f"opening {link}")
    browser.open(link)
    browser.find("h1", "Choose a password")
    browser.type("[name=password]", password)
    browser.click("button", "Set password")


def join(browser, link, email, password):
    choose_password(browser, link, password)
    browser.click("button", "Sign in with it")
    sign_in(browser, email, password)
