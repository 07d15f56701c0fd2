#!/usr/bin/env python3
"""However README.md says to start the app, each kind of link that it prints leads to the address
that README.md gives, and gets its reader signed in. What `stet run` serves depends on what it has
left in the folder, so this starts the app every way in every order, from a fresh copy."""
import itertools
import shutil
from pathlib import Path

from chromium import Browser
from newcomer import README, Terminal, fresh_copy, invite, join, sign_in_as_admin, ways_to_start


def ask_for_a_link(browser, address, email):
    browser.open(address)
    browser.click("a", "Forgot your password?")
    browser.find("h1", "Forgot your password?")
    browser.type("[name=email]", email)
    browser.click("button", "Send a link")


def check_links(terminal, address):
    with Browser() as admin:
        ask_for_a_link(admin, address, "admin@example.com")
        admin.find("[role=status]", "If that address has an account")
        sign_in_as_admin(admin, address)
        invite(admin, "Bo", "bo@example.com")

    for email in ("bo@example.com", "admin@example.com"):
        link = terminal.link_for(email)
        assert link.startswith(f"{address}/reset#"), f"The app is at {address}, but printed {link}"
        with Browser() as browser:
            join(browser, link, email, "a-new-password")


def main():
    ways = ways_to_start()
    assert len(ways) == README.count("stet run") > 0, "Give each command a line, then its address."
    for order in itertools.permutations(ways):
        print("in a fresh copy")
        with fresh_copy() as folder:
            for command, address in order:
                print(command)
                with Terminal(folder, command) as terminal:
                    check_links(terminal, address)
                shutil.rmtree(Path(folder, "data"))


main()
