#!/usr/bin/env python3
"""Follows README.md's example in Chromium, with the command, the address and the pots that it gives.
src/example.tests takes the same steps in a scene, which neither builds the app nor opens a link."""
import re

from chromium import Browser, eventually
from newcomer import README, Terminal, build, fresh_copy, ways_to_start
from newcomer import choose_password, invite, join, sign_in, sign_in_as_admin

COMMAND, ADDRESS = ways_to_start()[0]
POTS = re.findall(r"^ +\| (.+) \| (.+) \| (.+) \| (\d) \|$", README, re.M)
NAME_FIELD = "form.editor label > input"


def add(admin, section, title, name, fill_in_the_rest=lambda: None):
    admin.click("nav a", section)
    admin.find("h1", section)
    admin.click("a.primary", title)
    admin.type(NAME_FIELD, name)
    fill_in_the_rest()
    admin.click("form .primary")
    admin.find("h1", name)


def pick(browser, field, name):
    browser.type(field, name[:-1])  # A whole name would be taken without the list.
    eventually(lambda: len(browser.texts("[role=option]")) == 1, f"just {name} in the list")
    browser.click("[role=option]", name)


def fill_the_club(admin):
    for name in ("Morning", "Evening"):
        add(admin, "Firings", "Record a firing", name)
    for name in ("Rust", "White"):
        add(admin, "Glazes", "Add a glaze", name)
    for name, firing, glaze, _ in POTS:

        def pick_firing_and_glaze():
            pick(admin, "#firing", firing)
            pick(admin, "#glazes", glaze)

        add(admin, "Pots", "Add a pot", name, pick_firing_and_glaze)


def rate(bo):
    for firing, count in (("Morning", 3), ("Evening", 2)):
        bo.click("nav a", "Rate")
        bo.click("a.button", f"Rate {count} pots")
        for name, its_firing, _, stars in POTS:
            if its_firing == firing:
                bo.click(f"[aria-label^='Give {name} {stars} star']")
        bo.find("[role=status]", f"{count} of {count} rated")


def check_tea_bowl(bo):
    bo.click("nav a", "Pots")
    bo.click("a.row-link", "Tea bowl")
    bo.find("h1", "Tea bowl")
    explanation = [
        "2.0",
        "It points to the glaze",
        "Other glazes in this firing scored 4.5. In other firings, Rust scored 1.5.",
        "The glaze to look at: Rust",
    ]
    parts = ".overall .score, .finding h2, .figures, .culprits"
    eventually(lambda: bo.texts(parts) == explanation, explanation)


def follow_the_steps(terminal):
    with Browser() as admin, Browser() as bo:
        sign_in_as_admin(admin, ADDRESS)
        fill_the_club(admin)
        invite(admin, "Bo", "bo@example.com")
        join(bo, terminal.link_for("bo@example.com"), "bo@example.com", "bos-password")
        rate(bo)
        check_tea_bowl(bo)


def use_the_link_again(terminal):
    with Browser() as bo:
        choose_password(bo, terminal.link_for("bo@example.com"), "another-password")
        refusal = "This link has been used or has expired."
        eventually(lambda: refusal in bo.texts("form")[0], refusal)


def come_back(terminal):
    with Browser() as admin, Browser() as bo, Browser() as cy:
        bo.open(ADDRESS)
        sign_in(bo, "bo@example.com", "bos-password")
        check_tea_bowl(bo)
        sign_in_as_admin(admin, ADDRESS)
        invite(admin, "Cy", "cy@example.com")
        join(cy, terminal.link_for("cy@example.com"), "cy@example.com", "cys-password")


def main():
    print(f"{COMMAND}\nin a fresh copy")
    with fresh_copy() as folder:
        with Terminal(folder, COMMAND) as terminal:
            follow_the_steps(terminal)
            use_the_link_again(terminal)
        with Terminal(folder, COMMAND) as terminal:
            come_back(terminal)

    print("in a copy that was built beforehand")
    with fresh_copy() as folder:
        build(folder)
        with Terminal(folder, COMMAND) as terminal:
            follow_the_steps(terminal)


main()
