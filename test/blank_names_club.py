#!/usr/bin/env python3
"""Opens a club that was saved while a name could be invisible. blank_names_club.tar.gz is the data
folder that commit f263264 left. Its firing, Bo, Bo's glaze and one of Ann's pots are each named
U+200E. Her other pot, Older, wears Bo's glaze with Rust."""
import tarfile
from pathlib import Path

from built_server import serving, signed_in
from chromium import Browser, eventually

BLANK = "\u200e"
NAME_FIELD = "form label > input"


def pot_named(member, name):
    return next(card for card in member.call("gallery/all_pots") if card["name"] == name)


def glazes_of(member, pot_name):
    return [glaze["name"] for glaze in pot_named(member, pot_name)["glazes"]]


def open_form(browser, path):
    """Waits for the page's script too, since the server draws the form first."""

    def menu_opens():
        browser.click("[aria-label='Your menu']")
        return browser.texts("[role=menuitem]")

    browser.visit(path)
    eventually(menu_opens, "the menu open")
    browser.click("h1")


def save(browser):
    browser.click("form .primary")
    eventually(lambda: not browser.texts("form.editor"), "the form close")


def add_rust_pot(ann, browser):
    open_form(browser, "/pots/new")
    browser.type(NAME_FIELD, "Newer")
    browser.type("#glazes", "Rus")
    eventually(lambda: browser.texts("[role=option]") == ["Rust"], "Rust in the list")
    browser.click("[role=option]")
    save(browser)
    assert glazes_of(ann, "Newer") == ["Rust"], glazes_of(ann, "Newer")


def take_off_blank_glaze(ann, browser):
    assert glazes_of(ann, "Older") == ["Rust", BLANK]
    open_form(browser, f"/pots/{pot_named(ann, 'Older')['id']}/edit")
    browser.click(f"[aria-label='Remove: {BLANK}']")
    browser.click("[role=combobox]")  # This is the firing, which is just before the glazes.
    browser.press_tab()
    assert browser.run("document.activeElement.id")["value"] == "glazes"
    browser.press_tab()
    save(browser)
    assert glazes_of(ann, "Older") == ["Rust"], glazes_of(ann, "Older")


def rename_blank_glaze(bo, browser):
    glaze = next(it for it in bo.call("glazes/list") if it["name"] == BLANK)
    open_form(browser, f"/glazes/{glaze['id']}/edit")
    browser.type(NAME_FIELD, "Ash")
    save(browser)
    assert [it["name"] for it in bo.call("glazes/list")] == ["Ash", "Rust"]


def correct_all_but_the_names(kim):
    def noted(details):
        return details | {"notes": "Its name was pasted in."}

    pot = pot_named(kim, BLANK)
    glaze = next(it for it in kim.call("glazes/list") if it["name"] == BLANK)
    for table, row_id in (("firings", pot["firing_id"]), ("glazes", glaze["id"])):
        was = kim.call(f"{table}/one", id=row_id)["details"]
        kim.call(f"{table}/correct", id=row_id, change={"was": was, "now": noted(was)})

    page = kim.call("gallery/one_pot", id=pot["id"])
    was = {"details": page["details"], "potter_id": page["potter_id"]}
    now = was | {"details": noted(was["details"])}
    kim.call("pots/correct", id=pot["id"], change={"was": was, "now": now})


def main():
    with tarfile.open(Path(__file__).with_suffix(".tar.gz")) as saved:
        saved.extractall()

    with serving() as kim:
        ann, bo = signed_in("member1@example.com"), signed_in("member2@example.com")
        assert bo.call("account/me")["name"] == BLANK
        correct_all_but_the_names(kim)
        with Browser(ann) as browser:
            add_rust_pot(ann, browser)
            take_off_blank_glaze(ann, browser)
        with Browser(bo) as browser:
            rename_blank_glaze(bo, browser)


main()
