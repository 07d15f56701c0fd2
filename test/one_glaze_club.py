#!/usr/bin/env python3
"""Opens a club that was saved while a pot could wear only one glaze. one_glaze_club.tar.gz is the
data folder that commit 24e7f5a left, given the pots in src/season.tests. Kim is its admin."""
import tarfile
from pathlib import Path

from built_server import serving, signed_in
from chromium import Browser

EXPECTED = {
    "Copper bottle": ("Frost", 45, "fine"),
    "White bowl": ("Frost", 40, "fine"),
    "Sea vase": ("Frost", 50, "fine"),
    "Rust cup": ("Frost", 15, "glaze"),
    "Amber dish": ("Frost", None, None),
    "Copper vase": ("Gale", 20, "firing"),
    "White jar": ("Gale", 25, "firing"),
    "Sea dish": ("Gale", 30, "fine"),
    "Rust bowl": ("Gale", 10, "both"),
    "Amber bottle": ("Gale", None, None),
    "Copper jar": ("Thaw", 40, "fine"),
    "White vase": ("Thaw", 45, "fine"),
    "Sea bowl": ("Thaw", 20, "neither"),
    "Rust bottle": ("Thaw", 25, "glaze"),
    "Amber cup": ("Thaw", 20, "too_few"),
}


def pots_by_name(member):
    return {card["name"]: card for card in member.call("gallery/all_pots")}


def check_pots(member):
    pots = pots_by_name(member)
    shown = {name: (it["firing"], it.get("score"), it.get("verdict")) for name, it in pots.items()}
    assert shown == EXPECTED, shown
    for name, card in pots.items():
        assert card["potter"] == "Member 1" and card["is_mine"], card
        assert [glaze["name"] for glaze in card["glazes"]] + [card["shape"]] == name.split()

    details = member.call("gallery/one_pot", id=pots["Rust cup"]["id"])["details"]
    assert (details["clay"], details["notes"]) == ("Porcelain", "It crawled.")
    assert [glaze["pot_count"] for glaze in member.call("glazes/list")] == [3] * 5


def check_links(member):
    pots = pots_by_name(member)
    with Browser(member) as browser:
        browser.visit("/pots/" + pots["Amber cup"]["id"])
        for name in ("Amber dish", "Amber bottle"):
            browser.find(f".waiting a[href='/pots/{pots[name]['id']}']")


def add_combination(member):
    pots = pots_by_name(member)
    glaze_ids = [pots[name]["glazes"][0]["id"] for name in ("White jar", "Rust cup")]
    details = {"name": "New", "firing_id": pots["Rust cup"]["firing_id"], "glaze_ids": glaze_ids}
    member.call("pots/add", entry={"details": details})
    return pots_by_name(member)


def give_away(admin):
    """An older pot that hasn't been rated can change hands."""
    pot_id = pots_by_name(admin)["Amber dish"]["id"]
    page = admin.call("gallery/one_pot", id=pot_id)
    was = {"details": page["details"], "potter_id": page["potter_id"]}
    now = was | {"potter_id": admin.call("account/me")["id"]}
    admin.call("pots/correct", id=pot_id, change={"was": was, "now": now})
    assert pots_by_name(admin)["Amber dish"]["is_mine"]


def main():
    with tarfile.open(Path(__file__).with_suffix(".tar.gz")) as saved:
        saved.extractall()

    with serving() as kim:
        ann = signed_in("member1@example.com")
        check_pots(ann)
        check_links(ann)
        give_away(kim)
        pots = add_combination(ann)

    # Its data now has pots of both kinds.
    with serving():
        assert len(pots) == 16 and pots_by_name(ann) == pots


main()
