#!/usr/bin/env python3
"""Members have to see the photo that they're rating. A scene's browser can't fetch one, so this
gives the built server a plain blue photo, and looks for it in what Chromium draws."""
import itertools
import time
from pathlib import Path

from built_server import invited, serving
from chromium import Browser, eventually, plain_png

# In CSS pixels. A list's thumbnail, which is too small to judge by, has 40.
LEAST_SIDE = 160

# Frost's pots in src/season.tests, with the stars that Kim and then Bo give them.
FROST = [
    ("Copper", "copper", "bottle", [4, 5]),
    ("White", "white", "bowl", [4, 4]),
    ("Sea", "turquoise", "vase", [5]),
    ("Rust", "red", "cup", [2, 1]),
    ("Amber", "amber", "dish", []),
]


def fire_frost(kim, ann, bo):
    # It's dated in the past, since the built server has a real clock.
    ids = {"Frost": kim.call("firings/record", details={"name": "Frost", "date": "2021-01-09"})}
    for glaze, swatch, shape, stars in FROST:
        name = f"{glaze} {shape}"
        glaze_id = ann.call("glazes/add", details={"name": glaze, "swatch": swatch})
        details = {"name": name, "shape": shape, "firing_id": ids["Frost"], "glaze_ids": [glaze_id]}
        ids[name] = ann.call("pots/add", entry={"details": details})
        for rater, given in zip((kim, bo), stars):
            rater.call("ratings/rate", pot_id=ids[name], stars=given)
    return ids


def add_blue_photo(ann, pot_id):
    numbers = itertools.count()

    # A file that's chosen before the page's script has come is dropped, so this tries again.
    def choose():
        photo = Path(f"blue{next(numbers)}.png").resolve()
        photo.write_bytes(plain_png((0, 0, 255), 600))
        chooser = browser.find("input[type=file]")
        browser.call("DOM.setFileInputFiles", files=[str(photo)], objectId=chooser)
        time.sleep(1)
        return ann.call("gallery/one_pot", id=pot_id)["card"].get("photo_version")

    with Browser(ann) as browser:
        browser.visit(f"/pots/{pot_id}")
        eventually(choose, "the photo arrive")


def largest_blue_square(rows):
    largest, above = 0, [0] * (len(rows[0]) + 1)
    for row in rows:
        sides = [0]  # of the blue square that ends at each pixel
        for x, (red, green, blue) in enumerate(row):
            is_blue = red < 16 and green < 16 and blue > 239  # The page has made a JPEG of it.
            sides.append(1 + min(sides[x], above[x], above[x + 1]) if is_blue else 0)
        largest, above = max(largest, *sides), sides
    return largest


def shows_blue_photo(browser):
    browser.find("[aria-label='Look closely at Amber dish']")
    side = largest_blue_square(browser.pixels())
    print(f"  {side} pixels of blue each way")
    return side >= LEAST_SIDE


def main():
    with serving() as kim:
        ann, bo = invited(kim, 1), invited(kim, 2)
        ids = fire_frost(kim, ann, bo)
        add_blue_photo(ann, ids["Amber dish"])
        screens = {
            "Frost's pots to rate": "/rate/" + ids["Frost"],
            "the dish's screen": "/pots/" + ids["Amber dish"],
        }
        with Browser(bo) as browser:
            for width in (1280, 375):
                for name, path in screens.items():
                    print(f"{name}, {width} pixels wide")
                    browser.visit(path, width)
                    eventually(lambda: shows_blue_photo(browser), f"the photo on {name}")


main()
