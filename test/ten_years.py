#!/usr/bin/env python3
"""Gives the built server ten years of a club's pots, and compares every score and verdict with
ones that are worked out here, straight from the spec. It prints how long the largest reads take."""
import json
import math
import random
import time
from concurrent.futures import ThreadPoolExecutor
from datetime import date, timedelta
from fractions import Fraction

from built_server import invited, serving

FIRINGS, GLAZES, POTS = 300, 30, 3000


def add_firing(admin, number):
    day = date(2016, 1, 2) + timedelta(days=12 * number)
    return admin.call("firings/record", details={"name": "Load", "date": day.isoformat()})


def add_pot(pot):
    potter, *raters = pot["people"]
    details = {"name": "Pot", "firing_id": pot["firing"], "glaze_ids": [pot["glaze"]]}
    pot["id"] = potter.call("pots/add", details=details)
    for rater, stars in zip(raters, pot["stars"]):
        rater.call("ratings/rate", pot_id=pot["id"], stars=stars)


def fill(admin):
    dice = random.Random(1)
    people = [admin] + [invited(admin, number) for number in (1, 2, 3)]
    with ThreadPoolExecutor(16) as pool:
        firings = list(pool.map(lambda number: add_firing(admin, number), range(FIRINGS)))
        glazes = [admin.call("glazes/add", details={"name": f"Glaze {n}"}) for n in range(GLAZES)]

        # Most pots wear one of a few favorite glazes, and some glazes are hardly used.
        popularity = [1 / (n + 1) ** 2 for n in range(GLAZES)]
        pots = [
            {
                "firing": dice.choice(firings),
                "glaze": dice.choices(glazes, popularity)[0],
                "people": dice.sample(people, len(people)),
                "stars": [dice.randint(1, 5) for _ in range(dice.randint(0, 3))],
            }
            for _ in range(POTS)
        ]
        list(pool.map(add_pot, pots))
    return pots


def mean(numbers):
    return math.floor(Fraction(sum(numbers), len(numbers)) + Fraction(1, 2))


def expected_groups(pot, rated):
    firing, glaze = pot["firing"], pot["glaze"]
    return (
        [it for it in rated if it["firing"] == firing and it["glaze"] != glaze],
        [it for it in rated if it["glaze"] == glaze and it["firing"] != firing],
    )


def expected_verdict(pot, rated):
    if pot["score"] >= 30:
        return "fine"
    groups = [[it["score"] for it in group] for group in expected_groups(pot, rated)]
    if any(len(group) < 2 for group in groups):
        return "too_few"
    blamed = [name for name, group in zip(("firing", "glaze"), groups) if mean(group) < 30]
    return "both" if len(blamed) == 2 else blamed[0] if blamed else "neither"


def timed(client, export, **arguments):
    start = time.monotonic()
    result = client.call(export, **arguments)
    print(f"{export}: {1000 * (time.monotonic() - start):.0f} ms")
    return result


def check_groups(admin, pot, rated):
    evidence = admin.call("gallery/one_pot", id=pot["id"])["evidence"]
    for side, group in zip(("same_firing", "together"), expected_groups(pot, rated)):
        shown = sorted((card["id"], card["score"]) for card in evidence[side]["pots"])
        assert shown == sorted((it["id"], it["score"]) for it in group)
        average = mean([it["score"] for it in group]) if group else None
        assert evidence[side].get("score") == average


def check_verdicts(admin, pots):
    rated = [pot | {"score": mean([10 * n for n in pot["stars"]])} for pot in pots if pot["stars"]]
    expected = {pot["id"]: (None, None) for pot in pots}
    expected |= {pot["id"]: (pot["score"], expected_verdict(pot, rated)) for pot in rated}
    assert len({verdict for _, verdict in expected.values()}) == 7, "Some verdict never comes up"

    cards = timed(admin, "gallery/all_pots")
    assert {card["id"]: (card.get("score"), card.get("verdict")) for card in cards} == expected

    for verdict in ("too_few", "glaze", "firing", "both", "neither"):
        for pot in [it for it in rated if expected[it["id"]][1] == verdict][:4]:
            check_groups(admin, pot, rated)

    poor = next(it for it in cards if it.get("verdict") == "firing" and it["glazes"][0]["name"] == "Glaze 0")
    timed(admin, "gallery/one_pot", id=poor["id"])
    timed(admin, "glazes/one", id=poor["glazes"][0]["id"])
    timed(admin, "overview/grid", page=0)
    timed(admin, "ratings/to_do")


def check_largest_photo(admin, pot_id):
    photo = b"\xff\xd8\xff\xe0".ljust(3_000_000, b"\0")
    arguments = json.dumps({"pot_id": pot_id, "photo": 1})
    head = (
        f'--cut\r\ncontent-disposition: form-data; name="arguments"\r\n\r\n{arguments}\r\n'
        '--cut\r\ncontent-disposition: form-data; name="photo"; filename="pot.jpg"\r\n\r\n'
    )
    body = head.encode() + photo + b"\r\n--cut--\r\n"
    admin.post("photos/attach", "multipart/form-data; boundary=cut", body)


def main():
    with serving() as admin:
        pots = fill(admin)
        check_verdicts(admin, pots)
        check_largest_photo(admin, pots[0]["id"])


main()
