#!/usr/bin/env python3
"""Gives the built server ten years of a club's pots, and compares every score and verdict with
ones that are worked out here, straight from the spec. It prints how long the largest reads take."""
import json
import math
import random
import time
from concurrent.futures import ThreadPoolExecutor
from datetime import date, timedelta
from fractions import Fraction

from built_server import invited, serving

FIRINGS, GLAZES, POTS = 300, 30, 3000


def add_firing(admin, number):
    day = date(2016, 1, 2) + timedelta(days=12 * number)
    return admin.call("firings/record", details={"name": "Load", "date": day.isoformat()})


def add_pot(admin, pot):
    potter, *raters = pot["people"]
    details = {"name": "Pot", "firing_id": pot["firing"], "glaze_ids": pot["glazes"]}
    pot["potter"] = potter.call("account/me")

    # The kiln leader enters about half of them.
    adder = admin if len(pot["stars"]) % 2 else potter
    pot["id"] = adder.call("pots/add", entry={"details": details, "potter_id": pot["potter"]["id"]})
    for rater, stars in zip(raters, pot["stars"]):
        rater.call("ratings/rate", pot_id=pot["id"], stars=stars)


def pick_glazes(dice, glazes):
    # Most pots wear a few favorite glazes, and some glazes are hardly used.
    popularity = [1 / (n + 1) ** 2 for n in range(GLAZES)]
    count, picked = dice.choice([1, 1, 1, 2, 3]), []
    while len(picked) < count:
        picked = list(dict.fromkeys(picked + dice.choices(glazes, popularity)))
    return picked


def fill(admin):
    dice = random.Random(1)
    people = [admin] + [invited(admin, number) for number in (1, 2, 3)]
    with ThreadPoolExecutor(16) as pool:
        firings = list(pool.map(lambda number: add_firing(admin, number), range(FIRINGS)))
        glazes = [admin.call("glazes/add", details={"name": f"Glaze {n}"}) for n in range(GLAZES)]
        pots = [
            {
                "firing": dice.choice(firings),
                "glazes": pick_glazes(dice, glazes),
                "people": dice.sample(people, len(people)),
                "stars": [dice.randint(1, 5) for _ in range(dice.randint(0, 3))],
            }
            for _ in range(POTS)
        ]
        list(pool.map(lambda pot: add_pot(admin, pot), pots))
    return pots


def mean(numbers):
    return math.floor(Fraction(sum(numbers), len(numbers)) + Fraction(1, 2))


def expected_groups(pot, pots):
    """The firing's group, the together group, and each glaze's alone group."""
    worn = set(pot["glazes"])
    elsewhere = [it for it in pots if it["firing"] != pot["firing"]]
    return (
        [it for it in pots if it["firing"] == pot["firing"] and worn.isdisjoint(it["glazes"])],
        [it for it in elsewhere if set(it["glazes"]) == worn],
        {glaze: [it for it in elsewhere if it["glazes"] == [glaze]] for glaze in worn},
    )


def is_poor(group):
    return len(group) >= 2 and mean([it["score"] for it in group]) < 30


def explain(pot, rated):
    """The verdict, the groups that the glazing is judged by, and the glazes that are named."""
    if pot["score"] >= 30:
        return "fine", None, set()
    firing, together, alone = expected_groups(pot, rated)
    poor_alone = {glaze for glaze, group in alone.items() if is_poor(group)}
    if len(together) >= 2:
        basis, is_blamed = "together", is_poor(together)
    elif all(len(group) >= 2 for group in alone.values()):
        basis, is_blamed = "alone", bool(poor_alone)
    else:
        return "too_few", None, set()
    if len(firing) < 2:
        return "too_few", basis, set()
    if is_blamed:
        return "both" if is_poor(firing) else "glaze", basis, poor_alone
    return "firing" if is_poor(firing) else "neither", basis, set()


def timed(client, export, **arguments):
    start = time.monotonic()
    result = client.call(export, **arguments)
    print(f"{export}: {1000 * (time.monotonic() - start):.0f} ms")
    return result


def check_group(shown, group, unrated):
    scores = sorted((card["id"], card["score"]) for card in shown["pots"])
    assert scores == sorted((it["id"], it["score"]) for it in group)
    assert shown.get("score") == (mean([it["score"] for it in group]) if group else None)
    waiting = sorted(it["id"] for it in unrated) if len(group) < 2 else []
    assert sorted(card["id"] for card in shown["waiting"]) == waiting


def check_evidence(admin, pot, rated, unrated):
    evidence = admin.call("gallery/one_pot", id=pot["id"])["evidence"]
    assert (evidence.get("basis"), set(evidence["culprit_ids"])) == explain(pot, rated)[1:]
    groups, waiting = expected_groups(pot, rated), expected_groups(pot, unrated)
    check_group(evidence["same_firing"], groups[0], waiting[0])
    check_group(evidence["together"], groups[1], waiting[1])
    alone = {it["glaze_id"]: it["group"] for it in evidence["alone"]}
    assert set(alone) == (set(pot["glazes"]) if len(pot["glazes"]) > 1 else set())
    for glaze, shown in alone.items():
        check_group(shown, groups[2][glaze], waiting[2][glaze])


def check_book(admin, pots, rated):
    for line in timed(admin, "glazes/list"):
        alone = [it["score"] for it in rated if it["glazes"] == [line["id"]]]
        assert line["pot_count"] == sum(line["id"] in pot["glazes"] for pot in pots)
        assert line.get("score") == (mean(alone) if alone else None)


def check_verdicts(admin, pots):
    rated = [pot | {"score": mean([10 * n for n in pot["stars"]])} for pot in pots if pot["stars"]]
    explained = [(pot, *explain(pot, rated)) for pot in rated]
    expected = {pot["id"]: (None, None) for pot in pots}
    expected |= {pot["id"]: (pot["score"], verdict) for pot, verdict, _, _ in explained}
    assert len({verdict for _, verdict in expected.values()}) == 7, "Some verdict never comes up"

    cards = timed(admin, "gallery/all_pots")
    assert {card["id"]: (card.get("score"), card.get("verdict")) for card in cards} == expected
    potters = {pot["id"]: pot["potter"]["name"] for pot in pots}
    assert {card["id"]: card["potter"] for card in cards} == potters
    check_book(admin, pots, rated)

    kinds = {}
    for pot, verdict, basis, named in explained:
        if verdict != "fine":
            kinds.setdefault((len(pot["glazes"]), verdict, basis, len(named)), []).append(pot)
    assert {(3, "glaze", "alone", 1), (2, "glaze", "together", 0)} <= kinds.keys()
    for pot in [pot for alike in kinds.values() for pot in alike[:4]]:
        check_evidence(admin, pot, rated, [it for it in pots if not it["stars"]])

    poor = next(it for it in cards if it.get("verdict") == "firing" and it["glazes"][0]["name"] == "Glaze 0")
    timed(admin, "gallery/one_pot", id=poor["id"])
    timed(admin, "glazes/one", id=poor["glazes"][0]["id"])
    timed(admin, "overview/grid", page=0)
    timed(admin, "ratings/to_do")


def check_largest_photo(admin, pot_id):
    photo = b"\xff\xd8\xff\xe0".ljust(3_000_000, b"\0")
    arguments = json.dumps({"pot_id": pot_id, "photo": 1})
    head = (
        f'--cut\r\ncontent-disposition: form-data; name="arguments"\r\n\r\n{arguments}\r\n'
        '--cut\r\ncontent-disposition: form-data; name="photo"; filename="pot.jpg"\r\n\r\n'
    )
    body = head.encode() + photo + b"\r\n--cut--\r\n"
    admin.post("photos/attach", "multipart/form-data; boundary=cut", body)


def main():
    with serving() as admin:
        pots = fill(admin)
        check_verdicts(admin, pots)
        check_largest_photo(admin, pots[0]["id"])


main()
