import test_tabs { css }
import server/scenarios
import ./helpers { correction, entry, own_id, page_of }
import ./main { play }
import ./pots
import ./ratings
import ./season { Season }

test "each of the season's pots gets its verdict, and the latest fired come first" with scenarios {
  play(() => {
    cards = Season().bo.send(Server.gallery.all_pots())
    expect cards.map(card => "{card.name}: {card.verdict?.name else "unrated"}") == [
      "Amber cup: too_few",
      "Rust bottle: glaze",
      "Sea bowl: neither",
      "White vase: fine",
      "Copper jar: fine",
      "Amber bottle: unrated",
      "Rust bowl: both",
      "Sea dish: fine",
      "White jar: firing",
      "Copper vase: firing",
      "Amber dish: unrated",
      "Rust cup: glaze",
      "Sea vase: fine",
      "White bowl: fine",
      "Copper bottle: fine",
    ]
  })
}

test "an explanation comes with a group's second rated pot, and goes with it" with scenarios {
  play(() => {
    club = Season()
    for rater in [copy club.kim, copy club.bo] {
      rater.send(Server.ratings.rate(club.id("Amber dish"), 2))
    }

    expect page_of(club.ann, club.id("Amber cup")).card.verdict == :too_few
    club.bo.send(Server.ratings.rate(club.id("Amber bottle"), 3))
    expect page_of(club.ann, club.id("Amber cup")).card.verdict == :glaze
    club.bo.send(Server.ratings.take_back(club.id("Amber bottle")))
    expect page_of(club.ann, club.id("Amber cup")).card.verdict == :too_few
  })
}

test "a pot that was filed under the wrong firing takes its ratings to the right one"
    with scenarios {
  play(() => {
    club = Season()
    filed = page_of(club.ann, club.id("Sea vase")).details
    moved = PotDetails { ..filed, firing_id: club.id("Gale") }
    _ = club.kim.send(
      Server.pots.correct(club.id("Sea vase"), correction(filed, moved, own_id(club.ann)))
    )

    // Gale's other glazes now score 2.0, 2.5, 3.0 and 5.0.
    bowl = page_of(club.ann, club.id("Rust bowl"))
    expect bowl.comparison?.same_firing.score == 31 and bowl.card.verdict == :glaze
  })
}

// ## Through the page

test "the table of pots can be searched, and leads to each pot" with scenarios, test_tabs {
  play(() => {
    tab = Season().bo.open_tab("/pots")
    tab.type("Search", "gale")
    scenarios.wait(1s)
    expect tab.texts(css("tbody .score")) == ["Not rated", "1.0", "3.0", "2.5", "2.0"]
    expect tab.texts(css("tbody .verdict")) == ["Both", "The firing", "The firing"]
    tab.click("Rust bowl")
    expect tab.is_visible("Made by Ann")
    expect tab.texts(css(".facts dd")) == ["Rust", "Gale", "Feb 6, 2027"]
    tab.back()
    expect tab.count(css("tbody .score")) == 5
  })
}

// Each has a pot, its headline's end, and the scores of its firing's group and its glaze's.
const explained: List<(Text, Text, List<Text>)> = [
  ("Rust cup", "the glaze", ["4.5", "1.8"]),
  ("Copper vase", "the firing", ["2.2", "4.3"]),
  ("Rust bowl", "both the glaze and the firing", ["2.5", "2.0"]),
  ("Sea bowl", "neither the glaze nor the firing", ["3.3", "4.0"]),
]

test "each kind of explanation is told with its two figures" with scenarios, test_tabs {
  play(() => {
    club = Season()
    tab = club.ann.open_tab("/")
    for (name, cause, figures) in explained {
      tab.visit("/pots/{club.id(name)}")
      expect tab.texts(css(".finding h2")) == ["It points to {cause}"]
      expect tab.texts(css(".figures strong")) == figures
      expect tab.texts(css(".group > .row .score")) == figures
    }
  })
}

test "an explanation lists both groups, and puts its dot in the right quadrant"
    with scenarios, test_tabs {
  play(() => {
    club = Season()
    tab = club.ann.open_tab("/pots/{club.id("Rust cup")}")
    expect tab.texts(css(".same-firing .tile a")) == ["Sea vase", "White bowl", "Copper bottle"]
    expect tab.texts(css(".same-glaze .tile a")) == ["Rust bottle", "Rust bowl"]
    expect tab.texts(css(".same-glaze .tile .score")) == ["2.5", "1.0"]
    expect tab.texts(css(".same-firing .tile small")) == ["Sea", "White", "Copper"]
    expect tab.texts(css(".same-glaze .tile small"))
      == ["Thaw · Feb 20, 2027", "Gale · Feb 6, 2027"]
    expect tab.texts(css(".group > .row .muted")) == ["3 rated pots", "2 rated pots"]
    expect tab.has_text(css(".finding"), "Look at the recipe") and tab.count(css(".caution")) == 0

    // 4.5 across and 1.8 up is in the bottom right of a square of 220.
    (dot, quadrant) = (css(".finding circle"), css(".chosen rect"))
    expect tab.attribute(dot, "cx") == "185" and tab.attribute(dot, "cy") == "170"
    expect tab.attribute(quadrant, "x") == "107.5" and tab.attribute(quadrant, "y") == "112.5"
    expect tab.texts(css(".chosen text")) == ["The glaze"]
  })
}

test "a good pot has no explanation, and a lone one says what it's waiting for"
    with scenarios, test_tabs {
  play(() => {
    club = Season()
    tab = club.ann.open_tab("/pots/{club.id("Amber cup")}")
    expect tab.is_visible("It's too soon to say why")
      and tab.count(css(".finding svg, .figures")) == 0
    expect tab.texts(css(".same-glaze .empty")) == ["Needs 2 more rated pots"]
    expect tab.count(css(".same-firing .empty")) == 0
    for name in ["Sea dish", "Amber dish"] {
      tab.visit("/pots/{club.id(name)}")
      expect tab.is_visible("Made by Ann") and tab.count(css(".finding")) == 0
    }
  })
}

test "a group that comes from a single other firing counts, with a caution"
    with scenarios, test_tabs {
  play(() => {
    club = Season()
    twin_id =
      club.ann.send(Server.pots.add(entry(page_of(club.ann, club.id("Amber bottle")).details)))
    for id in [twin_id, club.id("Amber bottle")] { club.bo.send(Server.ratings.rate(id, 2)) }
    tab = club.ann.open_tab("/pots/{club.id("Amber cup")}")
    expect tab.is_visible("It points to the glaze")
    expect tab.texts(css(".caution"))
      == ["These all share one other firing, so their score may say more about that."]
  })
}

test "the table can be narrowed to one verdict" with scenarios, test_tabs {
  play(() => {
    tab = Season().bo.open_tab("/pots")
    tab.click(css("button:not(th button)", text: "Verdict"))
    tab.click(css("label span", text: "The glaze"))
    expect tab.texts(css("tbody .row-link")) == ["Rust bottle", "Rust cup"]
  })
}

test "the table finds every pot that wears a glaze, and has each pot once"
    with scenarios, test_tabs {
  play(() => {
    var club = Season()
    club.add_pot("Frost", ["White", "Rust"], :jar, [2])
    (tab, names) = (club.bo.open_tab("/pots?sort=glaze"), css("tbody .row-link"))
    expect tab.count(names) == 16
    expect tab.texts(css("tbody tr > :nth-child(3)"))[6..11]
      == ["Rust", "Rust", "Rust", "Rust + White", "Sea"]

    tab.visit("/pots")
    tab.click(css("button:not(th button)", text: "Glaze"))
    tab.click(css("label span", text: "White"))
    expect tab.texts(names) == ["White vase", "White jar", "White Rust jar", "White bowl"]
    tab.click(css("label span", text: "Rust"))
    expect tab.count(names) == 7
    tab.click(css("label span", text: "White"))
    expect tab.texts(names) == ["Rust bottle", "Rust bowl", "White Rust jar", "Rust cup"]

    club.add_pot("Gale", ["Sea", "Amber"], :jar, [])
    plain_name = PotDetails { ..page_of(club.ann, club.id("Sea Amber jar")).details, name: "Twin" }
    _ = club.ann.send(Server.pots.add(entry(plain_name)))
    for search in ["sea", "amber", "Amber + Sea"] {
      tab.visit("/pots")
      tab.type("Search", search)
      scenarios.wait(1s)
      expect tab.texts(names).has("Twin")
        and tab.count(names) == (if search.has('+') { 2 } else { 5 })
    }
  })
}

test "a group that wears a single other glaze counts, with a caution" with scenarios, test_tabs {
  play(() => {
    club = Season()
    twin_id = club.ann.send(Server.pots.add(entry(page_of(club.ann, club.id("Sea vase")).details)))
    for rater in [copy club.kim, copy club.bo] {
      rater.send(Server.ratings.rate(twin_id, 4))
      for name in ["Copper bottle", "White bowl"] {
        rater.send(Server.ratings.take_back(club.id(name)))
      }
    }

    tab = club.ann.open_tab("/pots/{club.id("Rust cup")}")
    expect tab.is_visible("It points to the glaze")
    expect tab.texts(css(".caution"))
      == ["These all share one other glaze, so their score may say more about that."]
  })
}

test "a pot with no photo is drawn in its own shape and its glaze's color"
    with scenarios, test_tabs {
  play(() => {
    club = Season()
    tab = club.bo.open_tab("/pots/{club.id("Rust bottle")}")
    (mouth, dark_red) = (css(".no-photo ellipse:last-child"), "#681a1c")
    expect tab.attribute(mouth, "rx") == "6" and tab.attribute(mouth, "fill") == dark_red
  })
}
