// Pots that wear several glazes, each added to the club in season.tests.
import calls { Seen }
import test_tabs { BrowserTab, css }
import server/scenarios
import ./firings
import ./glazes { GlazeDetails }
import ./helpers { correct_pot, entry, firing_on, page_of }
import ./main { play }
import ./pots
import ./ratings
import ./rows { Name, PotDetails, Swatch }
import ./season { Season }

fn open_pot(club: Season, name: Str) -> BrowserTab { club.ann.open_tab("/pots/{club.id(name)}") }

// The headline, and then each glaze that's named.
fn finding(tab: BrowserTab) -> List<Text> { tab.texts(css(".finding h2, .culprits a")) }

// Each group's heading, with its score if it counts, and a star if it decided.
fn groups(tab: BrowserTab) -> Text {
  tab.texts(css(".group > .row > :not(.muted)"))
    .join(" ")
    .replace(" in other firings", "")
    .replace(" Decided", "*")
}

fn add_rust_and_white() -> Season {
  var club = Season()
  club.add_pot("Frost", ["White", "Rust"], :jar, [2])
  club
}

fn add_copper_and_white() -> Season {
  var club = Season()
  club.add_pot("Frost", ["Copper", "White"], :cup, [2])
  club.add_pot("Gale", ["White", "Copper"], :dish, [1, 2])
  club.add_pot("Thaw", ["Copper", "White"], :bowl, [2, 3])
  club
}

// ## The explanation

test "with nothing together, the alone groups decide, and just the poor one is named"
    with scenarios, test_tabs {
  play(() => {
    tab = open_pot(add_rust_and_white(), "White Rust jar")
    expect finding(tab) == ["It points to the glaze", "Rust"]
    expect groups(tab)
      == "Other glazes in this firing* 4.8 These glazes together Rust alone* 1.8 White alone* 3.5"
    expect tab.texts(css(".group .tile a"))
      == ["Sea vase", "Copper bottle", "Rust bottle", "Rust bowl", "White vase", "White jar"]
    expect tab.texts(css(".group .empty")) == ["Too few rated pots to count"]
    expect tab.has_text(css(".figures"), "Rust alone scored 1.8, and White alone scored 3.5.")
    expect tab.has_text(css(".figures"), "the alone groups decide")

    // The dot is 4.8 across, and as far up as Rust's 1.8.
    dot = css(".finding circle")
    expect tab.attribute(dot, "cx") == "200" and tab.attribute(dot, "cy") == "170"
    expect tab.has_text(css(".finding svg"), "Weakest glaze alone")
  })
}

test "a pot of two glazes leaves the groups of those that wear one of them as they were"
    with scenarios {
  play(() => {
    var club = Season()
    id = club.id(each("White jar", "Rust cup"))
    before = page_of(club.bo, id)
    club.add_pot("Frost", ["White", "Rust"], :jar, [2])
    after = page_of(club.bo, id)
    expect after.comparison is not none and after == before
  })
}

test "glazes that only do poorly together have no culprit" with scenarios, test_tabs {
  play(() => {
    club = add_copper_and_white()
    tab = open_pot(club, "Copper White cup")
    expect finding(tab) == ["It points to the glazes together"]
    expect groups(tab)
      == "Other glazes in this firing* 3.3 These glazes together* 2.0 Copper alone 3.0 White alone 3.5"
    expect tab.has_text(css(".figures"), "Copper + White scored 2.0 together. That group counts")
    expect tab.has_text(css(".advice"), "No one of them has been shown to do poorly alone.")
    expect tab.attribute(css(".finding circle"), "cy") == "160"
    expect tab.has_text(css(".finding svg"), "Together in other firings")

    tab.visit("/pots/{club.id("White Copper dish")}")
    expect finding(tab) == ["It points to both the glazes together and the firing"]
    expect tab.texts(css(".figures strong")) == ["2.0", "2.3"]
  })
}

test "a together group overrules a poor glaze for just as long as it counts and does well"
    with scenarios, test_tabs {
  play(() => {
    var club = add_rust_and_white()
    club.add_pot("Gale", ["Rust", "White"], :cup, [4])
    club.add_pot("Thaw", ["Rust", "White"], :dish, [4])
    tab = open_pot(club, "White Rust jar")
    expect finding(tab) == ["It points to neither the glaze nor the firing"]
    expect groups(tab).ends_with("together* 4.0 Rust alone 1.8 White alone 3.5")
    expect tab.has_text(css(".advice"), "so do these glazes together")

    club.kim.send(Server.ratings.take_back(club.id("Rust White dish")))
    expect scenarios.becomes_true(15s, () => finding(tab) == ["It points to the glaze", "Rust"])
    expect groups(tab).ends_with("together Rust alone* 1.8 White alone* 3.5")
    expect tab.count(css(".group .tile a", text: "Rust White cup")) == 1

    club.kim.send(Server.ratings.rate(club.id("Rust White dish"), 1))
    tab.reload()
    expect finding(tab) == ["It points to the glaze", "Rust"]
    expect groups(tab).ends_with("together* 2.5 Rust alone 1.8 White alone 3.5")
  })
}

test "each poor glaze is named, and a firing's group that shares glazes has a caution"
    with scenarios, test_tabs {
  play(() => {
    var club = Season()
    club.add_pot("Frost", ["White", "Sea", "Rust"], :jar, [1])
    club.add_pot("Frost", ["Copper", "Amber"], :cup, [4])
    tab = open_pot(club, "White Sea Rust jar")
    expect finding(tab) == ["It points to the glaze", "Rust", "Sea"]
    expect tab.texts(css(".same-firing .tile small")) == ["Amber + Copper", "Copper"]
    expect tab.texts(css(".caution"))
      == ["These all share one other glaze, so their score may say more about that."]
  })
}

test "a named glaze can share the blame with the firing, and each narrow group has its caution"
    with scenarios, test_tabs {
  play(() => {
    var club = Season.with_no_pots()
    club.add_pot("Frost", ["Rust", "White"], :jar, [2])
    club.add_pot("Frost", ["Copper", "Sea"], :cup, [2])
    club.add_pot("Frost", ["Copper", "Sea"], :bowl, [3])
    club.add_pot("Gale", ["Rust"], :cup, [1])
    club.add_pot("Thaw", ["Rust"], :bowl, [2])
    club.add_pot("Gale", ["White"], :cup, [4])
    club.add_pot("Gale", ["White"], :bowl, [4])
    tab = open_pot(club, "Rust White jar")
    expect tab.texts(css(".finding h2, .culprits"))
      == ["It points to both the glaze and the firing", "The glaze to look at: Rust"]
    expect tab.texts(css(".figures strong")) == ["2.5", "1.5", "4.0"]
    expect tab.texts(css(".advice"))[0]
      .starts_with("It was a hard day for glazes that don't all do well anyway.")
    expect tab.texts(css(".group h3, .caution")) == [
      "Other glazes in this firing",
      "These all share the same other glazes, so their score may say more about those.",
      "These glazes together in other firings",
      "Rust alone in other firings",
      "White alone in other firings",
      "These all share one other firing, so their score may say more about that.",
    ]
  })
}

// ## What would settle it

// What each short group needs, the unrated pots that it links to, and what it says to fire.
fn needs(tab: BrowserTab) -> List<Text> { tab.texts(css(".group .empty, .waiting a, .to-fire")) }

// What the box itself says to do.
fn next_steps(tab: BrowserTab) -> List<Text> { tab.texts(css(".finding .next-step")) }

test "it's too soon until the together group or every alone group counts"
    with scenarios, test_tabs {
  play(() => {
    var club = Season()
    club.add_pot("Thaw", ["Amber", "White"], :dish, [2])
    tab = open_pot(club, "Amber White dish")
    expect finding(tab) == ["It's too soon to say why"]
    expect next_steps(tab) == [
      "Rating 2 pots of Amber alone (Amber bottle and Amber dish) would settle it, or else firing 2 pots of Amber + White in another load.",
    ]
    expect not tab.has_text(css(".finding"), "group")
    expect needs(tab) == [
      "Needs 2 more rated pots",
      "Fire 2 pots of Amber + White in another load.",
      "Needs 2 more rated pots",
      "Amber bottle",
      "Amber dish",
    ]
    expect tab.count(css(".group .badge, .spare")) == 0

    tab.click(css(each(".waiting a", ".finding a"), text: "Amber dish"))
    expect tab.address() == "/pots/{club.id("Amber dish")}"
    club.bo.send(Server.ratings.rate(club.id("Amber dish"), 4))
    tab.visit("/pots/{club.id("Amber White dish")}")
    expect needs(tab)[2..] == ["Needs 1 more rated pot", "Amber bottle"]
    expect next_steps(tab)[0]
      .starts_with("Rating 1 pot of Amber alone (Amber bottle) would settle it,")

    club.bo.send(Server.ratings.rate(club.id("Amber bottle"), 3))
    tab.reload()
    expect finding(tab) == ["It points to the firing"]
    expect groups(tab)
      == "Other glazes in this firing* 2.8 These glazes together Amber alone* 3.5 White alone* 3.3"
    expect tab.has_text(css(".advice"), "Each of these glazes does well alone")
    expect needs(tab) == ["Too few rated pots to count"]
  })
}

test "a pot of three glazes waits for its firing's group" with scenarios, test_tabs {
  play(() => {
    var club = Season()
    club.add_pot("Frost", ["Copper", "Sea", "White"], :jar, [1])
    tab = open_pot(club, "Copper Sea White jar")
    expect finding(tab) == ["It's too soon to say why"]
    expect next_steps(tab) == [
      "There's enough to judge the glazes by, but not the firing. Rating 1 pot from this firing with none of these glazes (Amber dish) would settle it.",
    ]
    expect tab.texts(css(".same-firing > .tiles a")) == ["Rust cup"]
    expect needs(tab) == [
      "Needs 1 more rated pot",
      "Amber dish",
      "Needs 2 more rated pots",
      "Fire 2 pots of Copper + Sea + White in another load.",
    ]
    expect tab.count(css(".spare")) == 1

    club.bo.send(Server.ratings.rate(club.id("Amber dish"), 5))
    tab.reload()
    expect finding(tab) == ["It points to the glaze", "Sea"]
    expect groups(tab)
      == "Other glazes in this firing* 3.3 These glazes together Copper alone* 3.0 Sea alone* 2.5 White alone* 3.5"
  })
}

test "the box puts the easier way first, and asks for no more pots than it takes"
    with scenarios, test_tabs {
  play(() => {
    var club = Season()
    club.ids["Tide"] = club.bo.send(Server.glazes.add(GlazeDetails { name: "Tide" }))
    club.add_pot("Thaw", ["Amber", "Tide"], :dish, [2])
    club.add_pot("Gale", ["Tide"], :cup, [])
    tab = open_pot(club, "Amber Tide dish")
    alone = "2 pots of Amber alone (Amber bottle and Amber dish), rating 1 pot of Tide alone (Tide cup) and firing 1 pot of Tide alone in another load"
    expect next_steps(tab)
      == ["Rating {alone} would settle it, or else firing 2 pots of Amber + Tide in another load."]

    club.add_pot("Frost", ["Amber", "Tide"], :cup, [4])
    club.add_pot("Frost", ["Amber", "Tide"], :jar, [])
    club.add_pot("Gale", ["Amber", "Tide"], :vase, [])
    tab.reload()
    expect next_steps(tab) == [
      "Rating 1 pot of Amber + Tide (such as Amber Tide vase) would settle it, or else rating {alone}.",
    ]

    club.bo.send(Server.ratings.rate(club.id("Amber Tide vase"), 4))
    tab.reload()
    expect finding(tab) == ["It points to neither the glaze nor the firing"]
  })
}

test "the box says what both the firing and the glazes lack" with scenarios, test_tabs {
  play(() => {
    var club = Season()
    club.ids["Late"] = club.kim.send(Server.firings.record(firing_on("2027-02-27", "Late")))
    club.ids["Tide"] = club.bo.send(Server.glazes.add(GlazeDetails { name: "Tide" }))
    club.add_pot("Late", ["Tide", "White"], :jar, [2])
    club.add_pot("Late", ["Sea"], :cup, [])
    club.add_pot("Late", ["White"], :cup, [])
    expect next_steps(open_pot(club, "Tide White jar")) == [
      "There's too little to judge the firing by, or the glazes. Rating 1 pot from this firing with none of these glazes (Sea cup) and adding 1 pot from this firing with none of these glazes (if any were left out) would do for the firing.",
      "Firing 2 pots of Tide + White in another load would then settle it, or else firing 2 pots of Tide alone in another load.",
    ]
  })
}

test "a pot of one glaze is told what to rate, and to fire only as many as are still lacking"
    with scenarios, test_tabs {
  play(() => {
    var club = Season()

    // Neither of these belongs in the Amber cup's groups.
    club.add_pot("Thaw", ["Amber"], :jar, [])
    club.add_pot("Gale", ["Amber", "Sea"], :jar, [])
    tab = open_pot(club, "Amber cup")
    expect needs(tab) == ["Needs 2 more rated pots", "Amber bottle", "Amber dish"]
    expect tab.count(css(".group")) == 2

    dish = page_of(club.ann, club.id("Amber dish")).details
    club.ann.send(Server.pots.remove(club.id("Amber dish"), Seen.of(dish)))
    tab.reload()
    expect needs(tab)
      == ["Needs 2 more rated pots", "Amber bottle", "Fire 1 pot of Amber alone in another load."]
  })
}

test "a short firing's group asks for pots that were left out, and a glaze's for another load"
    with scenarios, test_tabs {
  play(() => {
    var club = Season.with_no_pots()
    club.add_pot("Thaw", ["Sea"], :bowl, [1])
    club.add_pot("Thaw", ["Rust"], :cup, [2])
    club.add_pot("Gale", ["Sea"], :dish, [])
    tab = open_pot(club, "Sea bowl")
    expect finding(tab) == ["It's too soon to say why"]
    expect tab.texts(css(".same-firing > p")) == [
      "Needs 1 more rated pot",
      "Too few such pots have been added from this firing. Add any that were left out.",
    ]
    expect tab.texts(css(".same-glaze > p"))
      == ["Needs 2 more rated pots", "Fire 1 pot of Sea alone in another load."]
    expect tab.texts(css(".waiting a")) == ["Sea dish"]
    tab.click(css(".same-glaze .waiting a"))
    expect tab.address() == "/pots/{club.id("Sea dish")}"
  })
}

test "an open screen follows a correction of the pot's glazes, with a group for each"
    with scenarios, test_tabs {
  play(() => {
    club = add_rust_and_white()
    tab = open_pot(club, "White Rust jar")
    for glazes in ["Copper Sea", "Amber Sea White", "Amber Rust", "Amber", "Rust White", "Sea"] {
      names = glazes.words().list()
      ids = names.map(it => club.id(it))
      correct_pot(club.kim, club.id("White Rust jar"), it => it.details.glaze_ids = copy ids)
      scenarios.wait(5s)
      alone = if names.size == 1 { [] } else { names.map(it => "{it} alone in other firings") }
      expect tab.texts(css(".alone h3")) == alone
      expect tab.screen() == open_pot(club, "White Rust jar").screen()
    }
  })
}

// ## The other screens

test "a glaze counts every pot that wears it, and averages those that wear it alone"
    with scenarios, test_tabs {
  play(() => {
    var club = add_rust_and_white()
    tab = club.bo.open_tab("/glazes")
    expect tab.texts(css("tbody tr > :nth-child(3)")) == ["3", "3", "4", "3", "4"]
    expect tab.texts(css("tbody .score")) == ["2.0", "3.5", "1.7", "3.3", "3.7"]
    expect tab.has_text(css("thead"), "Average alone")

    tab.click("White")
    expect tab.texts(css(".shelf h2, .shelf h3"))
      == ["4 pots", "3 with this glaze alone", "1 with other glazes"]
    expect tab.texts(css(".average")) == ["Average alone 3.7"]
    expect tab.texts(css(".alone .tile a")) == ["White vase", "White jar", "White bowl"]
    expect tab.texts(css(".combined .tile :is(a, small)"))
      == ["White Rust jar", "Rust + White", "Frost · Jan 9, 2027"]

    club.ids["Tide"] = club.bo.send(Server.glazes.add(GlazeDetails { name: "Tide" }))
    club.add_pot("Gale", ["White", "Tide"], :cup, [4])
    tab.visit("/glazes/{club.id("Tide")}")
    expect tab.texts(css(".shelf h2")) == ["1 pot"] and tab.count(css(".average")) == 0
    expect not tab.is_visible("Remove")
  })
}

test "a firing has a pot of two glazes once" with scenarios, test_tabs {
  play(() => {
    club = add_rust_and_white()
    tab = club.bo.open_tab("/firings")
    expect tab.texts(css("tbody tr > :nth-child(5)")) == ["5", "5", "6"]
    expect tab.texts(css("tbody .score")) == ["3.0", "2.1", "3.4"]
    tab.click("Frost")
    expect tab.count(css(".tile")) == 6 and tab.texts(css(".average .score")) == ["3.4"]
    tab.click("Rate these pots")
    expect tab.texts(css(".caption > small:first-of-type"))
      == ["Copper", "White", "Sea", "Rust", "Amber", "Rust + White"]
  })
}

test "the grid has a row for a combination, and lights the pots in a pot's groups"
    with scenarios, test_tabs {
  play(() => {
    tab = add_copper_and_white().bo.open_tab("/")
    expect tab.texts(css("tbody tr > *")).chunks(4).map(row => row.join(" ")) == [
      "Amber 2.0 ? ?",
      "Copper 4.0 2.0 4.5",
      "Copper + White 2.5 1.5 2.0",
      "Rust 2.5 1.0 1.5",
      "Sea 2.0 3.0 5.0",
      "White 4.5 2.5 4.0",
    ]

    lit = css(".chips a:not(.faded)")
    tab.hover("Copper White cup, 2.0")
    expect tab.texts(lit) == ["?", "4.0", "2.0", "2.5", "1.5", "2.0", "1.5", "5.0", "4.5", "2.5"]

    // No pot that wears Copper with another glaze is in this one's groups.
    tab.hover("Copper bottle, 4.5")
    expect tab.texts(lit) == ["?", "4.0", "2.0", "4.5", "1.5", "5.0", "4.0"]
  })
}

test "on a wide screen, a row's first score is close to its name" with scenarios, test_tabs {
  play(() => {
    tab = Season().bo.open_tab("/")
    tab.resize(1600, 900)
    name = tab.bounding_box(css("tbody a", text: "Copper"))
    expect tab.bounding_box("Copper jar, 4.0").x - (name.x + name.width) < 80.0
    expect tab.bounding_box("Copper bottle, 4.5").x - (name.x + name.width) < 400.0
  })
}

test "a pot's drawing shows each of its glazes" with scenarios, test_tabs {
  play(() => {
    var club = Season()
    club.add_pot("Frost", ["White", "Sea", "Rust"], :jar, [])
    tab = open_pot(club, "White Sea Rust jar")
    expect tab.count(css(".no-photo g")) == 3
    for i, (swatch, start) in [(Swatch.red, 0), (Swatch.turquoise, 33), (Swatch.white, 66)] {
      band = ".no-photo g:nth-of-type({i + 1})"
      expect tab.attribute(css("{band} :first-child"), "fill") == "url(#glaze-{Int(swatch)})"
      expect tab.attribute(css(band), "style") is some(style) and style.contains(" {start}%)")
    }
  })
}

const long_names: List<Name> = [
  "Ferguson's Turquoise Alligator Matte With Extra Bone Ash 2b",
  "Grandmother Higginbotham's Crackled Copper Penny Luster No 7",
  "Wolframkarbonatschmelzglasurversuchsreihenachtzehnsonderfall",
]

test "three long names are shown whole on a phone" with scenarios, test_tabs {
  play(() => {
    club = Season()
    glaze_ids = long_names.map(name => club.ann.send(Server.glazes.add(GlazeDetails { name })))
    details = PotDetails { name: "Jar", firing_id: club.id("Thaw"), glaze_ids }
    id = club.ann.send(Server.pots.add(entry(details)))
    club.bo.send(Server.ratings.rate(id, 2))
    tab = club.kim.open_tab("/")
    tab.resize(375, 800)
    for path in ["/", "/pots", "/pots/{id}", "/pots/{id}/edit", "/rate/{club.id("Thaw")}"] {
      tab.visit(path)
      expect long_names.all(name => tab.has_text(css("main"), name))
      expect not tab.overflows_horizontally(
        css("html, td, .caption, .finding, .group, .glaze-picker")
      )
    }

    // The grid's pinned names leave room for a score beside them.
    tab.visit("/")
    score = tab.bounding_box("Jar, 2.0")
    expect score.x + score.width < 375.0
  })
}
