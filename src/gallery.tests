import calls { Edit }
import test_tabs { css }
import server/scenarios
import ./main { play }
import ./pots
import ./ratings
import ./season { Season }

fn page_of(club: Season, name: Str) -> PotPage {
  club.ann.send(Server.gallery.one_pot(club.id(name)))
}

test "each of the season's pots gets its verdict, and the latest fired come first" with scenarios {
  play(() => {
    cards = Season().bo.send(Server.gallery.all_pots())
    expect cards.map(card => "{card.name}: {card.verdict?.name else "unrated"}") == [
      "Amber cup: too_few",
      "Rust bottle: glaze",
      "Sea bowl: neither",
      "White vase: fine",
      "Copper jar: fine",
      "Amber bottle: unrated",
      "Rust bowl: both",
      "Sea dish: fine",
      "White jar: firing",
      "Copper vase: firing",
      "Amber dish: unrated",
      "Rust cup: glaze",
      "Sea vase: fine",
      "White bowl: fine",
      "Copper bottle: fine",
    ]
  })
}

test "an explanation comes with a group's second rated pot, and goes with it" with scenarios {
  play(() => {
    club = Season()
    for rater in [copy club.kim, copy club.bo] {
      rater.send(Server.ratings.rate(club.id("Amber dish"), 2))
    }

    expect page_of(club, "Amber cup").card.verdict == :too_few
    club.bo.send(Server.ratings.rate(club.id("Amber bottle"), 3))
    expect page_of(club, "Amber cup").card.verdict == :glaze
    club.bo.send(Server.ratings.take_back(club.id("Amber bottle")))
    expect page_of(club, "Amber cup").card.verdict == :too_few
  })
}

test "a pot that was filed under the wrong firing takes its ratings to the right one"
    with scenarios {
  play(() => {
    club = Season()
    filed = page_of(club, "Sea vase").details
    moved = PotDetails { ..filed, firing_id: club.id("Gale") }
    _ = club.ann.send(Server.pots.correct(club.id("Sea vase"), Edit.of(filed, moved)))

    // Gale's other glazes now score 2.0, 2.5, 3.0 and 5.0.
    bowl = page_of(club, "Rust bowl")
    expect bowl.evidence?.same_firing.score == 31 and bowl.card.verdict == :glaze
  })
}

// ## Through the page

test "the table of pots can be searched, and leads to each pot" with scenarios, test_tabs {
  play(() => {
    tab = Season().bo.open_tab("/pots")
    tab.type("Search", "gale")
    scenarios.wait(1s)
    expect tab.texts(css("tbody .score")) == ["Not rated", "1.0", "3.0", "2.5", "2.0"]
    expect tab.texts(css("tbody .verdict")) == ["Both", "The firing", "The firing"]
    tab.click("Rust bowl")
    expect tab.is_visible("Made by Ann")
    expect tab.texts(css(".facts dd")) == ["Rust", "Gale", "Feb 6, 2027"]
    tab.back()
    expect tab.count(css("tbody .score")) == 5
  })
}
