import test_tabs { css }
import server/scenarios
import ./firings
import ./helpers { Club, entry, firing_on, joined, signed_in }
import ./main { play }
import ./pots { PotDetails }
import ./season { Season }

test "a new club is shown how to begin, and its leader who is waiting" with scenarios, test_tabs {
  play(() => {
    _ = joined("Nia")
    tab = signed_in("admin").open_tab("/")
    expect tab.is_visible("1. Record the firing")
      and tab.is_visible("1 person is waiting to be let in")
  })
}

test "the grid has each score under its firing and beside its glaze" with scenarios, test_tabs {
  play(() => {
    tab = Season().bo.open_tab("/")
    expect tab.texts(css("thead a")) == ["Thaw", "Gale", "Frost"]
    expect tab.texts(css("tbody tr > *")).chunks(4).map(row => row.join(" ")) == [
      "Amber 2.0 ? ?",
      "Copper 4.0 2.0 4.5",
      "Rust 2.5 1.0 1.5",
      "Sea 2.0 3.0 5.0",
      "White 4.5 2.5 4.0",
    ]

    expect tab.texts(css(".chips .poor")) == ["2.0", "2.0", "2.5", "1.0", "1.5", "2.0", "2.5"]

    tab.hover("Rust cup, 1.5")
    expect tab.texts(css(".chips a:not(.faded)")) == ["?", "4.5", "2.5", "1.0", "1.5", "5.0", "4.0"]
    tab.click("Rust cup, 1.5")
    expect tab.is_visible("It points to the glaze")
  })
}

test "the overview lists the poor pots, and a potter's own" with scenarios, test_tabs {
  play(() => {
    club = Season()
    (potter, other) = (club.ann.open_tab("/"), club.bo.open_tab("/"))
    expect other.texts(css(".disappointments .tile a")) == [
      "Amber cup", "Rust bottle", "Sea bowl", "Rust bowl", "White jar", "Copper vase", "Rust cup",
    ]
    expect other.count(css(".mine")) == 0 and potter.count(css(".mine .tile")) == 6
    potter.click("Show all 15")
    expect potter.count(css(".mine .tile")) == 15
  })
}

test "the grid goes back six firings at a time, and skips an empty one" with scenarios, test_tabs {
  play(() => {
    Club { kim, ann, bowl, .. } = Club()
    for day in 1..=7 {
      firing_id = kim.send(Server.firings.record(firing_on("2027-01-0{day}", "Day {day}")))
      if day != 4 {
        _ = ann.send(Server.pots.add(entry(PotDetails { ..bowl, firing_id })))
      }
    }

    tab = ann.open_tab("/")
    expect tab.texts(css("thead a")) == ["First load", "Day 7", "Day 6", "Day 5", "Day 3", "Day 2"]
    tab.click("Earlier firings →")
    expect tab.texts(css("thead a")) == ["Day 1"] and not tab.is_visible("Earlier firings →")
    tab.click("← Later firings")
    expect tab.count(css("thead a")) == 6
    expect ann.send(Server.overview.grid(65_535)).firings.is_empty()
  })
}
