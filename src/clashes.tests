// When two people change one pot or glaze, the second is told what's now saved, in words that they
// know.
import calls { Seen }
import test_tabs { BrowserTab, css }
import server/scenarios { wait }
import ./firings
import ./glazes { GlazeDetails }
import ./helpers {
  add_line, Club, correct_glaze, firing_on, glazes_field, invited, page_of, pick, recipe_of,
  typed_lines,
}
import ./main { play }
import ./pots

// Ann and Kim both have the form of Ann's unrated bowl open. It's in First load, and wears Copper.
data Clash { club: Club, potter: BrowserTab, leader: BrowserTab }

fn Clash.new() -> Clash {
  club = Club()
  _ = club.kim.send(Server.firings.record(firing_on("2027-02-06", "Gale")))
  _ = club.ann.send(Server.glazes.add(GlazeDetails { name: "Rust" }))
  address = "/pots/{club.bowl_id}/edit"
  potter = club.ann.open_tab(address)

  // These are newer than the potter's form.
  _ = club.kim.send(Server.firings.record(firing_on("2027-02-27", "Thaw")))
  _ = club.kim.send(Server.glazes.add(GlazeDetails { name: "White" }))
  leader = club.kim.open_tab(address)
  Clash { club, potter, leader }
}

// The bowl's firing and its glazes.
fn Clash.saved(self) -> (Text, List<Text>) {
  card = page_of(@club.bo, @club.bowl_id).card
  (card.firing, card.glazes.map(it => it.name))
}

fn shows_an_id(tab: BrowserTab) -> Bool {
  tab.texts(css("main"))[0].words().any(word => word.bytes.count(c => c.is_digit()) >= 10)
}

test "a potter's edit doesn't silently undo a kiln leader's" with scenarios, test_tabs {
  play(() => {
    Club { kim, ann, bowl_id, .. } = Club()
    (leader, potter) = (kim.open_tab("/pots/{bowl_id}/edit"), ann.open_tab("/pots/{bowl_id}/edit"))
    leader.type("Name", "Tea bowl")
    potter.type("Name", "Chawan")
    leader.click("Save")
    potter.click("Save")
    expect potter.has_text(css("body"), "This changed to “Tea bowl” while you were editing")
    expect page_of(ann, bowl_id).card.name == "Tea bowl"
  })
}

test "one kiln leader's notes don't undo another's change of potter" with scenarios, test_tabs {
  play(() => {
    Club { kim, bowl_id, .. } = Club()
    address = "/pots/{bowl_id}/edit"
    (first, second) = (kim.open_tab(address), invited("Lee", :leader).0.open_tab(address))
    first.type("Potter", "Bo")
    first.click("Save")
    has_caught_up = each(true, false)
    if has_caught_up { wait(1s) }
    second.type("Notes", "Pulled late.")
    second.click("Save")

    // As with any field, a change that they haven't seen stops the form once.
    if not has_caught_up {
      expect second.has_text(css(".potter-picker"), "This changed to “Bo” while you were editing.")
      second.click("Save")
    }

    expect second.is_visible("Made by Bo") and second.is_visible("Pulled late.")
  })
}

test "if two kiln leaders each choose a potter, the second is asked which to keep"
    with scenarios, test_tabs {
  play(() => {
    Club { kim, bowl_id, .. } = Club()
    address = "/pots/{bowl_id}/edit"
    (first, second) = (kim.open_tab(address), invited("Lee", :leader).0.open_tab(address))
    first.type("Potter", "Bo")
    second.type("Potter", "Lee")
    first.click("Save")
    second.click("Save")
    expect second.has_text(css(".potter-picker"), "This changed to “Bo” while you were editing.")
    expect page_of(kim, bowl_id).card.potter == "Bo"
    second.click("Keep mine")
    second.click("Save")
    expect second.is_visible("Made by Lee")
  })
}

test "a clash over the firing gives its name and day, and the potter chooses"
    with scenarios, test_tabs {
  play(() => {
    clash = Clash()
    tab = clash.potter
    pick(tab, "Firing", "Gale (Feb 6, 2027)")
    pick(clash.leader, "Firing", "Thaw (Feb 27, 2027)")
    clash.leader.click("Save")
    tab.click("Save")
    expect tab.is_visible("This changed to “Thaw (Feb 27, 2027)” while you were editing.")
    expect tab.is_focused("Firing") and tab.attribute("Firing", "aria-invalid") == "true"
    expect not shows_an_id(tab)
    tab.click("Save")
    expect clash.saved().0 == "Thaw"

    (choice, firing) = each(("Use theirs", "Thaw"), ("Keep mine", "Gale"))
    tab.click(choice)
    tab.click("Save")
    expect clash.saved().0 == firing
  })
}

test "a clash over glazes names those that are saved, and the potter chooses"
    with scenarios, test_tabs {
  play(() => {
    clash = Clash()
    tab = clash.potter
    pick(tab, glazes_field, "Rust")
    pick(clash.leader, glazes_field, "White")
    clash.leader.click("Save")
    expect not tab.has_text(css("form"), "White")
    tab.click("Save")
    expect tab.has_text(css(".glaze-picker"), "Copper + White") and not shows_an_id(tab)
    tab.click("Save")
    expect clash.saved().1 == ["Copper", "White"]

    (choice, added) = each(("Use theirs", "White"), ("Keep mine", "Rust"))
    tab.click(choice)
    expect not tab.has_text(css("form"), "Copper + White")
    tab.click("Save")
    expect clash.saved().1 == ["Copper", added]
  })
}

// When the potter's form learns of the kiln leader's save.
type Learning = as_it_saves | while_open | on_coming_back

test "whichever fields clash, and whenever that's found, what's saved is named and no id is shown"
    with scenarios, test_tabs {
  set_time_limit(2m)
  play(() => {
    Clash { potter, leader, .. } = Clash()
    (learning, changes_all) = (each(Learning.all), each(true, false))
    potter.type("Name", "Chawan")
    if changes_all {
      pick(potter, "Firing", "Gale (Feb 6, 2027)")
      pick(potter, glazes_field, "Rust")
      potter.type("Clay", "Stoneware")
    }

    if learning is :as_it_saves { potter.set_network(:offline) }
    if learning is :on_coming_back { potter.click("Pots") }
    leader.type("Name", "Tea bowl")
    pick(leader, "Firing", "Thaw (Feb 27, 2027)")
    pick(leader, glazes_field, "White")
    leader.type("Clay", "Porcelain")
    leader.click("Save")
    match learning {
      :as_it_saves => potter.set_network(:ok)
      :while_open => wait(5s)
      :on_coming_back => potter.back()
    }

    potter.click("Save")
    expect not shows_an_id(potter)
    for name in ["Tea bowl", "Thaw (Feb 27, 2027)", "White", "Porcelain"] {
      expect potter.screen().contains(name)
    }
  })
}

test "a draft whose pot has gone lists just the firing that was picked" with scenarios, test_tabs {
  play(() => {
    Clash { club, potter, .. } = Clash()
    pick(potter, "Firing", "Gale (Feb 6, 2027)")
    club.kim.send(Server.pots.remove(club.bowl_id, Seen.of(club.bowl)))
    expect scenarios.becomes_true(
      15s,
      () => potter.is_visible("That pot isn't on the shelf any more."),
    )
    expect potter.texts(css(".draft"))
      == ["You typed this earlier, and it hasn't been saved. Firing Gale (Feb 6, 2027) Discard"]
  })
}

test "if two people fill in an unworn recipe, the second is shown both lines before they're saved"
    with scenarios, test_tabs {
  play(() => {
    Club { kim, ann, .. } = Club()
    id = ann.send(Server.glazes.add(GlazeDetails { name: "Tide" }))
    (tab, leaders) = (ann.open_tab("/glazes/{id}/edit"), recipe_of([(1, "Frit", 70)]))
    add_line(tab, "Copper", "20")
    correct_glaze(kim, id, it => it.recipe = copy leaders)
    wait(each(0s, 5s))
    tab.click("Save")
    expect typed_lines(tab) == [("Frit", "70.00"), ("Copper", "20")]
    expect not tab.is_visible("Start a variation from it")
    expect ann.send(Server.glazes.one(id)).details.recipe == leaders

    tab.click("Save")
    expect ann.send(Server.glazes.one(id)).details.recipe.map(it => "{it.material} {it.parts}")
      == ["Frit 70.00", "Copper 20.00"]
    expect tab.address() == "/glazes/{id}" and not tab.is_visible("Start a variation from it")
  })
}
