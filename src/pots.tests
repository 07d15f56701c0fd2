import test_tabs { css }
import server/scenarios
import server/scenarios
import ./firings
import ./gallery
import ./glazes { GlazeDetails }
import ./helpers {
  Club, copper_recipe, correction, entry, glazes_field, in_new_glaze, own_id, page_of, pick_glazes,
}
import ./main { play }
import ./season { Season }
import ./ratings

test "a pot can be changed by its potter or a kiln leader, and nobody else" with scenarios {
  play(() => {
    Club { kim, ann, bo, bowl_id, bowl } = Club()
    renamed = PotDetails { ..bowl, name: "Chawan" }
    renaming = Server.pots.correct(bowl_id, correction(bowl, renamed))
    expect bo.send(renaming) fails e and e.kind is :forbidden
    expect bo.send(Server.pots.remove(bowl_id, Seen.of(bowl))) fails e and e.kind is :forbidden
    expect kim.send(Server.pots.correct(bowl_id, correction(bowl, renamed, own_id(ann)))).details
      == renamed
    expect ann.send(Server.pots.remove(bowl_id, Seen.of(bowl))) fails e
      and e.code == "changed_elsewhere"
    ann.send(Server.pots.remove(bowl_id, Seen.of(renamed)))
  })
}

test "a firing and a glaze stay while they have pots, and take none once they're gone"
    with scenarios {
  play(() => {
    Club { kim, ann, bowl_id, bowl, .. } = Club()
    firing = Seen.of(kim.send(Server.firings.one(bowl.firing_id)).details)
    glaze = Seen.of(kim.send(Server.glazes.one(bowl.glaze_ids[0])).details)
    expect kim.send(Server.firings.remove(bowl.firing_id, firing)) fails e
      and e.message == "This firing has pots, so it stays in the log."
    expect kim.send(Server.glazes.remove(bowl.glaze_ids[0], glaze)) fails e
      and e.message == "Pots wear this glaze, so it stays in the book."

    ann.send(Server.pots.remove(bowl_id, Seen.of(bowl)))
    kim.send(Server.glazes.remove(bowl.glaze_ids[0], glaze))
    expect ann.send(Server.pots.add(entry(bowl))) fails e
      and e.message == "Choose each glaze from the book."
    kim.send(Server.firings.remove(bowl.firing_id, firing))
    expect ann.send(Server.pots.add(entry(bowl))) fails e
      and e.message == "Choose a firing from the log."
  })
}

test "a recipe that pots wear is only for a leader to correct, unless it's empty" with scenarios {
  play(() => {
    Club { kim, ann, bowl, .. } = Club()
    full = ann.send(Server.glazes.one(bowl.glaze_ids[0])).details
    empty = GlazeDetails { ..full, recipe: [] }
    emptying = Server.glazes.correct(bowl.glaze_ids[0], Edit.of(full, empty))
    expect ann.send(emptying) fails e and e.message.starts_with("Pots already wear this recipe.")
    _ = kim.send(emptying)
    _ = ann.send(Server.glazes.correct(bowl.glaze_ids[0], Edit.of(empty, full)))
  })
}

// Ann could once move her pot off its glaze, rewrite the recipe, and move the pot back.
test "a potter can't get a new recipe under a rated pot by moving it away and back" with scenarios {
  play(() => {
    Club { ann, bo, bowl_id, bowl, .. } = Club()
    bo.send(Server.ratings.rate(bowl_id, 2))
    copper = ann.send(Server.glazes.one(bowl.glaze_ids[0])).details
    rewritten = GlazeDetails {
      ..copper,
      recipe: [rows.Ingredient { id: 1, material: "Frit", parts: 100 }],
    }

    moved = in_new_glaze(ann, bowl)

    expect ann.send(Server.pots.correct(bowl_id, correction(bowl, moved))) fails e
      and e.message == "This pot has been rated, so only a kiln leader can change its glazes."
    expect ann.send(Server.glazes.correct(bowl.glaze_ids[0], Edit.of(copper, rewritten))) fails e
      and e.message.starts_with("Pots already wear this recipe.")
    expect page_of(ann, bowl_id).details == bowl
    expect ann.send(Server.glazes.one(bowl.glaze_ids[0])).details == copper
  })
}

test "a potter corrects a pot's glaze until it's rated, and a kiln leader after that"
    with scenarios {
  play(() => {
    Club { kim, ann, bo, bowl_id, bowl } = Club()
    moved = in_new_glaze(ann, bowl)
    expect ann.send(Server.pots.correct(bowl_id, correction(bowl, moved))).details == moved
    bo.send(Server.ratings.rate(bowl_id, 2))
    expect not page_of(kim, bowl_id).is_evidence_fixed
    expect kim.send(Server.pots.correct(bowl_id, correction(moved, bowl, own_id(ann)))).details
      == bowl
    expect ann.send(Server.ratings.of_pot(bowl_id)).stars == [2]
  })
}

// These don't fit the type, so they have to be sent as text.
test "the server refuses a pot with no glaze, a fourth or a repeat" with scenarios {
  play(() => {
    (club, names) = (Season(), each("", "Copper Sea White Rust", "White White"))
    ids = names.words().list().map(name => "\"{club.id(name)}\"").join(",")
    details = "\{\"name\":\"Jar\",\"firing_id\":\"{club.id("Frost")}\",\"glaze_ids\":[{ids}]}"
    reply = club.ann.post("/_calls/pots/add", "\{\"entry\":\{\"details\":{details}}}")
    expect reply.status() == 400
      and reply.body.contains(
        `"Choose one to three different glazes.","field":"entry.details.glaze_ids"`
      )
    expect club.ann.send(Server.gallery.all_pots()).size == 15
  })
}

// ## Through the page

test "a potter adds a pot, corrects it and removes it" with scenarios, test_tabs {
  play(() => {
    tab = Club().bo.open_tab("/pots")
    tab.click("Add a pot")
    expect tab.value("Firing") == "First load (Feb 20, 2027)"
    tab.type("Name", "Moon jar")
    tab.type(glazes_field, "cop")
    tab.click("Copper")
    tab.click("jar")
    tab.click("Add the pot")
    expect tab.is_visible("Made by Bo")

    tab.click("Edit")
    expect tab.is_visible("Remove: Copper") and tab.is_checked("jar")
    tab.type("Clay", "Porcelain")
    tab.click("Save")
    expect tab.texts(css(".facts dd")) == ["Copper", "First load", "Feb 20, 2027", "Porcelain"]

    tab.click("Remove")
    tab.click("Remove it")
    expect tab.texts(css("tbody .row-link")) == ["Bowl"]
    tab.click("Bowl")
    expect not tab.is_visible("Edit") and not tab.is_visible("Remove")
  })
}

test "a recipe is fixed under an open form, and the rest can still be saved"
    with scenarios, test_tabs {
  play(() => {
    Club { ann, bo, bowl_id, bowl, .. } = Club()
    ann.send(Server.pots.remove(bowl_id, Seen.of(bowl)))
    tab = ann.open_tab("/glazes/{bowl.glaze_ids[0]}/edit")
    tab.type("Parts 1", "70")
    tab.type("Notes", "Brush it on thick.")
    _ = bo.send(Server.pots.add(entry(bowl)))
    if each(false, true) { tab.reload() }
    expect scenarios.becomes_true(
      15s,
      () => tab.has_text(css("form"), "Pots already wear this recipe."),
    )
    tab.click("Save")
    saved = ann.send(Server.glazes.one(bowl.glaze_ids[0])).details
    expect saved.notes == "Brush it on thick." and saved.recipe == copper_recipe
  })
}

test "a pot's glaze is fixed under an open form, and the rest can still be saved"
    with scenarios, test_tabs {
  play(() => {
    Club { ann, bo, bowl_id, bowl, .. } = Club()
    _ = in_new_glaze(ann, bowl)
    tab = ann.open_tab("/pots/{bowl_id}/edit")
    tab.type(glazes_field, "whi")
    tab.click("White")
    tab.type("Clay", "Porcelain")
    bo.send(Server.ratings.rate(bowl_id, 2))
    if each(false, true) { tab.reload() }
    expect scenarios.becomes_true(
      15s,
      () => tab.has_text(css("form"), "This pot has been rated as Copper."),
    )
    tab.click("Save")
    expect tab.texts(css(".facts dd")) == ["Copper", "First load", "Feb 20, 2027", "Porcelain"]
  })
}

test "a potter picks an earlier firing, and a glaze from the whole list" with scenarios, test_tabs {
  play(() => {
    tab = Season().bo.open_tab("/pots/new")
    tab.type("Name", "Late entry")
    tab.click("Firing")
    tab.click("Frost (Jan 9, 2027)")
    tab.click(glazes_field)
    tab.click("Sea")
    tab.click("Add the pot")
    expect tab.texts(css(".facts dd")) == ["Sea", "Frost", "Jan 9, 2027"]
  })
}

test "a potter adds the glaze first, and comes back to the pot as they left it"
    with scenarios, test_tabs {
  play(() => {
    tab = Season().bo.open_tab("/pots/new")
    tab.type("Name", "Moon jar")
    tab.click("Firing")
    tab.click("Frost (Jan 9, 2027)")
    tab.click("Add the glaze first")
    tab.type("Name", "Tenmoku")
    tab.click("Add the glaze")
    tab.back()
    expect tab.value("Name") == "Moon jar" and tab.value("Firing") == "Frost (Jan 9, 2027)"
    tab.type(glazes_field, "Tenmoku")
    tab.click("Add the pot")
    expect tab.texts(css(".facts dd")) == ["Tenmoku", "Frost", "Jan 9, 2027"]
  })
}

test "a potter picks three glazes in any order, and later drops one" with scenarios, test_tabs {
  play(() => {
    tab = Season().bo.open_tab("/pots/new")
    tab.type("Name", "Moon jar")
    pick_glazes(tab, ["White", "Copper"])
    tab.type(glazes_field, "rust")
    tab.click("Add the pot")
    expect tab.texts(css(".facts dd"))[0] == "Copper + Rust + White"
    tab.click("Edit")
    tab.click("Remove: Copper")
    tab.click("Save")
    expect tab.texts(css(".facts dd"))[0] == "Rust + White"
    tab.click("White")
    expect tab.texts(css("h1")) == ["White"]
  })
}

// Each has the glazes that are picked, what's then left typed in their field, and the message.
const refused: List<(List<Text>, Text, Text)> = [
  ([], "", "Choose one to three different glazes."),
  (["Copper", "Sea", "White", "Rust"], "", "Choose one to three different glazes."),
  (["White"], "White", "You've already chosen White."),
  (["White"], "Ru", "Choose that glaze from the list, or clear what you typed."),
  (["White", "Tide"], "", "Choose each glaze from the book."),
]

test "a refusal is shown at the glazes, and what was typed stays" with scenarios, test_tabs {
  set_time_limit(2m)
  play(() => {
    (club, tide) = (Season(), GlazeDetails { name: "Tide" })
    tide_id = club.ann.send(Server.glazes.add(tide))
    (picked, typed, message) = each(refused)
    tab = club.bo.open_tab("/pots/new")
    tab.type("Name", "Moon jar")
    tab.type("Notes", "Dipped twice.")
    pick_glazes(tab, picked)
    if not typed.is_empty() { tab.type(glazes_field, typed) }
    club.ann.send(Server.glazes.remove(tide_id, Seen.of(tide)))
    scenarios.wait(5s)
    tab.click("Add the pot")
    expect tab.texts(css(".glaze-picker .field-error")) == [message]
    expect club.bo.send(Server.gallery.all_pots()).size == 15
    expect tab.value("Name") == "Moon jar" and tab.value("Notes") == "Dipped twice."
    expect tab.value(glazes_field) == typed and picked.all(name => tab.is_visible("Remove: {name}"))
    expect tab.has_text(css(".glaze-picker"), "Tide (removed)") == picked.has("Tide")

    for name in picked { tab.click("Remove: {name}") }
    pick_glazes(tab, ["Amber"])
    tab.click("Add the pot")
    expect tab.texts(css(".facts dd"))[0] == "Amber"
  })
}

test "a rating takes back an added glaze under an open form, and the rest can still be saved"
    with scenarios, test_tabs {
  play(() => {
    var club = Season()
    club.add_pot("Frost", ["White", "Rust"], :jar, [])
    tab = club.ann.open_tab("/pots/{club.id("White Rust jar")}/edit")
    pick_glazes(tab, ["Sea"])
    tab.type("Clay", "Porcelain")
    club.bo.send(Server.ratings.rate(club.id("White Rust jar"), 2))
    expect scenarios.becomes_true(
      15s,
      () => tab.has_text(css("form"), "This pot has been rated as Rust + White. Those glazes and"),
    )
    tab.click("Save")
    expect tab.texts(css(".facts dd")) == ["Rust + White", "Frost", "Jan 9, 2027", "Porcelain"]
  })
}
