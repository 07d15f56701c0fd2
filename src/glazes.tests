import random
import test_tabs { BrowserTab, css }
import server/scenarios { Reply, TestClient }
import ./helpers { copper_recipe, new_member, signed_in }
import ./main { play }
import ./season { Season }

const copper = GlazeDetails { name: "Copper" }

test "no two glazes have the same name, however it's typed" with scenarios {
  play(() => {
    (ann, taken) = (new_member("Ann"), "The club already has a glaze of that name.")
    (amber, shouted) = (GlazeDetails { name: "amber" }, GlazeDetails { name: " COPPER " })
    _ = ann.send(Server.glazes.add(copper))
    id = ann.send(Server.glazes.add(amber))
    expect ann.send(Server.glazes.add(shouted)) fails e and e.message == taken
    expect ann.send(Server.glazes.correct(id, Edit.of(amber, shouted))) fails e
      and e.message == taken
    expect ann.send(Server.glazes.list()).map(glaze => glaze.name) == ["amber", "Copper"]
  })
}

test "a phone's apostrophe, or a second space, doesn't make a new glaze" with scenarios {
  play(() => {
    (ann, again) = (new_member("Ann"), each("Rick’s Turquoise", "Rick's  Turquoise"))
    _ = ann.send(Server.glazes.add(GlazeDetails { name: "Rick's Turquoise" }))
    expect ann.send(Server.glazes.add(GlazeDetails { name: again })) fails e
      and e.message == "The club already has a glaze of that name."
  })
}

test "a glaze can be changed by its author or a kiln leader, and nobody else" with scenarios {
  play(() => {
    (ann, bo, admin) = (new_member("Ann"), new_member("Bo"), signed_in("admin"))
    id = ann.send(Server.glazes.add(copper))
    noted = GlazeDetails { ..copper, notes: "Two coats." }
    expect not bo.send(Server.glazes.one(id)).may_edit
    expect bo.send(Server.glazes.correct(id, Edit.of(copper, noted))) fails e
      and e.kind is :forbidden
    expect bo.send(Server.glazes.remove(id, Seen.of(copper))) fails e and e.kind is :forbidden

    _ = ann.send(Server.glazes.correct(id, Edit.of(copper, noted)))
    expect admin.send(Server.glazes.remove(id, Seen.of(copper))) fails e
      and e.code == "changed_elsewhere"
    admin.send(Server.glazes.remove(id, Seen.of(noted)))
    expect ann.send(Server.glazes.one(id)) fails e and e.kind is :not_found
  })
}

// What's too long doesn't fit the type, so these have to be sent as text.
fn post_glaze(who: TestClient, name_length: Size, line_count: Size) -> Reply {
  lines = List.filled_by(line_count, i => "\{\"id\":{i},\"material\":\"Frit\",\"parts\":1}")
  details = "\{\"name\":\"{"\u{e9}".repeat(name_length)}\",\"recipe\":[{lines.join(",")}]}"
  who.post("/_calls/glazes/add", "\{\"details\":{details}}")
}

test "a glaze's name can have 60 characters, and its recipe 30 lines" with scenarios {
  play(() => {
    ann = new_member("Ann")
    for (reply, message) in [
      (post_glaze(ann, 61, 30), "Enter a name of up to 60 characters."),
      (post_glaze(ann, 60, 31), "A recipe can have up to 30 separate lines."),
    ] {
      expect reply.status() == 400 and reply.body.contains(message)
    }

    expect post_glaze(ann, 60, 30).status() == 200
    book = ann.send(Server.glazes.list())
    expect book.map(it => it.name) == ["\u{e9}".repeat(60)]
    expect ann.send(Server.glazes.one(book[0].id)).details.recipe.size == 30
  })
}

// ## Through the page

test "a recipe is weighed out for the batch that's asked for" with scenarios, test_tabs {
  play(() => {
    ann = new_member("Ann")
    _ = ann.send(Server.glazes.add(GlazeDetails { ..copper, recipe: copper_recipe }))
    tab = ann.open_tab("/glazes")
    tab.click("Copper")
    expect tab.texts(css(".recipe tbody tr > :nth-child(2)")) == ["80", "20", "2.5"]
    expect tab.texts(css(".recipe tbody tr > :nth-child(3)")) == ["780.5", "195.1", "24.4"]
    tab.type("Dry batch (grams)", "205")
    expect tab.texts(css(".recipe tbody tr > :nth-child(3)")) == ["160.0", "40.0", "5.0"]

    // The grams are in the last column, which mustn't be cut off on a phone.
    tab.resize(375, 800)
    (grams, card) =
      (tab.bounding_box(css(".recipe th:last-child")), tab.bounding_box(css(".recipe")))
    expect grams.x + grams.width <= card.x + card.width
  })
}

test "a batch of 250.5 grams isn't shown the weights for 1,000" with scenarios, test_tabs {
  play(() => {
    ann = new_member("Ann")
    id = ann.send(Server.glazes.add(GlazeDetails { ..copper, recipe: copper_recipe }))
    tab = ann.open_tab("/glazes/{id}")
    tab.type("Dry batch (grams)", "250.5")
    expect tab.texts(css(".recipe tbody tr > :nth-child(3)")) == ["", "", ""]
    expect tab.is_visible("Enter a whole number of grams, from 1 to 100,000.")
  })
}

// The table needs Chromium, which is slow to start, so this draws all of its entries in one run.
test "whatever has been typed, any weights that are shown add up to the batch in the field"
    with scenarios, test_tabs {
  set_time_limit(2m)
  play(() => {
    ann = new_member("Ann")
    id = ann.send(Server.glazes.add(GlazeDetails { ..copper, recipe: copper_recipe }))
    tab = ann.open_tab("/glazes/{id}")
    var dice = random.new(1)
    for batch in [0, 1, 100_000, 100_001] + List.filled_by(4, _ => dice.below(100_000) + 1) {
      for entry in ["{batch}.5", "{batch} kg", "-{batch}", ""] {
        tab.type("Dry batch (grams)", "{batch}")
        if 1 <= batch <= 100_000 {
          // Each of the three is rounded to a tenth.
          expect weights(tab).size == 3 and (weights(tab).sum() - F64(batch)).abs() <= 0.15
        } else {
          expect weights(tab).is_empty()
        }

        tab.type("Dry batch (grams)", entry)
        expect weights(tab).is_empty()
      }
    }
  })
}

fn weights(tab: BrowserTab) -> List<F64> {
  tab.texts(css(".recipe tbody tr > :nth-child(3)"))
    .filter_map(it => it.replace(",", "").to_float())
}

test "a member adds a glaze, varies it, and removes the variation" with scenarios, test_tabs {
  play(() => {
    tab = new_member("Ann").open_tab("/glazes")
    tab.click("Add a glaze")
    tab.type("Name", "Sea")
    tab.click("turquoise")
    for i, material in ["Frit 3110", "Kaolin"] {
      tab.click("Add a material")
      tab.type("Material {i + 1}", material)
      tab.type("Parts {i + 1}", "{i * 15}")
    }

    tab.click("Add the glaze")
    expect tab.is_visible("Enter an amount above 0, up to 10,000.")
    tab.type("Parts 1", "85")
    tab.click("Add the glaze")
    expect tab.texts(css(".recipe tbody tr > :first-child")) == ["Frit 3110", "Kaolin"]

    tab.click("Make a variation")
    expect tab.is_checked("turquoise") and tab.value("Material 2") == "Kaolin"
    tab.click("Remove material 1")
    tab.type("Name", "sea")
    tab.click("Add the glaze")
    expect tab.is_visible("The club already has a glaze of that name.")
    tab.type("Name", "Shallows")
    tab.click("Add the glaze")
    expect tab.texts(css(".recipe tbody tr > :first-child")) == ["Kaolin"]

    tab.click("Edit")
    tab.type("Notes", "Too dry.")
    tab.click("Save")
    expect tab.is_visible("Too dry.")
    tab.click("Remove")
    tab.click("Remove it")
    expect tab.texts(css("tbody tr > :first-child")) == ["Sea"]
  })
}

test "a glaze shows its own pots, and averages the rated ones" with scenarios, test_tabs {
  play(() => {
    tab = Season().ann.open_tab("/glazes")
    expect tab.texts(css("tbody .row-link")) == ["Amber", "Copper", "Rust", "Sea", "White"]
    expect tab.texts(css("tbody tr > :nth-child(3)")) == ["3", "3", "3", "3", "3"]
    expect tab.texts(css("tbody .score")) == ["2.0", "3.5", "1.7", "3.3", "3.7"]
    tab.click("Rust")
    expect tab.texts(css(".tile a")) == ["Rust bottle", "Rust bowl", "Rust cup"]
    expect tab.texts(css(".tile .verdict")) == ["The glaze", "Both", "The glaze"]
    expect tab.texts(css(".average .score")) == ["1.7"] and not tab.is_visible("Remove")
  })
}
