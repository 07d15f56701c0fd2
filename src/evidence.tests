// A rated pot is evidence about other people's, so it stays as it was rated.
import calls { Edit, Seen }
import random
import tasks
import test_tabs { BrowserTab, css }
import server/scenarios { becomes_true, TestClient }
import ./glazes { GlazeDetails }
import ./helpers {
  blue_square, Club, correct_glaze, correct_pot, correction, glazes_field, in_new_glaze, own_id,
  page_of, pick_glazes, png, recipe_of, upload,
}
import ./main { play }
import ./photos
import ./pots
import ./ratings
import ./rows
import ./season { Season }

// ## Its firing

fn move(club: Season, who: TestClient, pot: Str, firing: Str) {
  correct_pot(who, club.id(pot), it => it.details.firing_id = club.id(firing))
}

test "a potter can't hide a rated pot in another firing" with scenarios {
  play(() => {
    club = Season()
    expect move(club, club.ann, "Rust bowl", "Frost") fails e
      and e.message == "This pot has been rated, so only a kiln leader can change its firing."
    expect page_of(club.bo, club.id("Rust bowl")).card.firing == "Gale"
    expect page_of(club.bo, club.id("Rust cup")).card.verdict is some(:glaze)

    correct_pot(club.ann, club.id("Rust bowl"), it => it.details.notes = "It crawled.")
    expect page_of(club.bo, club.id("Rust bowl")).details.notes == "It crawled."
    move(club, club.ann, "Amber dish", "Thaw")
    expect page_of(club.bo, club.id("Amber dish")).card.firing == "Thaw"
  })
}

test "a kiln leader moves a rated pot, and its ratings go with it" with scenarios {
  play(() => {
    club = Season()
    move(club, club.kim, "Rust bowl", "Frost")
    bowl = page_of(club.bo, club.id("Rust bowl")).card
    expect bowl.firing == "Frost" and bowl.score == 10 and bowl.verdict is some(:too_few)
    expect page_of(club.bo, club.id("Rust cup")).card.verdict is some(:too_few)
  })
}

// Ann opens the Amber dish's form, picks Thaw and types a note.
fn begin_moving_dish(club: Season) -> BrowserTab {
  tab = club.ann.open_tab("/pots/{club.id("Amber dish")}/edit")
  tab.type("Firing", "Thaw")
  tab.click("Thaw (Feb 20, 2027)")
  tab.type("Notes", "Pulled early.")
  tab
}

const fixed_in_frost = "This pot has been rated as Amber. That glaze and its firing, Frost (Jan 9, 2027), are now fixed. If either is wrong, ask a kiln leader to correct it."

test "a pot's firing is fixed under an open form, until the rating is taken back"
    with scenarios, test_tabs {
  set_time_limit(2m)
  play(() => {
    club = Season()
    (tab, dish) = (begin_moving_dish(club), club.id("Amber dish"))
    is_away = each(false, true)
    if is_away { tab.click("Pots") }
    club.bo.send(Server.ratings.rate(dish, 4))
    if is_away { tab.visit("/pots/{dish}/edit") }
    expect becomes_true(15s, () => tab.is_visible(fixed_in_frost))
    scenarios.wait(1s)
    tab.click("Save")
    expect tab.texts(css(".facts dd")) == ["Amber", "Frost", "Jan 9, 2027"]
    expect tab.texts(css(".notes")) == ["Pulled early."]

    tab.click("Edit")
    club.bo.send(Server.ratings.take_back(dish))
    expect becomes_true(15s, () => not tab.is_visible(fixed_in_frost))
    scenarios.wait(1s)
    tab.type("Firing", "Thaw")
    tab.click("Thaw (Feb 20, 2027)")
    tab.click("Save")
    expect tab.texts(css(".facts dd")) == ["Amber", "Thaw", "Feb 20, 2027"]
  })
}

test "a move that a rating overtakes is refused, and the rest can then be saved"
    with scenarios, test_tabs {
  play(() => {
    club = Season()
    tab = begin_moving_dish(club)
    tab.set_network(:late_request(2s))
    tab.click("Save")
    club.bo.send(Server.ratings.rate(club.id("Amber dish"), 4))
    expect becomes_true(
      15s,
      () => tab.has_text(css("form"), "only a kiln leader can change its firing"),
    )
    expect page_of(club.bo, club.id("Amber dish")).details.notes == ""

    tab.set_network(:ok)
    scenarios.wait(1s)
    tab.click("Save")
    expect tab.texts(css(".facts dd")) == ["Amber", "Frost", "Jan 9, 2027"]
    expect tab.texts(css(".notes")) == ["Pulled early."]
  })
}

// ## Its glazes

test "a potter corrects a pot's glaze until it's rated, and a kiln leader after that"
    with scenarios {
  play(() => {
    Club { kim, ann, bo, bowl_id, bowl } = Club()
    moved = in_new_glaze(ann, bowl)
    expect ann.send(Server.pots.correct(bowl_id, correction(bowl, moved))).details == moved
    bo.send(Server.ratings.rate(bowl_id, 2))
    expect not page_of(kim, bowl_id).is_evidence_fixed
    expect kim.send(Server.pots.correct(bowl_id, correction(moved, bowl, own_id(ann)))).details
      == bowl
    expect ann.send(Server.ratings.of_pot(bowl_id)).stars == [2]
  })
}

test "a pot's glaze is fixed under an open form, and the rest can still be saved"
    with scenarios, test_tabs {
  play(() => {
    Club { ann, bo, bowl_id, bowl, .. } = Club()
    _ = in_new_glaze(ann, bowl)
    tab = ann.open_tab("/pots/{bowl_id}/edit")
    tab.type(glazes_field, "whi")
    tab.click("White")
    tab.type("Clay", "Porcelain")
    bo.send(Server.ratings.rate(bowl_id, 2))
    if each(false, true) { tab.reload() }
    expect scenarios.becomes_true(
      15s,
      () => tab.has_text(css("form"), "This pot has been rated as Copper."),
    )
    tab.click("Save")
    expect tab.texts(css(".facts dd")) == ["Copper", "First load", "Feb 20, 2027", "Porcelain"]
  })
}

test "a rating takes back an added glaze under an open form, and the rest can still be saved"
    with scenarios, test_tabs {
  play(() => {
    var club = Season()
    club.add_pot("Frost", ["White", "Rust"], :jar, [])
    tab = club.ann.open_tab("/pots/{club.id("White Rust jar")}/edit")
    pick_glazes(tab, ["Sea"])
    tab.type("Clay", "Porcelain")
    club.bo.send(Server.ratings.rate(club.id("White Rust jar"), 2))
    expect scenarios.becomes_true(
      15s,
      () => tab.has_text(css("form"), "This pot has been rated as Rust + White. Those glazes and"),
    )
    tab.click("Save")
    expect tab.texts(css(".facts dd")) == ["Rust + White", "Frost", "Jan 9, 2027", "Porcelain"]
  })
}

// ## Its glaze's name

fn rename_glaze(club: Season, who: TestClient, glaze: Str, name: rows.Name) {
  correct_glaze(who, club.id(glaze), it => it.name = copy name)
}

const name_refusal = "A rated pot wears this glaze, so only a kiln leader can rename it."

test "an author can't give a bad glaze a clean record" with scenarios {
  play(() => {
    club = Season()
    expect rename_glaze(club, club.ann, "Rust", "Old test") fails e and e.message == name_refusal
    expect club.ann.send(Server.glazes.add(GlazeDetails { name: "Rust" })) fails e
      and e.message == "The club already has a glaze of that name."

    rename_glaze(club, club.ann, "Rust", "RUST")
    expect page_of(club.bo, club.id("Rust cup")).card.glazes.map(it => it.name) == ["RUST"]
    rename_glaze(club, club.kim, "Rust", "Old test")
    expect page_of(club.bo, club.id("Rust cup")).card.glazes.map(it => it.name) == ["Old test"]
  })
}

test "a name that's been made to run backward isn't a respelling" with scenarios {
  play(() => {
    club = Season()
    expect rename_glaze(club, club.ann, "Rust", "\u{202e}Rust") fails e
      and e.message == name_refusal
  })
}

test "a glaze is its author's to rename once its last rating is taken back" with scenarios {
  play(() => {
    club = Season()
    expect rename_glaze(club, club.ann, "Amber", "Honey") fails e and e.message == name_refusal
    club.kim.send(Server.ratings.take_back(club.id("Amber cup")))
    rename_glaze(club, club.ann, "Amber", "Honey")
    pots = club.bo.send(Server.glazes.one(club.id("Amber"))).pots
    expect pots.flat_map(pot => pot.glazes.map(it => it.name)) == ["Honey", "Honey", "Honey"]
  })
}

const fixed_name = "A rated pot wears this glaze, so its name is fixed, apart from capitals and spacing. If it's wrong, ask a kiln leader to correct it."

test "an author is told that a name is fixed, and can still respell it and change the rest"
    with scenarios, test_tabs {
  play(() => {
    club = Season()
    address = "/glazes/{club.id("Rust")}/edit"
    expect not club.kim.open_tab(address).is_visible(fixed_name)
    tab = club.ann.open_tab(address)
    expect tab.is_visible(fixed_name)
    tab.type("Name", "Old test")
    tab.click("amber")
    tab.type("Notes", "Too runny.")
    tab.click("Save")
    expect tab.is_visible(name_refusal)
    expect club.bo.send(Server.glazes.one(club.id("Rust"))).details
      == GlazeDetails { name: "Rust", swatch: :red }

    tab.type("Name", "RUST")
    if each(false, true) { tab.reload() }
    tab.click("Save")
    expect club.bo.send(Server.glazes.one(club.id("Rust"))).details
      == GlazeDetails { name: "RUST", swatch: :amber, notes: "Too runny." }
  })
}

test "a glaze's name is fixed under an open form, and the rest can still be saved"
    with scenarios, test_tabs {
  set_time_limit(2m)
  play(() => {
    club = Season()
    (amber, cup) = (club.id("Amber"), club.id("Amber cup"))
    club.kim.send(Server.ratings.take_back(cup))
    tab = club.ann.open_tab("/glazes/{amber}/edit")
    (typed, kept) = each(("Honey", "Amber"), ("", "Amber"), ("AMBER", "AMBER"))
    tab.type("Name", typed)
    tab.type("Notes", "Two coats.")
    is_away = each(false, true)
    if is_away { tab.click("Pots") }
    club.kim.send(Server.ratings.rate(cup, 2))
    if is_away { tab.visit("/glazes/{amber}/edit") }
    expect becomes_true(15s, () => tab.is_visible(fixed_name))
    scenarios.wait(1s)
    tab.click("Save")
    saved = club.bo.send(Server.glazes.one(amber)).details
    expect saved.name == kept and saved.notes == "Two coats."
  })
}

// ## Each of its glazes

fn rewrite(who: TestClient, glaze_id: Str, material: rows.Name) {
  correct_glaze(who, glaze_id, it => it.recipe = recipe_of([(1, material, 100)]))
}

test "a pot's second glaze is locked like its first, until a kiln leader drops it" with scenarios {
  play(() => {
    var club = Season()
    recipe = recipe_of([(1, "Frit", 100)])
    tide = club.bo.send(Server.glazes.add(GlazeDetails { name: "Tide", recipe }))
    club.ids["Tide"] = copy tide
    club.add_pot("Frost", ["White", "Tide"], :jar, [])
    (jar, white) = (club.id("White Tide jar"), club.id("White"))
    expect rewrite(club.bo, tide, "Borax") fails e
      and e.message.starts_with("Pots already wear this recipe.")
    seen = Seen.of(club.bo.send(Server.glazes.one(tide)).details)
    expect club.bo.send(Server.glazes.remove(tide, seen)) fails e
      and e.message == "Pots wear this glaze, so it stays in the book."

    club.kim.send(Server.ratings.rate(jar, 2))
    expect rename_glaze(club, club.bo, "Tide", "Ebb") fails e and e.message == name_refusal
    line = club.bo.send(Server.glazes.list()).first_where(it => it.id == tide)
    expect line?.pot_count == 1 and line?.score is none

    others: List<List<Text>> = [[white], [white, tide, club.id("Sea")], [white, club.id("Sea")]]
    for ids in others {
      expect correct_pot(club.ann, jar, it => it.details.glaze_ids = copy ids) fails e
        and e.message == "This pot has been rated, so only a kiln leader can change its glazes."
    }

    for notes in ["Tide on top.", "White on top."] {
      correct_pot(club.ann, jar, it => {
        it.details.glaze_ids = it.details.glaze_ids.reversed()
        it.details.notes = notes
      })

      saved = page_of(club.bo, club.id("White Tide jar"))
      expect saved.details.notes == notes
        and saved.card.glazes.map(it => it.name) == ["Tide", "White"]
    }

    correct_pot(club.kim, jar, it => it.details.glaze_ids = [white])
    expect page_of(club.bo, club.id("White Tide jar")).card.score == 20
    rewrite(club.bo, tide, "Borax")
    rename_glaze(club, club.bo, "Tide", "Ebb")
    club.bo.send(Server.glazes.remove(tide, Seen.of(club.bo.send(Server.glazes.one(tide)).details)))
  })
}

// ## Its photo

fn photo_of(club: Season, pot: Str) -> Text? { page_of(club.bo, club.id(pot)).card.photo_version }

fn remove_photo(club: Season, who: TestClient, pot: Str) {
  who.send(Server.photos.remove(club.id(pot), Seen.of(photo_of(club, pot) else "")))
}

const photo_refusal =
  "This pot has been rated, so only a kiln leader can replace or remove its photo."

test "a potter can't swap the photo that a pot was rated by" with scenarios {
  play(() => {
    club = Season()
    cup = club.id("Rust cup")
    club.ann.send(Server.photos.attach(cup, upload()))
    first = photo_of(club, "Rust cup")
    replacing = Server.photos.attach(cup, upload(png(blue_square)))
    expect club.ann.send(replacing) fails e and e.message == photo_refusal
    expect remove_photo(club, club.ann, "Rust cup") fails e and e.message == photo_refusal
    expect photo_of(club, "Rust cup") == first and club.bo.get("/photos/{cup}").bytes() == png()

    club.kim.send(replacing)
    expect club.bo.get("/photos/{cup}").bytes() == png(blue_square)
    remove_photo(club, club.kim, "Rust cup")
    expect photo_of(club, "Rust cup") is none
  })
}

test "a second photo that's on its way when the pot is first rated is refused, with the reason"
    with scenarios, test_tabs {
  play(() => {
    club = Season()
    dish = club.id("Amber dish")
    club.ann.send(Server.photos.attach(dish, upload()))
    tab = club.ann.open_tab("/pots/{dish}")
    tab.add_file("second.png", "image/png", png(blue_square))
    tab.set_network(:late_request(5s))
    tab.type(css("input[type=file]"), "second.png")
    scenarios.wait(1s)
    club.bo.send(Server.ratings.rate(dish, 4))
    expect becomes_true(15s, () => tab.has_text(css(".uploads"), photo_refusal))
    expect club.bo.get("/photos/{dish}").bytes() == png()
  })
}

const fixed_photo =
  "This pot has been rated, so its photo is fixed. If it's wrong, ask a kiln leader to correct it."

fn photo_buttons(tab: BrowserTab) -> List<Text> {
  tab.texts(css("button")).filter(label => label.ends_with("photo"))
}

test "a rated pot's potter is offered one photo, and no more until the rating is taken back"
    with scenarios, test_tabs {
  set_time_limit(2m)
  play(() => {
    club = Season()
    cup = club.id("Amber cup")
    tab = club.ann.open_tab("/pots/{cup}")
    expect tab.has_text(css("main"), "once it has a photo, only a kiln leader can correct that.")
    expect photo_buttons(tab) == ["Add a photo"]

    // The photo is sent again, and mustn't be taken for a second one.
    tab.set_network(:lost_reply(1))
    tab.add_file("cup.png", "image/png", png())
    tab.type(css("input[type=file]"), "cup.png")
    expect becomes_true(
      1m,
      () => tab.is_visible(fixed_photo) and tab.count(css(".uploads li")) == 0,
    )
    expect photo_buttons(tab) == [] and not tab.has_text(css("body"), photo_refusal)
    expect photo_buttons(club.kim.open_tab("/pots/{cup}")) == ["New photo", "Remove photo"]

    club.kim.send(Server.ratings.take_back(cup))
    expect becomes_true(15s, () => photo_buttons(tab) == ["New photo", "Remove photo"])
    expect not tab.is_visible(fixed_photo)
  })
}

test "the question whether to remove a photo is dropped when the pot is first rated"
    with scenarios, test_tabs {
  play(() => {
    club = Season()
    dish = club.id("Amber dish")
    club.ann.send(Server.photos.attach(dish, upload()))
    tab = club.ann.open_tab("/pots/{dish}")
    tab.click("Remove photo")
    expect tab.is_visible("Remove it")
    club.bo.send(Server.ratings.rate(dish, 4))
    expect becomes_true(15s, () => tab.is_visible(fixed_photo) and not tab.is_visible("Remove it"))
    expect photo_of(club, "Amber dish") is not none
  })
}

// ## All of it together

type Step = rate | take_back | move | reglaze | rename | respell | add_photo | remove_photo

// What a member sees of the Amber cup, and of the glaze that began as Amber.
data Shown { firing: Text, glaze_id: Text, amber: Text, photo: List<u8>? }

fn shown(club: Season) -> Shown {
  (card, photo) =
    (page_of(club.bo, club.id("Amber cup")).card, club.bo.get("/photos/{club.id("Amber cup")}"))
  Shown {
    firing: card.firing,
    glaze_id: card.glazes[0].id,
    amber: club.bo.send(Server.glazes.one(club.id("Amber"))).details.name,
    photo: if photo.status() == 200 { some(photo.bytes()) } else { none },
  }
}

// Returns what should then be shown. It's always Kim who rates.
fn take_step(club: Season, who: TestClient, step: Step, was: Shown) -> Shown {
  (cup, amber) = (club.id("Amber cup"), club.id("Amber"))
  var now = copy was
  match step {
    :rate => club.kim.send(Server.ratings.rate(cup, 2))
    :take_back => club.kim.send(Server.ratings.take_back(cup))
    :move => {
      now.firing = if was.firing == "Thaw" { "Gale" } else { "Thaw" }
      move(club, who, "Amber cup", now.firing)
    }
    :reglaze => {
      now.glaze_id = if was.glaze_id == amber { club.id("Sea") } else { amber }
      correct_pot(who, cup, it => it.details.glaze_ids = [now.glaze_id])
    }
    :rename => {
      now.amber = if was.amber.lower_ascii() == "amber" { "Honey" } else { "Amber" }
      rename_glaze(club, who, "Amber", now.amber)
    }
    :respell => {
      now.amber = was.amber.upper_ascii()
      rename_glaze(club, who, "Amber", now.amber)
    }
    :add_photo => {
      photo = if was.photo == png() { png(blue_square) } else { png() }
      who.send(Server.photos.attach(cup, upload(photo)))
      now.photo = photo
    }
    :remove_photo => {
      remove_photo(club, who, "Amber cup")
      now.photo = none
    }
  }

  now
}

// The claims would hold if every step were refused, so this says exactly which ones are.
test "in any series of steps, a potter is refused just those that would alter a rated pot" (
  seed: u16,
) with scenarios {
  set_time_limit(2m)
  play(() => {
    club = Season()
    var dice = random.new(seed), is_rated = true
    for _ in 0..100 {
      (step, is_leader) = (Step.all[dice.below(Step.all.size)], dice.below(4) == 0)
      was = shown(club)
      alters_it = match step {
        :rate | :take_back | :respell => false
        :move | :reglaze => true
        :rename => was.glaze_id == club.id("Amber")
        :add_photo | :remove_photo => was.photo is not none
      }

      who = if is_leader { club.kim } else { club.ann }
      if is_rated and alters_it and not is_leader {
        expect take_step(club, who, step, was) fails e and e.kind is :forbidden
        expect shown(club) == was
      } else {
        expect take_step(club, who, step, was) == shown(club)
      }

      if step is :rate | :take_back { is_rated = step is :rate }
    }
  })
}

test "a change that races with a pot's first rating is saved whole, or refused" with scenarios {
  set_time_limit(2m)
  play(() => {
    club = Season()
    club.kim.send(Server.ratings.take_back(club.id("Amber cup")))
    club.ann.send(Server.photos.attach(club.id("Amber cup"), upload()))
    (step, was) = (each(Step.move, Step.rename, Step.add_photo, Step.remove_photo), shown(club))
    simulate(only: [], () => {
      wanted = tasks.map_index(2, i => take_step(club, club.ann, [step, :rate][i], was) catch e {
        expect i == 0 and e.kind is :forbidden
        copy was
      })

      expect shown(club) == wanted[0]
      expect move(club, club.ann, "Amber cup", "Frost") fails e and e.kind is :forbidden
    })
  })
}
