// A recipe is fixed while a pot wears its glaze. That can happen as its author is editing it, by
// someone's new pot or their filling it in first, and what the author typed is then kept for them.
import calls { Edit, Seen }
import random
import test_tabs { BrowserTab, css }
import server/scenarios { becomes_true }
import ./glazes { GlazeDetails }
import ./helpers {
  add_line, Club, copper_recipe, correct_glaze, correction, entry, in_new_glaze, page_of, recipe_of,
  typed_lines,
}
import ./main { play }
import ./pots { PotDetails }
import ./ratings
import ./rows { Ingredient, Name, Parts, Recipe }

const tide = GlazeDetails {
  name: "Tide",
  recipe: [
    Ingredient { id: 1, material: "Gerstley borate", parts: 80 },
    Ingredient { id: 2, material: "Bone ash", parts: 20 },
  ],
}

const offer = "Start a variation from it"

// Ann has added Tide, and has its form open.
data Editing { club: Club, id: Text, tab: BrowserTab }

fn Editing.new(recipe: Recipe = tide.recipe) -> Editing {
  club = Club()
  id = club.ann.send(Server.glazes.add(GlazeDetails { ..tide, recipe }))
  tab = club.ann.open_tab("/glazes/{id}/edit")
  Editing { club, id, tab }
}

fn Editing.add_tin(self) {
  @tab.type("Parts 1", "70")
  @tab.click("Add a material")
  @tab.type("Material 3", "Tin oxide")
  @tab.type("Parts 3", "5")
}

fn Editing.add_pot(self) {
  _ = @club.bo.send(Server.pots.add(entry(PotDetails { ..@club.bowl, glaze_ids: [@id] })))
}

fn Editing.wait_for_lock(self) {
  expect becomes_true(15s, () => @tab.has_text(css("form"), "Pots already wear this recipe."))
  scenarios.wait(1s)
}

fn Editing.saved(self) -> GlazeDetails { @club.bo.send(Server.glazes.one(@id)).details }

fn Editing.leader_saves(self, recipe: Recipe) {
  correct_glaze(@club.kim, @id, it => it.recipe = copy recipe)
}

fn Editing.offered(self) -> List<Text> { @tab.texts(css(".alert li")) }

// ## When a recipe is fixed

test "a recipe that pots wear is only for a leader to correct, unless it's empty" with scenarios {
  play(() => {
    Club { kim, ann, bowl, .. } = Club()
    full = ann.send(Server.glazes.one(bowl.glaze_ids[0])).details
    empty = GlazeDetails { ..full, recipe: [] }
    emptying = Server.glazes.correct(bowl.glaze_ids[0], Edit.of(full, empty))
    expect ann.send(emptying) fails e and e.message.starts_with("Pots already wear this recipe.")
    _ = kim.send(emptying)
    _ = ann.send(Server.glazes.correct(bowl.glaze_ids[0], Edit.of(empty, full)))
  })
}

// Ann could once move her pot off its glaze, rewrite the recipe, and move the pot back.
test "a potter can't get a new recipe under a rated pot by moving it away and back" with scenarios {
  play(() => {
    Club { ann, bo, bowl_id, bowl, .. } = Club()
    bo.send(Server.ratings.rate(bowl_id, 2))
    copper = ann.send(Server.glazes.one(bowl.glaze_ids[0])).details
    rewritten = GlazeDetails {
      ..copper,
      recipe: [Ingredient { id: 1, material: "Frit", parts: 100 }],
    }

    moved = in_new_glaze(ann, bowl)

    expect ann.send(Server.pots.correct(bowl_id, correction(bowl, moved))) fails e
      and e.message == "This pot has been rated, so only a kiln leader can change its glazes."
    expect ann.send(Server.glazes.correct(bowl.glaze_ids[0], Edit.of(copper, rewritten))) fails e
      and e.message.starts_with("Pots already wear this recipe.")
    expect page_of(ann, bowl_id).details == bowl
    expect ann.send(Server.glazes.one(bowl.glaze_ids[0])).details == copper
  })
}

test "a recipe is fixed under an open form, and the rest can still be saved"
    with scenarios, test_tabs {
  play(() => {
    Club { ann, bo, bowl_id, bowl, .. } = Club()
    ann.send(Server.pots.remove(bowl_id, Seen.of(bowl)))
    tab = ann.open_tab("/glazes/{bowl.glaze_ids[0]}/edit")
    tab.type("Parts 1", "70")
    tab.type("Notes", "Brush it on thick.")
    _ = bo.send(Server.pots.add(entry(bowl)))
    if each(false, true) { tab.reload() }
    expect scenarios.becomes_true(
      15s,
      () => tab.has_text(css("form"), "Pots already wear this recipe."),
    )
    tab.click("Save")
    saved = ann.send(Server.glazes.one(bowl.glaze_ids[0])).details
    expect saved.notes == "Brush it on thick." and saved.recipe == copper_recipe
  })
}

// ## Filling in a worn glaze's recipe

const last_chance = "only a kiln leader can change it"

test "an author is warned before filling in a worn recipe, and Enter doesn't save it"
    with scenarios, test_tabs {
  set_time_limit(2m)
  play(() => {
    editing = Editing(recipe: [])
    tab = editing.tab
    expect not tab.has_text(css("form"), last_chance)
    editing.add_pot()
    tab.reload()
    was_warned = tab.has_text(css("form"), last_chance)
    add_line(editing.tab, "Frit", "80")
    tab.press("enter")
    expect editing.saved().recipe.is_empty() and typed_lines(editing.tab) == [("Frit", "80")]
    expect was_warned
      and not editing.club.kim.open_tab(tab.address()).has_text(css("form"), last_chance)

    add_line(editing.tab, "Copper", "20")
    tab.click("Save")
    expect editing.saved().recipe.map(it => "{it.material} {it.parts}")
      == ["Frit 80.00", "Copper 20.00"]
  })
}

test "a form warns just when saving a recipe will fix it for that person"
    with scenarios, test_tabs {
  set_time_limit(2m)
  play(() => {
    (is_worn, is_leader) = (each(false, true), each(false, true))
    var editing = Editing(recipe: each(tide.recipe, recipe_of([])))
    if is_worn { editing.add_pot() }
    person = copy (if is_leader { editing.club.kim } else { editing.club.ann })
    editing.tab = person.open_tab(editing.tab.address())
    was_warned = editing.tab.has_text(css("form"), last_chance)

    could_change = [60, 70].map(parts => {
      was = editing.saved()
      now = GlazeDetails { ..was, recipe: [Ingredient { id: parts, material: "Frit", parts: 1 }] }
      person.post_call(Server.glazes.correct(editing.id, Edit.of(was, now))).status() == 200
    })

    expect was_warned == (could_change == [true, false])
  })
}

// ## A kept recipe

test "a recipe that's fixed as it's edited can be saved as a variation" with scenarios, test_tabs {
  set_time_limit(2m)
  play(() => {
    editing = Editing()
    tab = editing.tab
    editing.add_tin()
    editing.add_pot()
    editing.wait_for_lock()
    expect not tab.has_text(css("body"), "may not have been saved")
    if each(false, true) { tab.reload() }
    tab.click(offer)
    expect typed_lines(editing.tab)
      == [("Gerstley borate", "70"), ("Bone ash", "20.00"), ("Tin oxide", "5")]

    tab.type("Name", "High tide")
    tab.click("Add the glaze")
    expect tab.texts(css("h1")) == ["High tide"]
    expect tab.texts(css(".recipe tbody tr > :nth-child(2)")) == ["70", "20", "5"]
    expect editing.saved() == tide
    tab.visit("/glazes/{editing.id}")
    expect not tab.is_visible(offer)
  })
}

test "a recipe whose save is overtaken by the pot is offered too" with scenarios, test_tabs {
  play(() => {
    editing = Editing()
    editing.add_tin()
    editing.tab.set_network(:late_request(2s))
    editing.tab.click("Save")
    editing.add_pot()
    editing.wait_for_lock()
    scenarios.wait(5s)
    editing.tab.click(offer)
    expect typed_lines(editing.tab).map(line => line.1) == ["70", "20.00", "5"]
      and editing.saved() == tide
  })
}

test "a recipe that's fixed a second time is offered in place of the first"
    with scenarios, test_tabs {
  set_time_limit(2m)
  play(() => {
    recipe = recipe_of([(1, "Frit", 80), (2, "Iron", 20)])
    editing = Editing(recipe: recipe)
    (tab, bo) = (editing.tab, editing.club.bo)
    for iron in ["33", "44"] {
      tab.type("Parts 2", iron)
      editing.add_pot()
      editing.wait_for_lock()
      tab.click("Save")
      expect tab.address() == "/glazes/{editing.id}"
      expect editing.offered() == ["Frit 80.00", "Iron {iron}"]
      expect editing.saved().recipe == recipe

      pot_id = bo.send(Server.glazes.one(editing.id)).pots[0].id
      bo.send(Server.pots.remove(pot_id, Seen.of(page_of(bo, pot_id).details)))
      scenarios.wait(5s)
      tab.click("Edit")
    }
  })
}

test "the offer ends when it's discarded, or either form is canceled" with scenarios, test_tabs {
  set_time_limit(2m)
  play(() => {
    editing = Editing()
    (tab, address) = (editing.tab, editing.tab.address())
    editing.add_tin()
    editing.add_pot()
    editing.wait_for_lock()
    expect tab.texts(css(".alert li")) == ["Gerstley borate 70", "Bone ash 20.00", "Tin oxide 5"]
    for label in each(["Discard this version"][..], ["Cancel"][..], [offer, "Cancel"][..]) {
      tab.click(label)
    }

    tab.visit(address)
    expect tab.is_visible("Edit a glaze") and not tab.is_visible(offer)
  })
}

test "nothing is offered for a recipe that its author hadn't changed" with scenarios, test_tabs {
  play(() => {
    editing = Editing()
    editing.tab.type("Notes", "Sieve it twice.")

    // The form hears of the pot and of any correction together.
    editing.tab.hide()
    editing.add_pot()
    corrected = GlazeDetails { ..tide, recipe: each(tide.recipe, copper_recipe) }
    _ = editing.club.kim.send(Server.glazes.correct(editing.id, Edit.of(tide, corrected)))
    scenarios.wait(5s)
    editing.tab.show()
    editing.wait_for_lock()
    expect not editing.tab.is_visible(offer)
  })
}

test "nor for an empty recipe that's been filled in and saved" with scenarios, test_tabs {
  play(() => {
    editing = Editing()
    _ = editing.club.ann.send(Server.glazes.correct(editing.id, Edit.of(tide, GlazeDetails {
      name: "Tide",
    })))

    editing.add_pot()
    tab = editing.tab
    tab.reload()
    tab.click("Add a material")
    tab.type("Material 1", "Frit")
    tab.type("Parts 1", "100")
    tab.click("Save")
    expect tab.texts(css(".recipe tbody tr > :first-child")) == ["Frit"]
      and not tab.is_visible(offer)
  })
}

test "an amount that was typed with a decimal comma keeps its value" with scenarios, test_tabs {
  play(() => {
    var editing = Editing()
    editing.tab.close()
    editing.tab = test_tabs.open_blank_tab(browser: "Ann")
    tab = editing.tab
    tab.set_language("de")
    tab.visit("/glazes/{editing.id}/edit")
    tab.type("Parts 1", "72,5")
    editing.add_pot()
    editing.wait_for_lock()
    tab.click(offer)
    expect tab.value("Parts 1") == "72,5"
    tab.type("Name", "High tide")
    tab.click("Add the glaze")
    expect tab.texts(css(".recipe tbody tr > :nth-child(2)")) == ["72.5", "20"]
  })
}

// ## A kept recipe, with someone else's change

const pot_came = "A pot came to wear this glaze"

test "if a kiln leader fills in a recipe first, its author is offered only their own lines"
    with scenarios, test_tabs {
  play(() => {
    editing = Editing(recipe: [])
    (tab, leaders) = (editing.tab, recipe_of([(1, "Frit", 70), (2, "Tin", 30)]))
    editing.add_pot()
    tab.reload()
    add_line(editing.tab, "Frit", "80")
    add_line(editing.tab, "Copper", "20")
    editing.leader_saves(leaders)
    editing.wait_for_lock()
    expect editing.offered() == ["Frit 80", "Copper 20"] and not tab.has_text(css("form"), pot_came)

    tab.click(offer)
    tab.type("Name", "High tide")
    tab.click("Add the glaze")
    expect tab.texts(css(".recipe tbody tr > :first-child")) == ["Frit", "Copper"]
    expect tab.texts(css(".recipe tbody tr > :nth-child(3)")) == ["800.0", "200.0"]
    expect editing.saved().recipe == leaders
  })
}

test "a recipe that was left unsaved is offered whole, without a later correction"
    with scenarios, test_tabs {
  play(() => {
    editing = Editing(recipe: recipe_of([(1, "Frit", 80), (2, "Iron", 20), (3, "Tin", 5)]))
    editing.tab.type("Parts 2", "33")
    editing.tab.click("Pots")
    editing.leader_saves(recipe_of([(1, "Frit", 60), (2, "Iron", 25)]))
    editing.add_pot()
    editing.tab.back()
    editing.wait_for_lock()
    expect editing.offered() == ["Frit 80.00", "Iron 33", "Tin 5.00"]
    expect editing.tab.has_text(css("form"), pot_came)
  })
}

test "it's offered whole even if the line that was changed has been removed"
    with scenarios, test_tabs {
  play(() => {
    editing = Editing()
    editing.tab.type("Parts 2", "33")
    editing.tab.click("Pots")
    editing.leader_saves([tide.recipe[0]])
    editing.add_pot()
    editing.tab.back()
    editing.wait_for_lock()
    expect editing.offered() == ["Gerstley borate 80.00", "Bone ash 33"]
  })
}

test "a recipe isn't mixed with one that its author saves in another tab"
    with scenarios, test_tabs {
  set_time_limit(2m)
  play(() => {
    first = Editing(recipe: [])
    first.add_pot()
    second = Editing { ..first, tab: first.club.ann.open_tab(first.tab.address()) }
    add_line(first.tab, "Frit", "80")
    add_line(second.tab, "Tin", "30")
    second.tab.click("Save")
    first.wait_for_lock()
    expect first.offered() == ["Frit 80"]
  })
}

type GivingUp = retypes_it | discards_the_draft | uses_theirs

test "nothing is offered for a change that was given up" with scenarios, test_tabs {
  set_time_limit(2m)
  play(() => {
    editing = Editing()
    tab = editing.tab
    tab.type("Notes", "Sieve it twice.")
    tab.type("Parts 2", "33")
    match each(GivingUp.all) {
      :retypes_it => tab.type("Parts 2", "20")
      :discards_the_draft => {
        tab.reload()
        tab.click("Discard")
        tab.type("Notes", "Sieve it once.")
      }
      :uses_theirs => {
        editing.leader_saves(recipe_of([(1, "Gerstley borate", 80), (2, "Bone ash", 25)]))
        tab.click("Save")
        tab.click("Use theirs")
      }
    }

    editing.leader_saves(copper_recipe)
    editing.add_pot()
    editing.wait_for_lock()
    expect not tab.is_visible(offer)
  })
}

// Adds, removes and retypes lines, and may leave some blank or unfinished.
fn Editing.scribble(self, seed: Int) {
  var dice = random.new(seed)
  (materials, amounts) =
    (["Frit 3110", " Ball clay ", "", "“Tin” & 50%"], ["12.5", "7.", "", "lots", "0"])
  for _ in 0..4 {
    line = dice.below(typed_lines(@tab).size + 1) + 1
    if line > typed_lines(@tab).size { @tab.click("Add a material") }
    match dice.below(4) {
      0 => @tab.click("Remove material {line}")
      1 => @tab.type("Material {line}", materials[dice.below(materials.size)])
      else => @tab.type("Parts {line}", amounts[dice.below(amounts.size)])
    }
  }

  @tab.click("Add a material")
}

// What the author does between the pot's being added and taking the offer.
type Meanwhile = watches | reloads | is_away | closes_the_tab | saves_the_rest

test "however a recipe was edited and then fixed, its variation starts as it was typed"
    with scenarios, test_tabs {
  set_time_limit(3m)
  play(() => {
    var editing = Editing()
    (meanwhile, address) = (each(Meanwhile.all), editing.tab.address())
    editing.scribble(10 * Int(meanwhile) + each(0..2))
    editing.tab.type("Notes", "Sieve it twice.")
    typed = typed_lines(editing.tab)

    if meanwhile is :is_away { editing.tab.click("Pots") }
    if meanwhile is :closes_the_tab { editing.tab.close() }
    editing.add_pot()
    if meanwhile is :is_away { editing.tab.visit(address) }
    if meanwhile is :closes_the_tab { editing.tab = editing.club.ann.open_tab(address) }
    editing.wait_for_lock()
    tab = editing.tab
    if meanwhile is :reloads { tab.reload() }
    if meanwhile is :saves_the_rest { tab.click("Save") }

    tab.click(offer)
    expect typed_lines(editing.tab) == typed
    tab.reload()
    expect typed_lines(editing.tab) == typed

    if meanwhile is not :saves_the_rest {
      tab.visit(address)
      tab.click("Save")
    }

    expect editing.saved() == GlazeDetails { ..tide, notes: "Sieve it twice." }
  })
}

// Drops, changes and adds lines, as someone else might.
fn reworked(recipe: Recipe, edit dice: random.Rng) -> Recipe {
  var lines = List<Ingredient>()
  for line in recipe {
    match dice.below(3) {
      0 => lines.push(line)
      1 => lines.push(Ingredient { ..line, parts: 44 })
      else => {}
    }
  }

  lines + [Ingredient { id: 100 + dice.below(1 << 40), material: "Theirs", parts: 9 }]
}

type Start = written | empty | worn_and_empty

test "whatever others save, what's offered is the recipe as its form was last changed"
    with scenarios, test_tabs {
  set_time_limit(3m)
  play(() => {
    (start, meanwhile) =
      (each(Start.all), each(Meanwhile.watches, Meanwhile.reloads, Meanwhile.closes_the_tab))
    var editing = Editing(recipe: if start is :written { tide.recipe } else { [] })
    var dice = random.new(10 * Int(start) + Int(meanwhile))
    address = editing.tab.address()
    if start is :worn_and_empty { editing.add_pot() }
    scenarios.wait(5s)

    // A correction that they've gone on typing beside is part of what their form showed.
    add_line(editing.tab, "Mine", "1")
    if start is :written {
      editing.leader_saves(reworked(tide.recipe, edit dice))
      scenarios.wait(5s)
    }

    add_line(editing.tab, "Also mine", "2")
    match (Int(start) + Int(meanwhile)) % 3 {
      0 => editing.tab.click("Add a material")
      1 => editing.tab.click("Remove material 1")
      else => editing.tab.type("Parts 1", "7.")
    }

    typed = typed_lines(editing.tab)
    if meanwhile is :closes_the_tab { editing.tab.close() }
    editing.leader_saves(reworked(editing.saved().recipe, edit dice))
    scenarios.wait(5s)
    if meanwhile is :reloads { editing.tab.reload() }
    if start is not :worn_and_empty {
      // None of this changes the recipe.
      if meanwhile is not :closes_the_tab {
        editing.tab.click("Material 1")
        editing.tab.type("Notes", "Sieve it twice.")
      }

      editing.add_pot()
    }

    if meanwhile is :closes_the_tab { editing.tab = editing.club.ann.open_tab(address) }
    editing.wait_for_lock()
    expect editing.tab.has_text(css("form"), pot_came) == (start is not :worn_and_empty)
    editing.tab.click(offer)
    expect typed_lines(editing.tab) == typed
  })
}

// ## What's already on a device

fn key_of_last_changes(tab: BrowserTab) -> Text {
  tab.stored_keys(:unsent).first_where(it => it.contains("recipes as last changed"))
    else panic("not stored")
}

test "what an earlier release kept on the device is still offered, to be checked"
    with scenarios, test_tabs {
  set_time_limit(2m)
  play(() => {
    editing = Editing()
    tab = editing.tab
    tab.type("Parts 2", "33")
    key = key_of_last_changes(tab)
    tab.store(:unsent, key, none)
    if each(false, true) {
      tab.click("Cancel")
      lines = `[{"material":"Gerstley borate","parts":"80.00","amount":80},{"material":"Bone ash","parts":"33","amount":33}]`
      tab.store(:unsent, key.replace("as last changed", "set aside"), "\{\"{editing.id}\":{lines}}")
    }

    tab.visit("/pots")
    editing.add_pot()
    tab.visit("/glazes/{editing.id}/edit")
    editing.wait_for_lock()
    expect editing.offered() == ["Gerstley borate 80.00", "Bone ash 33"]
    expect tab.has_text(css("form"), "some may be someone else's")
  })
}

// Each has the slot, the word that's stored beside the lines, and part of the notice.
const stored: List<(Text, Text, Text)> = [
  ("as last changed", "unworn", pot_came),
  ("as last changed", "worn", "was fixed before your change to it was saved. Your recipe has been"),
  ("set aside", "unworn", pot_came),
  ("set aside", "worn", "was fixed before your change to it was saved. Your recipe has been"),
  ("set aside", "unrecorded", "some may be someone else's"),
]

test "a stored recipe is offered with the notice that it was stored for" with scenarios, test_tabs {
  set_time_limit(2m)
  play(() => {
    editing = Editing()
    (tab, (slot, word, notice)) = (editing.tab, each(stored))
    tab.type("Parts 2", "33")
    key = key_of_last_changes(tab)
    tab.visit("/pots")

    // A null says that the draft's change has been dealt with, so the draft isn't offered.
    tab.store(:unsent, key, "\{\"{editing.id}\":null}")
    lines = `[{"material":"Frit","parts":"7.5","amount":7.5},{"material":"Tin","parts":"lots"}]`
    text = "\{\"{editing.id}\":\{\"lines\":{lines},\"glaze_was\":\"{word}\"}}"
    tab.store(:unsent, key.replace("as last changed", slot), text)
    editing.add_pot()
    tab.visit("/glazes/{editing.id}/edit")
    editing.wait_for_lock()
    expect editing.offered() == ["Frit 7.5", "Tin lots"] and tab.has_text(css("form"), notice)

    tab.click("Discard this version")
    tab.reload()
    editing.wait_for_lock()
    expect not tab.is_visible(offer)
  })
}
