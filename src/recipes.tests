// Someone's new pot can fix a recipe while its author is editing it. What they typed is still
// theirs.
import test_tabs { BrowserTab, css }
import server/scenarios
import server/scenarios { becomes_true }
import ./glazes { GlazeDetails }
import ./helpers { Club }
import ./main { play }
import ./pots { PotDetails }
import ./rows { Ingredient }

const tide = GlazeDetails {
  name: "Tide",
  recipe: [
    Ingredient { id: 1, material: "Gerstley borate", parts: 80 },
    Ingredient { id: 2, material: "Bone ash", parts: 20 },
  ],
}

const offer = "Start a variation from it"

// Ann has added Tide, and has its form open.
data Editing { club: Club, id: Text, tab: BrowserTab }

fn Editing.new() -> Editing {
  club = Club()
  id = club.ann.send(Server.glazes.add(tide))
  tab = club.ann.open_tab("/glazes/{id}/edit")
  Editing { club, id, tab }
}

fn Editing.add_tin(self) {
  @tab.type("Parts 1", "70")
  @tab.click("Add a material")
  @tab.type("Material 3", "Tin oxide")
  @tab.type("Parts 3", "5")
}

fn Editing.add_pot(self) {
  _ = @club.bo.send(Server.pots.add(PotDetails { ..@club.bowl, glaze_id: @id }))
}

fn Editing.wait_for_lock(self) {
  expect becomes_true(15s, () => @tab.has_text(css("form"), "Pots already wear this recipe."))
  scenarios.wait(1s)
}

fn Editing.saved(self) -> GlazeDetails { @club.bo.send(Server.glazes.one(@id)).details }

// What's in the recipe's fields.
fn Editing.lines(self) -> List<(Text, Text)> {
  List.filled_by(
    @tab.count(css(".ingredient")),
    i => (@tab.value("Material {i + 1}"), @tab.value("Parts {i + 1}")),
  )
}

test "a recipe that's fixed as it's edited can be saved as a variation" with scenarios, test_tabs {
  set_time_limit(2m)
  play(() => {
    editing = Editing()
    tab = editing.tab
    editing.add_tin()
    editing.add_pot()
    editing.wait_for_lock()
    if each(false, true) { tab.reload() }
    tab.click(offer)
    expect editing.lines() == [("Gerstley borate", "70"), ("Bone ash", "20"), ("Tin oxide", "5")]

    tab.type("Name", "High tide")
    tab.click("Add the glaze")
    expect tab.texts(css("h1")) == ["High tide"]
    expect tab.texts(css(".recipe tbody tr > :nth-child(2)")) == ["70", "20", "5"]
    expect editing.saved() == tide
  })
}
