// A pot wears the glazes that were picked or named in its form, and no others.
import test_tabs { BrowserTab, css }
import server/scenarios
import ./glazes { GlazeDetails }
import ./helpers { Club }
import ./main { play }
import ./pots { glazes_field }
import ./rows { Name }

// The book has Copper, which Ann's bowl wears, and these.
fn club_with(names: [Name]) -> Club {
  club = Club()
  for name in names { _ = club.ann.send(Server.glazes.add(GlazeDetails { name })) }
  club
}

fn chosen(tab: BrowserTab) -> List<Text> { tab.texts(css(".chip")).map(it => it.replace(" ×", "")) }

fn highlighted(tab: BrowserTab) -> List<Text> { tab.texts(css("[aria-selected=true]")) }

fn move_to(tab: BrowserTab, name: Text) {
  for _ in 0..10 {
    tab.press("down")
    if highlighted(tab) == [name] { return }
  }

  panic("the arrows never reached {name}")
}

test "Enter picks the glaze that was named, unless another row is clicked or moved to"
    with scenarios, test_tabs {
  play(() => {
    tab = club_with(["Bright Copper", "Copper Penny"]).bo.open_tab("/pots/new")
    wanted = each("Copper", "Bright Copper", "Copper Penny")
    tab.type("Name", "Jar")
    tab.type(glazes_field, if wanted == "Copper" { " copper" } else { "Copper" })
    if wanted == "Copper Penny" { move_to(tab, wanted) }
    if wanted == "Bright Copper" { tab.click(wanted) } else { tab.press("enter") }
    tab.click("Add the pot")
    expect tab.texts(css(".facts dd"))[0] == wanted
  })
}

test "Enter adds no other glaze if the one that's named is already chosen"
    with scenarios, test_tabs {
  play(() => {
    club = club_with(["Bright Copper", "Copper Penny"])
    tab = club.ann.open_tab("/pots/{club.bowl_id}/edit")
    tab.type(glazes_field, "Copper")
    tab.press("enter")
    expect chosen(tab) == ["Copper"]
  })
}
