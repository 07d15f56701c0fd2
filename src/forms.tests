// What someone has put in a form is theirs until they save it or cancel.
import calls { Seen }
import test_tabs { BrowserTab, css }
import server/scenarios
import ./firings
import ./helpers { Club, firing_on, glazes_field, in_new_glaze }
import ./main { play }
import ./pots

// Every form for the club's records. Add a case for each new one.
type Form = new_pot | edit_pot | new_glaze | vary_glaze | edit_glaze | new_firing | edit_firing

// Opens a form as the kiln leader, in a club that has a second firing and a second glaze to pick.
fn open(form: Form) -> BrowserTab {
  Club { kim, bowl_id, bowl, .. } = Club()
  _ = kim.send(Server.firings.record(firing_on("2027-01-09", "Frost")))
  _ = in_new_glaze(kim, bowl)
  kim.open_tab(match form {
    :new_pot => "/pots/new"
    :edit_pot => "/pots/{bowl_id}/edit"
    :new_glaze => "/glazes/new"
    :vary_glaze => "/glazes/{bowl.glaze_ids[0]}/vary"
    :edit_glaze => "/glazes/{bowl.glaze_ids[0]}/edit"
    :new_firing => "/firings/new"
    :edit_firing => "/firings/{bowl.firing_id}/edit"
  })
}

// Uses each kind of control that the form has.
fn fill_in(tab: BrowserTab, form: Form) {
  tab.type("Name", "Second try")
  tab.type("Notes", "Thicker this time.")
  match form {
    :new_pot | :edit_pot => {
      tab.type("Potter", "Bo")
      tab.type("Firing", "Frost")
      tab.click("Frost (Jan 9, 2027)")
      tab.type(glazes_field, "Whi")
      tab.click("White")
      tab.click("jar")
    }
    :new_glaze | :vary_glaze | :edit_glaze => {
      tab.click("cobalt")
      tab.click("Add a material")
      tab.click("Remove material 1")
      tab.click("Add a material")
      for line in 1..=tab.count(css(".ingredient")) {
        tab.type("Material {line}", "Frit {line}")
        tab.type("Parts {line}", "{line}.25")
      }
    }
    :new_firing | :edit_firing => {
      tab.type("Date", "2027-02-27")
      tab.type("Peak temperature (°C)", "980")
    }
  }
}

// Each field with its value, and each picture that's chosen. A screen reader is told of a pick as
// it's made, which is no part of the form.
fn entries(tab: BrowserTab) -> List<Text> {
  tab.screen()
    .lines()
    .filter(line => line.contains("<") or line.contains(", on]"))
    .map(it => it.replace(" Added: White", ""))
}

test "each form is as it was left, however it was interrupted" with scenarios, test_tabs {
  set_time_limit(2m)
  play(() => {
    form = each(Form.all)
    tab = open(form)
    fill_in(tab, form)
    (address, left) = (tab.address(), entries(tab))

    tab.click("Pots")
    tab.back()
    expect entries(tab) == left

    tab.reload()
    expect entries(tab) == left

    tab.click("Pots")
    tab.visit(address)
    expect entries(tab) == left
  })
}

test "each form starts afresh once it's been canceled" with scenarios, test_tabs {
  set_time_limit(2m)
  play(() => {
    form = each(Form.all)
    tab = open(form)
    (address, fresh) = (tab.address(), entries(tab))
    fill_in(tab, form)
    expect entries(tab) != fresh
    tab.click("Cancel")
    tab.visit(address)
    expect entries(tab) == fresh
  })
}

test "a form for adding starts afresh once it's been saved" with scenarios, test_tabs {
  set_time_limit(2m)
  play(() => {
    form = each(Form.new_pot, Form.new_glaze, Form.vary_glaze, Form.new_firing)
    tab = open(form)
    (address, fresh) = (tab.address(), entries(tab))
    fill_in(tab, form)
    tab.click(css("form .primary"))
    expect tab.texts(css("h1")) == ["Second try"]
    tab.visit(address)
    expect entries(tab) == fresh
  })
}

test "Enter in any line of any recipe saves nothing, and loses nothing" with scenarios, test_tabs {
  set_time_limit(2m)
  play(() => {
    form = each(Form.new_glaze, Form.vary_glaze, Form.edit_glaze)
    tab = open(form)
    fill_in(tab, form)
    (address, filled) = (tab.address(), entries(tab))
    for line in 1..=tab.count(css(".ingredient")) {
      for field in ["Material", "Parts"] {
        for key in ["enter", "shift+enter"] {
          tab.press_in("{field} {line}", key)
          expect tab.address() == address and entries(tab) == filled
        }
      }
    }
  })
}

test "what was typed about a pot can still be read once the pot has gone"
    with scenarios, test_tabs {
  play(() => {
    Club { kim, ann, bowl_id, bowl, .. } = Club()
    tab = ann.open_tab("/pots/{bowl_id}/edit")
    tab.type("Notes", "Pulled too late.")
    kim.send(Server.pots.remove(bowl_id, Seen.of(bowl)))
    expect scenarios.becomes_true(
      15s,
      () => tab.is_visible("That pot isn't on the shelf any more."),
    )
    expect tab.has_text(css("body"), "Pulled too late.")
  })
}
