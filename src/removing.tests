// The Remove button, which a pot, a glaze and a firing share.
import calls { Edit }
import test_tabs { css }
import server/scenarios
import ./firings { FiringDetails }
import ./helpers { Club, correct_glaze, correct_pot, firing_on, in_new_glaze, signed_in }
import ./main { play }

type Removable = pot | glaze | firing

test "each Remove asks first, is stopped once by someone else's change, and leads to the list"
    with scenarios, test_tabs {
  set_time_limit(2m)
  play(() => {
    Club { kim, bowl_id, bowl, .. } = Club()
    (what, admin, frost) =
      (each(Removable.all), signed_in("admin"), firing_on("2027-01-09", "Frost"))
    (list, name, id) = match what {
      :pot => ("/pots", "Bowl", bowl_id)
      :glaze => ("/glazes", "White", in_new_glaze(kim, bowl).glaze_ids[0])
      :firing => ("/firings", "Frost", kim.send(Server.firings.record(frost)))
    }

    tab = kim.open_tab("{list}/{id}")
    tab.click("Remove")
    warning = if what is :pot { "Any ratings go with it. " } else { "" }
    expect tab.is_visible("Remove “{name}”?") and tab.is_visible("{warning}This can't be undone.")
    tab.click("Cancel")
    tab.click("Remove")
    match what {
      :pot => correct_pot(admin, id, it => it.details.notes = "Keep it.")
      :glaze => correct_glaze(admin, id, it => it.notes = "Keep it.")
      :firing => {
        noted = FiringDetails { ..frost, notes: "Keep it." }
        _ = admin.send(Server.firings.correct(id, Edit.of(frost, noted)))
      }
    }

    scenarios.wait(each(0s, 5s))
    tab.click("Remove it")
    scenarios.wait(5s)
    expect tab.texts(css("h1")) == [name] and tab.is_visible("Keep it.")

    tab.click("Remove")
    tab.click("Remove it")
    expect tab.address() == list and not tab.has_text(css("main"), name)
  })
}
