import test_tabs { css }
import server/scenarios
import ./firings
import ./gallery
import ./glazes
import ./helpers { Club, correction, entry, glazes_field, own_id }
import ./main { play }
import ./season { Season }

test "a pot can be changed by its potter or a kiln leader, and nobody else" with scenarios {
  play(() => {
    Club { kim, ann, bo, bowl_id, bowl } = Club()
    renamed = PotDetails { ..bowl, name: "Chawan" }
    renaming = Server.pots.correct(bowl_id, correction(bowl, renamed))
    expect bo.send(renaming) fails e and e.kind is :forbidden
    expect bo.send(Server.pots.remove(bowl_id, Seen.of(bowl))) fails e and e.kind is :forbidden
    expect kim.send(Server.pots.correct(bowl_id, correction(bowl, renamed, own_id(ann)))).details
      == renamed
    expect ann.send(Server.pots.remove(bowl_id, Seen.of(bowl))) fails e
      and e.code == "changed_elsewhere"
    ann.send(Server.pots.remove(bowl_id, Seen.of(renamed)))
  })
}

test "a firing and a glaze stay while they have pots, and take none once they're gone"
    with scenarios {
  play(() => {
    Club { kim, ann, bowl_id, bowl, .. } = Club()
    firing = Seen.of(kim.send(Server.firings.one(bowl.firing_id)).details)
    glaze = Seen.of(kim.send(Server.glazes.one(bowl.glaze_ids[0])).details)
    expect kim.send(Server.firings.remove(bowl.firing_id, firing)) fails e
      and e.message == "This firing has pots, so it stays in the log."
    expect kim.send(Server.glazes.remove(bowl.glaze_ids[0], glaze)) fails e
      and e.message == "Pots wear this glaze, so it stays in the book."

    ann.send(Server.pots.remove(bowl_id, Seen.of(bowl)))
    kim.send(Server.glazes.remove(bowl.glaze_ids[0], glaze))
    expect ann.send(Server.pots.add(entry(bowl))) fails e
      and e.message == "Choose each glaze from the book."
    kim.send(Server.firings.remove(bowl.firing_id, firing))
    expect ann.send(Server.pots.add(entry(bowl))) fails e
      and e.message == "Choose a firing from the log."
  })
}

// These don't fit the type, so they have to be sent as text.
test "the server refuses a pot with no glaze, a fourth or a repeat" with scenarios {
  play(() => {
    (club, names) = (Season(), each("", "Copper Sea White Rust", "White White"))
    ids = names.words().list().map(name => "\"{club.id(name)}\"").join(",")
    details = "\{\"name\":\"Jar\",\"firing_id\":\"{club.id("Frost")}\",\"glaze_ids\":[{ids}]}"
    reply = club.ann.post("/_calls/pots/add", "\{\"entry\":\{\"details\":{details}}}")
    expect reply.status() == 400
      and reply.body.contains(
        `"Choose one to three different glazes.","field":"entry.details.glaze_ids"`
      )
    expect club.ann.send(Server.gallery.all_pots()).size == 15
  })
}

// ## Through the page

test "a potter adds a pot, corrects it and removes it" with scenarios, test_tabs {
  play(() => {
    tab = Club().bo.open_tab("/pots")
    tab.click("Add a pot")
    expect tab.value("Firing") == "First load (Feb 20, 2027)"
    tab.type("Name", "Moon jar")
    tab.type(glazes_field, "cop")
    tab.click("Copper")
    tab.click("jar")
    tab.click("Add the pot")
    expect tab.is_visible("Made by Bo")

    tab.click("Edit")
    expect tab.is_visible("Remove: Copper") and tab.is_checked("jar")
    tab.type("Clay", "Porcelain")
    tab.click("Save")
    expect tab.texts(css(".facts dd")) == ["Copper", "First load", "Feb 20, 2027", "Porcelain"]

    tab.click("Remove")
    tab.click("Remove it")
    expect tab.texts(css("tbody .row-link")) == ["Bowl"]
    tab.click("Bowl")
    expect not tab.is_visible("Edit") and not tab.is_visible("Remove")
  })
}

test "a potter adds the glaze first, and comes back to the pot as they left it"
    with scenarios, test_tabs {
  play(() => {
    tab = Season().bo.open_tab("/pots/new")
    tab.type("Name", "Moon jar")
    tab.click("Firing")
    tab.click("Frost (Jan 9, 2027)")
    tab.click("Add the glaze first")
    tab.type("Name", "Tenmoku")
    tab.click("Add the glaze")
    tab.back()
    expect tab.value("Name") == "Moon jar" and tab.value("Firing") == "Frost (Jan 9, 2027)"
    tab.type(glazes_field, "Tenmoku")
    tab.click("Add the pot")
    expect tab.texts(css(".facts dd")) == ["Tenmoku", "Frost", "Jan 9, 2027"]
  })
}
