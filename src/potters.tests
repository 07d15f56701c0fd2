// A kiln leader enters a pot for its potter, or corrects one that's in the wrong name.
import calls { Edit, Seen }
import tasks
import test_tabs { BrowserTab, css }
import server/scenarios { becomes_true, kill, start, TestClient, wait }
import ./account
import ./firings
import ./gallery
import ./helpers {
  Club, correct_pot, correction, entry, glazes_field, id_of, in_new_glaze, invited, joined, own_id,
  page_of, png, signed_in, upload,
}
import ./main { play }
import ./people
import ./photos
import ./pots { PotDetails }
import ./ratings
import ./shelf

fn give(who: TestClient, id: Str, potter_id: Text?) {
  correct_pot(who, id, it => it.potter_id = copy potter_id)
}

const not_a_member = "Choose one of the club's members."

// Adds a newcomer, a disabled account and an open invitation, and returns their ids.
fn add_outsiders(leader: TestClient) -> List<Text> {
  _ = joined("Nia")
  leader.send(Server.people.set_disabled(invited("Dee").1, true))
  leader.send(Server.people.invite("Ivy", "ivy@example.com", :member))
  ["Nia", "Dee", "Ivy"].map(name => id_of(leader, name))
}

// ## Straight to the server

test "a kiln leader puts a pot in the name of a member, a leader or an admin" with scenarios {
  play(() => {
    Club { kim, bo, bowl_id, bowl, .. } = Club()
    for potter in [bo, invited("Lee", :leader).0, signed_in("admin"), copy kim] {
      added_id = kim.send(Server.pots.add(entry(bowl, own_id(potter))))
      give(kim, bowl_id, own_id(potter))
      expect page_of(potter, added_id).card.is_mine and page_of(potter, bowl_id).card.is_mine
    }
  })
}

test "a member can't add a pot in another's name, give theirs away or take one" with scenarios {
  play(() => {
    Club { kim, ann, bo, bowl_id, bowl } = Club()
    bos_id = bo.send(Server.pots.add(entry(bowl)))
    before = kim.send(Server.gallery.all_pots())

    // The words don't tell them whether there's such an account.
    refusal = "Only a kiln leader can put a pot in someone else's name."
    for id in [own_id(bo), "nobody"] {
      expect ann.send(Server.pots.add(entry(bowl, id))) fails e and e.message == refusal
      expect give(ann, bowl_id, id) fails e and e.message == refusal
    }

    expect give(ann, bos_id, own_id(ann)) fails e and e.kind is :forbidden
    expect kim.send(Server.gallery.all_pots()) == before
  })
}

test "the server refuses no potter, a newcomer, a disabled account and an invitation"
    with scenarios {
  play(() => {
    Club { kim, bowl_id, bowl, .. } = Club()
    before = kim.send(Server.gallery.all_pots())
    var ids: List<Text?> = [none, some(""), some("nobody")]
    for id in add_outsiders(kim) { ids.push(id) }
    for id in ids {
      expect kim.send(Server.pots.add(entry(bowl, id))) fails e
        and e.message == not_a_member
        and e.field == "potter_id"
      expect give(kim, bowl_id, id) fails e and e.message == not_a_member and e.field == "potter_id"
    }

    expect kim.send(Server.gallery.all_pots()) == before
  })
}

test "a rated pot keeps its potter, and the refusal doesn't tell who rated it" with scenarios {
  play(() => {
    Club { kim, bo, bowl_id, .. } = Club()
    others = [copy kim, bo, invited("Lee", :leader).0]
    rater = others[each(0..3)]
    rater.send(Server.ratings.rate(bowl_id, 2))
    before = page_of(kim, bowl_id)
    for other in others {
      expect give(kim, bowl_id, own_id(other)) fails e
        and e.message == "This pot has been rated, so its potter is fixed."
    }

    expect page_of(kim, bowl_id) == before
    rater.send(Server.ratings.take_back(bowl_id))
    give(kim, bowl_id, own_id(rater))
    expect page_of(rater, bowl_id).card.is_mine
  })
}

test "if a pot is given to a member just as they rate it, only one of those succeeds"
    with scenarios {
  play(() => {
    Club { kim, ann, bo, bowl_id, bowl } = Club()
    giving = Edit.of(entry(bowl, own_id(ann)), entry(bowl, own_id(bo)))
    simulate(only: [], () => {
      worked = tasks.map_index(2, i => if i == 0 {
        kim.post_call(Server.pots.correct(bowl_id, giving)).status() == 200
      } else {
        bo.post_call(Server.ratings.rate(bowl_id, 5)).status() == 200
      })

      card = page_of(bo, bowl_id).card
      expect worked[0] != worked[1]
      expect card.is_mine == worked[0] and (card.score is not none) == worked[1]
    })
  })
}

// ## Through the page

fn shown_potter(tab: BrowserTab) -> Text {
  tab.texts(css(".potter-picker option:checked")).join(", ")
}

// The first option is the empty one.
fn offered(tab: BrowserTab) -> List<Text> { tab.texts(css(".potter-picker option:enabled"))[1..] }

fn begin_pot(who: TestClient, name: Str) -> BrowserTab {
  tab = who.open_tab("/pots/new")
  tab.type("Name", name)
  tab.type(glazes_field, "Copper")
  tab.type("Clay", "Porcelain")
  tab
}

fn pots_filtered_by(who: TestClient, potter: Str) -> List<Text> {
  tab = who.open_tab("/pots")
  tab.click(css("button:not(th button)", text: "Potter"))
  tab.click(css("label span", text: potter))
  tab.texts(css("tbody .row-link"))
}

test "a pot that a kiln leader adds for a member is that member's" with scenarios, test_tabs {
  set_time_limit(2m)
  play(() => {
    Club { kim, bo, .. } = Club()
    tab = begin_pot(kim, "Tea bowl")
    expect shown_potter(tab) == "Kim"
    tab.type("Potter", "Bo")
    tab.click("Add the pot")
    expect tab.is_visible("Made by Bo")
    address = tab.address()

    tab.visit("/pots/new")
    tab.type("Name", "Jar")
    tab.type(glazes_field, "Copper")
    tab.click("Add the pot")
    expect tab.is_visible("Made by Kim")
    expect pots_filtered_by(kim, "Bo") == ["Tea bowl"] and pots_filtered_by(kim, "Kim") == ["Jar"]

    own = bo.open_tab(address)
    own.click("Edit")
    own.type("Notes", "Pinched.")
    own.click("Save")
    expect own.is_visible("Pinched.") and own.is_visible("Made by Bo")
    own.add_file("bowl.png", "image/png", png())
    own.type(css("input[type=file]"), "bowl.png")
    expect becomes_true(10s, () => own.is_visible("Remove photo"))
    own.click("Remove")
    own.click("Remove it")
    expect own.texts(css("tbody .row-link")) == ["Jar", "Bowl"]
  })
}

test "a pot changes hands and nothing else, and its earlier potter has no more say"
    with scenarios, test_tabs {
  play(() => {
    Club { kim, ann, bo, bowl, .. } = Club()
    glaze_ids = bowl.glaze_ids + in_new_glaze(ann, bowl).glaze_ids
    vase = PotDetails { ..bowl, name: "Vase", glaze_ids, notes: "Dipped twice." }
    id = ann.send(Server.pots.add(entry(vase)))
    ann.send(Server.photos.attach(id, upload()))
    (card, log) = (page_of(kim, id).card, kim.send(Server.firings.list()))
    stale = ann.open_tab("/pots/{id}/edit")
    stale.type("Notes", "Still mine.")

    tab = kim.open_tab("/pots/{id}/edit")
    expect shown_potter(tab) == "Ann"
    tab.type("Potter", "Bo")
    tab.click("Save")
    expect tab.is_visible("Made by Bo")
    if each(false, true) {
      kill()
      start([])
    }

    wait(5s)
    refusal = "Only this pot's potter, or a kiln leader, can change it."
    stale.click("Save")
    expect stale.has_text(css("form"), refusal)
    expect ann.send(Server.pots.remove(id, Seen.of(vase))) fails e and e.message == refusal
    expect ann.send(Server.photos.attach(id, upload())) fails e and e.message == refusal
    expect page_of(kim, id).card == shelf.PotCard { ..card, potter: "Bo" }
    expect page_of(kim, id).details == vase and kim.send(Server.firings.list()) == log

    _ = bo.send(Server.pots.correct(id, correction(vase, PotDetails { ..vase, clay: "Raku" })))
    expect bo.send(Server.ratings.rate(id, 5)) fails e and e.kind is :forbidden
    ann.send(Server.ratings.rate(id, 3))
  })
}

test "a member's forms have no Potter field" with scenarios, test_tabs {
  play(() => {
    Club { ann, bowl_id, .. } = Club()
    tab = ann.open_tab(each("/pots/new", "/pots/{bowl_id}/edit"))
    expect tab.is_visible("Name") and not tab.has_text(css("form"), "Potter")
  })
}

test "the field offers just the members, and can't be left empty" with scenarios, test_tabs {
  play(() => {
    Club { kim, bowl_id, .. } = Club()
    _ = (invited("Lee", :leader), add_outsiders(kim))
    before = kim.send(Server.gallery.all_pots())
    tab = if each(true, false) {
      begin_pot(kim, "Jar")
    } else {
      kim.open_tab("/pots/{bowl_id}/edit")
    }

    expect offered(tab) == ["Admin", "Ann", "Bo", "Kim", "Lee"]
    tab.type("Potter", "Choose a member")
    tab.click(css("form .primary"))
    expect tab.count(css(".potter-picker .field-error")) == 1
    expect kim.send(Server.gallery.all_pots()) == before
  })
}

test "a potter who's disabled under an open form is refused at the field, and what was typed stays"
    with scenarios, test_tabs {
  play(() => {
    Club { kim, bo, .. } = Club()
    tab = begin_pot(kim, "Jar")
    tab.type("Potter", "Bo")
    kim.send(Server.people.set_disabled(own_id(bo), true))
    wait(each(0s, 15s))
    tab.click("Add the pot")
    expect tab.texts(css(".potter-picker .field-error")) == [not_a_member]
    expect shown_potter(tab) == "Bo" and becomes_true(15s, () => not offered(tab).has("Bo"))
    expect tab.value("Name") == "Jar" and tab.value("Clay") == "Porcelain"
    expect tab.is_visible("Remove: Copper") and kim.send(Server.gallery.all_pots()).size == 1

    tab.type("Potter", "Ann")
    tab.click("Add the pot")
    expect tab.is_visible("Made by Ann")
  })
}

test "a pot keeps a potter who has been disabled, until it's given to a member"
    with scenarios, test_tabs {
  play(() => {
    Club { kim, ann, bowl_id, .. } = Club()
    ann_id = own_id(ann)
    kim.send(Server.people.set_disabled(ann_id, true))
    tab = kim.open_tab("/pots/{bowl_id}/edit")
    expect shown_potter(tab) == "Ann"
    tab.type("Notes", "Left on the shelf.")
    tab.click("Save")
    expect tab.is_visible("Made by Ann") and tab.is_visible("Left on the shelf.")

    tab.click("Edit")
    tab.type("Potter", "Bo")
    tab.click("Save")
    expect tab.is_visible("Made by Bo")
    expect give(kim, bowl_id, ann_id) fails e and e.message == not_a_member
  })
}

fn rename_account(who: TestClient, name: account.UserName) {
  _ = who.send(Server.account.rename(Edit.of(who.send(Server.account.me()).name, name)))
}

test "two members of one name are told apart by their addresses, for kiln leaders alone"
    with scenarios, test_tabs {
  play(() => {
    Club { kim, ann, bo, .. } = Club()
    rename_account(bo, "Ann")
    tab = begin_pot(kim, "Jar")
    expect offered(tab) == ["Admin", "Ann (ann@example.com)", "Ann (bo@example.com)", "Kim"]

    (potter, label) = each((copy ann, "Ann (ann@example.com)"), (copy bo, "Ann (bo@example.com)"))
    tab.type("Potter", label)
    tab.click("Add the pot")
    expect potter.send(Server.gallery.all_pots())[0].is_mine
    theirs = ann.open_tab(tab.address())
    expect theirs.is_visible("Made by Ann") and not theirs.has_text(css("body"), "@")
    tab.click("Edit")
    expect shown_potter(tab) == label
  })
}

test "the longest names fit the field on a phone" with scenarios, test_tabs {
  play(() => {
    Club { kim, ann, bo, bowl_id, .. } = Club()
    for member in [ann, bo] { rename_account(member, "W".repeat(100)) }
    tab = kim.open_tab("/pots/{bowl_id}/edit")
    tab.resize(375, 800)
    expect shown_potter(tab).ends_with("W (ann@example.com)")
    expect not tab.overflows_horizontally(css("html, form"))
  })
}

test "a rating fixes the potter under an open form, and the rest can still be saved"
    with scenarios, test_tabs {
  play(() => {
    Club { kim, bo, bowl_id, .. } = Club()
    tab = kim.open_tab("/pots/{bowl_id}/edit")
    tab.type("Potter", "Bo")
    tab.type("Notes", "Pulled late.")
    bo.send(Server.ratings.rate(bowl_id, 2))
    if each(false, true) { tab.reload() }
    expect becomes_true(15s, () => tab.has_text(css("form"), "so its potter is fixed."))
    expect tab.value("Potter") == "Ann" and tab.is_disabled("Potter")
    tab.click("Save")
    expect tab.is_visible("Made by Ann") and tab.is_visible("Pulled late.")
  })
}

test "a kiln leader who's demoted under an open form can still save the pot as their own"
    with scenarios, test_tabs {
  play(() => {
    Club { kim, bowl, .. } = Club()
    id = kim.send(Server.pots.add(entry(bowl, own_id(kim))))
    is_new = each(true, false)
    tab = if is_new { begin_pot(kim, "Jar") } else { kim.open_tab("/pots/{id}/edit") }
    tab.type("Potter", "Bo")
    signed_in("admin").send(Server.people.set_role(own_id(kim), :member))
    expect becomes_true(1m, () => not tab.is_visible("Potter"))
    tab.click(css("form .primary"))

    // The saved pot has lost a field under them, which stops the form once.
    if not is_new { tab.click("Save") }
    expect tab.is_visible("Made by Kim")
  })
}
