import test_tabs { BrowserTab, css }
import server/scenarios { anonymous }
import ./helpers { Club, blue_square, joined, page_of, png, upload }
import ./main { play }

test "a photo is for its potter to change, and for members to see" with scenarios {
  play(() => {
    Club { ann, bo, bowl_id, .. } = Club()
    expect bo.send(Server.photos.attach(bowl_id, upload())) fails e and e.kind is :forbidden
    expect ann.send(Server.photos.attach(bowl_id, upload(concat(["<script>"])))) fails e
      and e.message == "That file isn't a picture."
    ann.send(Server.photos.attach(bowl_id, upload()))

    callers = [copy bo, joined("Nia"), anonymous()]
    expect callers.map(it => it.get("/photos/{bowl_id}").status()) == [200, 403, 401]

    version = page_of(bo, bowl_id).card.photo_version else panic("it has one")
    expect bo.send(Server.photos.remove(bowl_id, calls.Seen.of(version))) fails e
      and e.kind is :forbidden
    expect ann.send(Server.photos.remove(bowl_id, calls.Seen.of("an older one"))) fails e
      and e.code == "changed_elsewhere"
  })
}

test "a potter adds a photo, which is redrawn, and then removes it" with scenarios, test_tabs {
  play(() => {
    Club { ann, bowl_id, .. } = Club()
    tab = ann.open_tab("/pots/{bowl_id}")
    tab.add_file("notes.png", "image/png", "not a picture")
    tab.add_file("bowl.png", "image/png", png())
    tab.type(css("input[type=file]"), "notes.png")
    expect scenarios.becomes_true(
      10s,
      () => tab.has_text(css("main"), "can't be read as a picture"),
    )

    tab.type(css("input[type=file]"), "bowl.png")
    expect scenarios.becomes_true(10s, () => tab.is_visible("Look closely at Bowl"))
    address = tab.attribute(css(".picture img"), "src") else panic("an image has a source")
    expect ann.get(address).header("content-type") == "image/jpeg"
    tab.click("Look closely at Bowl")
    expect tab.count(css("dialog img")) == 1
    tab.click("Close")

    tab.click("Remove photo")
    tab.click("Remove it")
    expect tab.is_visible("No photo yet") and ann.get("/photos/{bowl_id}").status() == 404
  })
}

// Chooses a file as soon as the page lets them.
fn choose(tab: BrowserTab, name: Str) {
  expect scenarios.becomes_true(1m, () => tab.is_enabled(css("button", text: "New photo")))
  tab.type(css("input[type=file]"), name)
}

// Ann gives her bowl the right photo, slips, and at once chooses the right one again.
fn keeps_the_last_choice(slip: fn(BrowserTab)) -> Bool {
  Club { ann, bowl_id, .. } = Club()
  tab = ann.open_tab("/pots/{bowl_id}")
  tab.add_file("wrong.png", "image/png", png())
  tab.add_file("right.png", "image/png", png(blue_square))
  tab.type(css("input[type=file]"), "right.png")
  expect scenarios.becomes_true(10s, () => tab.is_visible("Look closely at Bowl"))
  right = page_of(ann, bowl_id).card.photo_version

  slip(tab)
  choose(tab, "right.png")
  scenarios.wait(1m)
  page_of(ann, bowl_id).card.photo_version == right
}

test "a slow upload doesn't replace the photo that was chosen after it" with scenarios, test_tabs {
  play(() => {
    expect keeps_the_last_choice(tab => {
      tab.set_network(:late_request(5s))
      choose(tab, "wrong.png")
      scenarios.wait(200ms)
      tab.set_network(:ok)
    })
  })
}

test "a pot keeps the last photo that was chosen, whatever the network does"
    with scenarios, test_tabs {
  set_time_limit(2m)
  play(() => {
    expect keeps_the_last_choice(tab => {
      tab.set_network(
        each(:lost_request(1), :lost_reply(1), :repeat(5s), :late_request(45s), :offline)
      )
      choose(tab, "wrong.png")
      scenarios.wait(200ms)
      tab.set_network(:ok)
      if each(false, true) {
        tab.click("Pots")
        tab.click("Bowl")
      }
    })
  })
}

test "a photo that's canceled too late doesn't replace the next one" with scenarios, test_tabs {
  play(() => {
    expect keeps_the_last_choice(tab => {
      tab.set_network(:late_request(5s))
      choose(tab, "wrong.png")
      scenarios.wait(200ms)
      tab.set_network(:ok)
      tab.click(css(".uploads button"))
    })
  })
}
