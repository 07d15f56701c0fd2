// Scenes run the real main on a simulated network, disk and clock. These ones are about what
// happens between people, and when things go wrong.
import calls { Seen }
import tasks
import test_tabs { css, open_tab }
import server/scenarios { anonymous, becomes_true, kill, start, wait }
import ./gallery
import ./helpers { Club, correction, glazes_field, in_new_glaze, invited, page_of, signed_in }
import ./pots
import ./ratings
import ./season { Season }

// Starts the server with an admin and a mail relay, and runs a scene.
pub fn play(scene: fn()) {
  settings: [Str] = [
    "ADMIN_EMAIL=admin@example.com",
    "ADMIN_PASSWORD=a-password",
    "SMTP={scenarios.mail_relay_address("smtp")}",
    "MAIL_FROM=app@example.com",
    "SITE_URL=https://raku.example.com",
  ]

  scenarios.run(main, settings: settings, scene)
}

test "the server starts with no settings, and shows a visitor nothing" with scenarios, test_tabs {
  scenarios.run(main, () => {
    expect open_tab("/pots").is_visible("Sign in")
    expect scenarios.server_log().any(line => line.contains("Set ADMIN_EMAIL and ADMIN_PASSWORD"))
    expect anonymous().send(Server.gallery.all_pots()) fails e and e.kind is :signed_out
  })
}

test "members who rate at the same moment are each counted once" with scenarios {
  play(() => {
    Club { kim, ann, bo, bowl_id, .. } = Club()
    presses = [(copy kim, 5), (copy bo, 2), (copy bo, 2), (copy ann, 5)]
    simulate(only: [], () => {
      replies = tasks.map_index(
        presses.size,
        i => presses[i].0.post_call(Server.ratings.rate(bowl_id, presses[i].1)),
      )
      expect replies.map(reply => reply.status()) == [200, 200, 200, 403]
      expect ann.send(Server.ratings.of_pot(bowl_id)).stars == [2, 5]
    })
  })
}

test "if a potter removes a pot just as it's rated, only one of them succeeds" with scenarios {
  play(() => {
    Club { ann, bo, bowl_id, bowl, .. } = Club()
    racers = [
      (copy ann, Server.pots.remove(bowl_id, Seen.of(bowl))),
      (copy bo, Server.ratings.rate(bowl_id, 1)),
    ]
    simulate(only: [], () => {
      worked = tasks.map_index(2, i => racers[i].0.post_call(racers[i].1).status() == 200)
      left = if worked[0] { 0 } else { 1 }
      expect worked[0] != worked[1]
      expect bo.send(Server.gallery.all_pots()).size == left
      expect bo.send(Server.ratings.of_pot(bowl_id)).stars.size == left
    })
  })
}

test "if a potter changes a pot's glaze just as it's rated, it keeps the one that was rated"
    with scenarios {
  play(() => {
    Club { ann, bo, bowl_id, bowl, .. } = Club()
    moved = in_new_glaze(ann, bowl)
    (away, back) = (correction(bowl, moved), correction(moved, bowl))
    simulate(only: [], () => {
      statuses = tasks.map_index(2, i => if i == 0 {
        ann.post_call(Server.pots.correct(bowl_id, away)).status()
      } else {
        bo.post_call(Server.ratings.rate(bowl_id, 1)).status()
      })

      was_moved = page_of(ann, bowl_id).details == moved
      expect statuses == [if was_moved { 200 } else { 403 }, 200]
      expect ann.post_call(Server.pots.correct(bowl_id, if was_moved { back } else { away }))
          .status()
        == 403
    })
  })
}

test "a rating that arrives after its pot has gone is explained" with scenarios, test_tabs {
  play(() => {
    Club { ann, bo, bowl_id, bowl, .. } = Club()
    tab = bo.open_tab("/rate/{bowl.firing_id}")
    tab.set_network(:late_request(2s))
    tab.click("Give Bowl 4 stars")
    ann.send(Server.pots.remove(bowl_id, Seen.of(bowl)))
    expect becomes_true(
      10s,
      () => tab.has_text(css("body"), "That pot isn't on the shelf any more."),
    )
  })
}

test "stars show at once, and go back if they can't be saved" with scenarios, test_tabs {
  play(() => {
    Club { bo, bowl_id, .. } = Club()
    tab = bo.open_tab("/pots/{bowl_id}")
    tab.set_network(:offline)
    tab.click("Give Bowl 4 stars")
    expect tab.count(css(".lit")) == 4
    wait(1m)
    expect tab.count(css(".lit")) == 0 and tab.has_text(css("body"), "The server can't be reached")
  })
}

test "a pot is added once, whatever the network does" with scenarios, test_tabs {
  play(() => {
    bo = Club().bo
    tab = bo.open_tab("/pots/new")
    tab.type("Name", "Jar")
    tab.type(glazes_field, "Copper")
    tab.set_network(each(:lost_request(1), :lost_reply(1), :repeat(5s)))
    tab.click("Add the pot")
    wait(45s)
    expect bo.send(Server.gallery.all_pots()).map(pot => pot.name) == ["Jar", "Bowl"]
    expect tab.is_visible("Made by Bo")
  })
}

test "a kiln leader who is demoted can't save the form that they had open"
    with scenarios, test_tabs {
  play(() => {
    (kim, kim_id) = invited("Kim", :leader)
    tab = kim.open_tab("/firings/new")
    tab.type("Name", "Late load")
    signed_in("admin").send(Server.people.set_role(kim_id, :member))
    tab.click("Record the firing")
    expect tab.has_text(css("body"), "Only a kiln leader can change the log of firings.")
  })
}

test "every score and verdict is the same after the server is killed" with scenarios {
  play(() => {
    bo = Season().bo
    shown = bo.send(Server.gallery.all_pots())
    kill()
    start([])
    expect shown.size == 15 and bo.send(Server.gallery.all_pots()) == shown
  })
}

test "a pot and its ratings go together, even if the server crashes or its disk fails"
    with scenarios {
  play(() => {
    Club { kim, bo, bowl_id, bowl, .. } = Club()
    bo.send(Server.ratings.rate(bowl_id, 2))
    _ = simulate(() => kim.post_call(Server.pots.remove(bowl_id, Seen.of(bowl))))
    expect bo.send(Server.gallery.all_pots()).size
      == bo.send(Server.ratings.of_pot(bowl_id)).stars.size
  })
}
