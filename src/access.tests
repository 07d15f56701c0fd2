import calls { Edit, Seen }
import server/access_test { Customer }
import server/scenarios { TestClient, anonymous }
import server/two_worlds
import ./helpers {
  Club, copper_recipe, correction, entry, firing_on, invited, joined, new_member, own_id, signed_in,
  upload,
}
import ./main { play }
import ./people
import ./firings
import ./glazes { GlazeDetails }
import ./photos
import ./pots { PotDetails }
import ./ratings
import ./rows

// Members share the club's records, so this is about roles. It finds each export by itself, and
// fails if a newcomer, a member or a kiln leader can use one that's above them.
test "each route refuses the roles that it isn't for" with scenarios {
  set_time_limit(5m)
  access_test.run(play, set_up_users, [:shared("/*")])
}

// The test above lets a `:shared` route send anything. This one plays a scene twice, changing only
// a secret, and fails if any route then sends an outsider something different.
test "only kiln leaders can tell what a member's email address is" with scenarios {
  set_time_limit(5m)
  two_worlds.run(play, worlds => {
    (admin, (bo, _)) = (signed_in("admin"), invited("bo"))
    _ = worlds.secretly_either(
      owner: admin,
      outsiders: [bo, anonymous()],
      () => admin.post_call(Server.people.invite("Ann", "ann@example.com", :member)),
      () => admin.post_call(Server.people.invite("Ann", "amy@example.com", :member)),
    )

    expect bo.send(Server.photos.attach("no-pot", upload())) fails e and e.kind is :not_found
  })
}

test "no reply tells the potter or the admin which rater gave which stars" with scenarios {
  set_time_limit(5m)
  two_worlds.run(play, worlds => {
    Club { kim, ann, bo, bowl_id, .. } = Club()
    _ = worlds.secretly_either(
      owner: bo,
      outsiders: [copy ann, signed_in("admin")],
      () => {
        kim.send(Server.ratings.rate(bowl_id, 4))
        bo.post_call(Server.ratings.rate(bowl_id, 1))
      },
      () => {
        kim.send(Server.ratings.rate(bowl_id, 1))
        bo.post_call(Server.ratings.rate(bowl_id, 4))
      },
    )

    ann.send(Server.photos.attach(bowl_id, upload()))
  })
}

test "nor does any reply tell them which member has rated a pot at all" with scenarios {
  set_time_limit(5m)
  two_worlds.run(play, worlds => {
    Club { kim, ann, bo, bowl_id, .. } = Club()
    _ = worlds.secretly_either(
      owner: bo,
      outsiders: [copy ann, signed_in("admin")],
      () => bo.post_call(Server.ratings.rate(bowl_id, 1)),
      () => kim.post_call(Server.ratings.rate(bowl_id, 1)),
    )

    ann.send(Server.photos.attach(bowl_id, upload()))
  })
}

// What a lower role may use follows `except`, so that a route that's added later is refused too.
const only_for_admins = """
  /_calls/people/* except /_calls/people/list /_calls/people/invite /_calls/people/withdraw
  /_calls/people/set_disabled /_calls/people/let_in
  """

const only_for_leaders =
  "/_calls/people/* /_calls/firings/* except /_calls/firings/list /_calls/firings/one"

const only_for_members =
  "/photos/* /_calls/* except /_calls/account/* /_calls/reset/* /_calls/session /_calls/sign_out"

// This is called for each of two users, on one server. If the test can't make an export work, it
// prints a line to add here.
fn set_up_users(name: Str) -> Customer {
  (potter, newcomer, admin) = (new_member(name), joined("new-{name}"), signed_in("admin"))
  ((leader, _), (leaver, leaver_id)) =
    (invited("leader-{name}", :leader), invited("left-{name}", :leader))
  admin.send(Server.people.set_disabled(leaver_id, true))
  signed_out = new_member("old-{name}")
  expect signed_out.post("/_calls/sign_out", "").status() == 204
  use_the_club(leader, potter, name)
  Customer {
    people: [potter],
    staff: [admin, copy leader],
    staff_only: [only_for_leaders],
    refused: [
      (signed_out, "/_calls/account/me"),
      (leaver, only_for_members),
      (newcomer, only_for_members),
      (leader, only_for_admins),
    ],
  }
}

// Sends the requests that the test can't make up by itself.
fn use_the_club(leader: TestClient, potter: TestClient, name: Str) {
  firing_id = leader.send(Server.firings.record(firing_on("2027-02-20", "{name}'s load")))
  first = GlazeDetails { name: "{name}'s glaze", recipe: copper_recipe }
  glaze_id = potter.send(Server.glazes.add(first))
  _ = potter.send(Server.glazes.correct(glaze_id, Edit.of(first, GlazeDetails {
    ..first,
    notes: name,
  })))

  second_id = potter.send(Server.glazes.add(GlazeDetails { name: "{name}'s second" }))
  var pot = PotDetails { name: "{name}'s pot", firing_id, glaze_ids: [glaze_id, second_id] }
  potter_id = own_id(potter)
  pot_id = leader.send(Server.pots.add(entry(pot, potter_id)))
  for shape in rows.Shape.all {
    change = correction(pot, PotDetails { ..pot, shape }, potter_id)
    pot = leader.send(Server.pots.correct(pot_id, change)).details
  }

  _ = potter.send(Server.pots.add(entry(pot)))
  _ = potter.send(Server.pots.correct(pot_id, correction(pot, PotDetails { ..pot, notes: name })))
  potter.send(Server.photos.attach(pot_id, upload()))
  leader.send(Server.ratings.rate(pot_id, 2))
  _ = potter.send(Server.ratings.sheet(firing_id))

  // These have no pots, so they can be removed.
  (firing, glaze) =
    (firing_on("2027-02-21", "{name}'s spare"), GlazeDetails { name: "{name}'s spare" })
  leader.send(Server.firings.remove(leader.send(Server.firings.record(firing)), Seen.of(firing)))
  potter.send(Server.glazes.remove(potter.send(Server.glazes.add(glaze)), Seen.of(glaze)))
}
