import server/access_test { Customer }
import server/scenarios { anonymous }
import server/two_worlds
import ./account { joined, signed_in }
import ./main { play }
import ./people { invited, new_member }

// Members share the club's records, so this is about roles. It finds each export by itself, and
// fails if a newcomer, a member or a kiln leader can use one that's above them.
test "each route refuses the roles that it isn't for" with scenarios {
  set_time_limit(5m)
  access_test.run(play, set_up_users, [:shared("/*")])
}

// The test above lets a `:shared` route send anything. This one plays a scene twice, changing only
// a secret, and fails if any route then sends an outsider something different.
test "only kiln leaders can tell what a member's email address is" with scenarios {
  set_time_limit(5m)
  two_worlds.run(play, worlds => {
    (admin, (bo, _)) = (signed_in("admin"), invited("bo"))
    _ = worlds.secretly_either(
      owner: admin,
      outsiders: [bo, anonymous()],
      () => admin.post_call(Server.people.invite("Ann", "ann@example.com", :member)),
      () => admin.post_call(Server.people.invite("Ann", "amy@example.com", :member)),
    )
  })
}

// What a lower role may use follows `except`, so that a route that's added later is refused too.
const only_for_admins = """
  /_calls/people/* except /_calls/people/list /_calls/people/invite /_calls/people/withdraw
  /_calls/people/set_disabled /_calls/people/let_in
  """

const only_for_leaders =
  "/_calls/people/* /_calls/firings/* except /_calls/firings/list /_calls/firings/one"

const only_for_members =
  "/_calls/* except /_calls/account/* /_calls/reset/* /_calls/session /_calls/sign_out"

// This is called for each of two users, on one server. If the test can't make an export work, it
// prints a line to add here, and a release waits for that.
fn set_up_users(name: Str) -> Customer {
  (potter, newcomer, admin) = (new_member(name), joined("new-{name}"), signed_in("admin"))
  ((leader, _), (leaver, leaver_id)) =
    (invited("leader-{name}", :leader), invited("left-{name}", :leader))
  admin.send(Server.people.set_disabled(leaver_id, true))
  signed_out = new_member("old-{name}")
  expect signed_out.post("/_calls/sign_out", "").status() == 204
  Customer {
    people: [potter],
    staff: [admin, copy leader],
    staff_only: [only_for_leaders],
    refused: [
      (signed_out, "/_calls/account/me"),
      (leaver, only_for_members),
      (newcomer, only_for_members),
      (leader, only_for_admins),
    ],
  }
}
