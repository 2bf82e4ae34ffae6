import server/access_test { Customer }
import server/scenarios { anonymous }
import server/two_worlds
import ./account { joined, signed_in }
import ./main { play }
import ./people { invited }
import ./labs

// This fails if a user can see or change what's another's, or use what's only for curators. It
// finds each export by itself. What the app is meant to share is listed here.
test "each route keeps users apart" with scenarios {
  set_time_limit(5m)
  access_test.run(play, set_up_users, [
    :shared("/_calls/account/join"),
    :shared("/_calls/reset/*"),
    :shared("/_calls/tree/*"),
  ])
}

// The test above lets a `:shared` route send anything. This one plays a scene twice, changing only
// a secret, and fails if any route then sends an outsider something different.
test "only curators can tell what a member's email address is" with scenarios {
  set_time_limit(5m)
  two_worlds.run(play, worlds => {
    (curator, (bo, _)) = (signed_in("curator"), invited("bo"))
    _ = worlds.secretly_either(
      owner: curator,
      outsiders: [bo, anonymous()],
      () => curator.post_call(Server.people.invite("Ann", "ann@example.com", :outside)),
      () => curator.post_call(Server.people.invite("Ann", "amy@example.com", :outside)),
    )
  })
}

// This is called for each of two users, on one server. If the test can't make an export work, it
// prints a line to add here, and a release waits for that.
fn set_up_users(name: Str) -> Customer {
  (signed_out, curator) = (joined("old-{name}"), signed_in("curator"))
  expect signed_out.post("/_calls/sign_out", "").status() == 204
  lab_id = curator.send(Server.labs.add("Lab of {name}"))
  ((user, _), (leaver, leaver_id)) =
    (invited(name, :lab(lab_id)), invited("left-{name}", :lab(lab_id)))
  Customer {
    people: [user],
    staff: [copy curator],
    staff_only: ["/_calls/people/*", "/_calls/labs/*", "/_calls/tree_edits/*"],
    refused: [(signed_out, "/_calls/account/my_name")],
    leavers: [(leaver, curator.new_call(Server.people.set_disabled(leaver_id, true)))],
  }
}
