import calls { Seen }
import server/access_test { Customer }
import server/scenarios { TestClient, anonymous }
import server/two_worlds
import ./account { joined, signed_in }
import ./main { play }
import ./people { invited }
import ./consortium { draft, line_of }
import ./lists { renamed }
import ./labs

// This fails if a user can see or change what's another's, or use what's only for curators. It
// finds each export by itself. What the app is meant to share is listed here.
test "each route keeps users apart" with scenarios {
  set_time_limit(5m)
  access_test.run(play, set_up_users, [
    :shared("/_calls/account/join"),
    :shared("/_calls/reset/*"),
    :shared("/_calls/history/list"),
    :shared("/_calls/register/*"),
    :shared("/_calls/tree/*"),
    :shared("/_calls/bare/*"),
    :shared("/_calls/coverage/*"),
    :shared("/_calls/credit/*"),
  ])
}

// The test above lets a `:shared` route send anything. This one plays a scene twice, changing only
// a secret, and fails if any route then sends an outsider something different.
test "only curators can tell what a member's email address is" with scenarios {
  set_time_limit(5m)
  two_worlds.run(play, worlds => {
    (curator, (bo, _)) = (signed_in("curator"), invited("bo"))
    _ = worlds.secretly_either(
      owner: curator,
      outsiders: [bo, anonymous()],
      () => curator.post_call(Server.people.invite("Ann", "ann@example.com", :outside)),
      () => curator.post_call(Server.people.invite("Ann", "amy@example.com", :outside)),
    )
  })
}

// This is called for each of two users, on one server. If the test can't make an export work, it
// prints a line to add here, and a release waits for that.
fn set_up_users(name: Str) -> Customer {
  (signed_out, curator) = (joined("old-{name}"), signed_in("curator"))
  expect signed_out.post("/_calls/sign_out", "").status() == 204
  lab_id = curator.send(Server.labs.add("Lab of {name}"))
  ((user, _), (leaver, leaver_id)) =
    (invited(name, :lab(lab_id)), invited("left-{name}", :lab(lab_id)))
  keep_a_list(user, name)
  Customer {
    people: [user],
    staff: [copy curator],
    staff_only: [
      "/_calls/people/*", "/_calls/history/preview_move", "/_calls/labs/*", "/_calls/queue/*",
      "/_calls/review/*", "/_calls/tree_edits/*",
    ],
    refused: [(signed_out, "/_calls/account/my_name")],
    leavers: [(leaver, curator.new_call(Server.people.set_disabled(leaver_id, true)))],
  }
}

// The test can't make up a Latin name, so this sends each call once for it to copy.
fn keep_a_list(member: TestClient, name: Str) {
  draft(member, "Felis {name}, GCA_{name}\nMus {name}\nLynx {name}")
  cat = line_of(member, "Felis {name}")
  _ = member.send(Server.lists.edit_draft(cat.id, renamed(cat, "Canis {name}")))
  member.send(Server.lists.remove(Seen.of([line_of(member, "Mus {name}")])))
  member.send(Server.lists.hand_in(Seen.of([line_of(member, "Lynx {name}")])))
  lynx = line_of(member, "Lynx {name}")
  _ = member.send(Server.lists.resubmit(lynx.id, renamed(lynx, "Ursus {name}")))
}
