import tasks
import test_tabs { css }
import server/scenarios { TestClient, anonymous, becomes_true, checkpoint, stored_rows }
import ./access { Seat }
import ./account { joined, mailed_code, signed_in }
import ./labs
import ./main { play }
import ./people
import ./reset

// Returns someone whom the curator has invited, and their account's id.
pub fn invited(name: Str, seat: Seat = :outside) -> (TestClient, Text) {
  (curator, since) = (signed_in("curator"), checkpoint())
  curator.send(Server.people.invite(name, "{name}@example.com", seat))
  anonymous().send(Server.reset.set_password(mailed_code(name, since), "a-password"))
  (signed_in(name), id_of(curator, name))
}

pub fn id_of(staff: TestClient, name: Str) -> Text {
  everyone = staff.send(Server.people.list())
  copy (everyone.first_where(it => it.email == "{name}@example.com") else panic("not listed")).id
}

test "a curator invites another, demotes them, and disables them" with scenarios, test_tabs {
  play(() => {
    (office, since) = (signed_in("curator").open_tab("/people"), checkpoint())
    office.click("Invite someone")
    office.type("Their name", "ann")
    office.type("Their email", "ann@example.com")
    office.type("Their place", "Curator")
    office.click("Send invitation")
    anonymous().send(Server.reset.set_password(mailed_code("ann", since), "a-password"))

    ann = signed_in("ann")
    expect ann.send(Server.people.list()).size == 2
    office.click("Change ann@example.com")
    office.click("No lab")
    expect ann.send(Server.people.list()) fails e and e.kind is :forbidden
    office.click("Change ann@example.com")
    office.click("Disable")
    expect ann.send(Server.people.list()) fails e and e.kind is :signed_out
  })
}

test "a curator can disable another, even the first, but not themselves" with scenarios {
  play(() => {
    ((ann, ann_id), first) = (invited("ann", :curator), signed_in("curator"))
    ann.send(Server.people.set_disabled(id_of(ann, "curator"), true))
    expect first.send(Server.people.list()) fails e and e.kind is :signed_out
    expect ann.send(Server.people.set_disabled(ann_id, true)) fails e and e.kind is :forbidden
  })
}

test "two curators remove each other at the same moment, and one is left" with scenarios {
  play(() => {
    (ann, ann_id) = invited("ann", :curator)
    pairs = [(copy ann, id_of(ann, "curator")), (signed_in("curator"), ann_id)]
    is_disabling = each(true, false)
    simulate(only: [], () => {
      replies = tasks.map_index(2, i => {
        (curator, other_id) = pairs[i]
        if is_disabling {
          curator.post_call(Server.people.set_disabled(other_id, true))
        } else {
          curator.post_call(Server.people.set_seat(other_id, :outside))
        }
      })

      expect replies.count(it => it.status() == 200) == 1
      expect pairs.count(it => it.0.post_call(Server.people.list()).status() == 200) == 1
    })
  })
}

test "someone who joins sees nothing until a curator puts them in a lab" with scenarios, test_tabs {
  play(() => {
    (curator, ann) = (signed_in("curator"), joined("ann"))
    kew = curator.send(Server.labs.add("Kew"))
    expect ann.send(Server.people.set_seat(id_of(curator, "ann"), :lab(kew))) fails e
      and e.kind is :forbidden
    tab = ann.open_tab("/")
    expect tab.is_visible("You've joined. Now ask the curator to add you to your lab.")

    office = curator.open_tab("/people")
    expect office.texts(css("tbody .seat")) == ["Waiting for a lab", "Curator"]
    office.click("Change ann@example.com")
    office.click("Kew")
    expect office.texts(css("tbody .seat")) == ["Kew", "Curator"]
    expect becomes_true(15s, () => tab.texts(css(".me small")) == ["Kew"])
  })
}

test "a curator can't join a lab, or put anyone in one that doesn't exist" with scenarios {
  play(() => {
    (curator, (_, ann_id)) = (signed_in("curator"), invited("ann"))
    kew = curator.send(Server.labs.add("Kew"))
    expect curator.send(Server.people.set_seat(id_of(curator, "curator"), :lab(kew))) fails e
      and e.kind is :forbidden
    expect curator.send(Server.people.set_seat(ann_id, :lab("nowhere"))) fails e
      and e.message == "There's no such lab."
  })
}

test "someone who is made a curator gives up their seat" with scenarios {
  play(() => {
    curator = signed_in("curator")
    (_, ann_id) = invited("ann", :lab(curator.send(Server.labs.add("Kew"))))
    curator.send(Server.people.set_seat(ann_id, :curator))
    expect stored_rows("seats").is_empty()
  })
}

test "people change their own name" with scenarios, test_tabs {
  play(() => {
    tab = signed_in("curator").open_tab("/account")
    tab.type("Your name", "Ines Okafor")
    tab.click("Save name")
    expect tab.texts(css(".me b")) == ["Ines Okafor"]
  })
}
