import calls { Edit, Seen }
import test_tabs
import extra/data_table { Query }
import server/access_test { Customer }
import server/scenarios { Reply, TestClient, anonymous, becomes_true, wait }
import server/two_worlds
import ./account { joined, signed_in }
import ./main { play }
import ./people { invited }
import ./consortium {
  Consortium, draft, draft_edit, drafts_of, founded, hand_in, line_of, lines_of, resubmission,
  this_quarter,
}
import ./lists
import ./labs
import ./lines
import ./review
import ./synonym_edits { Typed }
import ./synonyms { Synonym }
import ./tree_edits
import ./synonym_uses

// This fails if a user can see or change what's another's, or use what's only for curators. It
// finds each export by itself. What the app is meant to share is listed here.
test "each route keeps users apart" with scenarios {
  set_time_limit(5m)
  access_test.run(play, set_up_users, [
    :shared("/_calls/account/join"),
    :shared("/_calls/reset/*"),
    :shared("/_calls/history/list"),
    :shared("/_calls/register/*"),
    :shared("/_calls/synonyms/*"),
    :shared("/_calls/tree/*"),
    :shared("/_calls/bare/*"),
    :shared("/_calls/coverage/*"),
    :shared("/_calls/credit/*"),
  ])
}

// The test above lets a `:shared` route send anything. These play a scene twice, changing only a
// secret, and fail if any route then sends an outsider something different. Unlike the proofs in
// secrecy.stet, they cover mutations too, and find each new export by themselves.
test "only curators can tell what a member's email address is" with scenarios {
  set_time_limit(5m)
  two_worlds.run(play, worlds => {
    all = founded()
    _ = worlds.secretly_either(
      owner: all.curator,
      outsiders: [copy all.bo, anonymous()],
      () => all.curator.post_call(Server.people.invite("Cy", "cy@example.com", :lab(all.sanger))),
      () => all.curator.post_call(Server.people.invite("Cy", "si@example.com", :lab(all.sanger))),
    )
    try_list_calls(all.bo)
    try_curators_calls(all, [copy all.bo, anonymous()], line_of(all.bo, "Felis catus"))
  })
}

test "a rival can't tell which species a lab has drafted, has waiting, or had returned"
    with scenarios {
  set_time_limit(5m)
  two_worlds.run(play, worlds => {
    all = founded()
    _ = worlds.secretly_either(
      owner: all.ann,
      outsiders: [copy all.bo, anonymous()],
      () => work_on(all, "Felis catus", "Mus musculus", "Canis lupus"),
      () => work_on(all, "Lynx lynx", "Dugong dugon", "Ursus arctos"),
    )
    try_list_calls(all.bo)
    try_curators_calls(all, [copy all.bo, anonymous()], line_of(all.bo, "Felis catus"))
  })
}

test "neither a rival nor a newcomer can tell whether a lab has any such lines" with scenarios {
  set_time_limit(5m)
  two_worlds.run(play, worlds => {
    all = founded()
    outsiders = [copy all.bo, joined("mal")]
    _ = worlds.secretly(
      owner: all.ann,
      outsiders: outsiders,
      () => work_on(all, "Felis catus", "Mus musculus", "Canis lupus"),
    )
    try_list_calls(all.bo)
    try_curators_calls(all, outsiders, line_of(all.bo, "Felis catus"))

    // A later decision mustn't carry the secret into the history or the standings.
    all.accept(all.bo, "Felis catus")
    all.move_branch("Felis", "Muridae")
    all.record_synonym("Canis lupus", "Manis lupus")
    all.record_synonym("Mus musculus", "Felis catus")
  })
}

test "a rival can't tell whether accepted species came with others that are still hidden"
    with scenarios {
  set_time_limit(5m)
  two_worlds.run(play, worlds => {
    all = founded()
    _ = worlds.secretly_either(
      owner: all.ann,
      outsiders: [copy all.bo],
      () => all.ann.post_call(
        Server.lists.add_drafts(all.kew, this_quarter, "Felis catus\nMus musculus")
      ),
      () => all.ann.post_call(
        Server.lists.add_drafts(
          all.kew,
          this_quarter,
          "Canis lupus\nFelis catus\nLynx lynx\nMus musculus",
        )
      ),
    )
    all.ann.send(Server.lists.hand_in(drafts_of(all.ann)))
    for species in ["Felis catus", "Mus musculus"] { all.accept(all.ann, species) }
    try_list_calls(all.bo)
    try_curators_calls(all, [copy all.bo], line_of(all.bo, "Felis catus"))
  })
}

test "a curator can't tell which species a lab has drafted" with scenarios {
  set_time_limit(5m)
  two_worlds.run(play, worlds => {
    all = founded()
    _ = worlds.secretly_either(
      owner: all.ann,
      outsiders: [copy all.curator],
      () => all.ann.post_call(Server.lists.add_drafts(all.kew, this_quarter, "Felis catus")),
      () => all.ann.post_call(Server.lists.add_drafts(all.kew, this_quarter, "Dugong dugon")),
    )
    hand_in(all.bo, "Felis catus\nMus musculus")
    all.accept(all.bo, "Felis catus")
    all.send_back(all.bo, "Mus musculus")
    try_previews(all, all.curator)
    try_synonyms(all.curator)
    all.reopen(all.bo, "Felis catus")
    try_tree_edits(all)
  })
}

test "a rival can't tell from the synonyms' numbers what a lab is working on" with scenarios {
  set_time_limit(5m)
  two_worlds.run(play, worlds => {
    all = founded()
    for name in ["Felis catus", "Mus musculus", "Canis lupus"] {
      all.record_synonym(name, "{name}a")
    }

    _ = worlds.secretly(
      owner: all.ann,
      outsiders: [copy all.bo],
      () => work_on(all, "Felis catus", "Mus musculus", "Canis lupus"),
    )
    try_counts(all.bo)
    try_previews(all, all.bo)
    try_synonyms(all.bo)
  })
}

test "a curator can't tell whether a draft uses a synonym" with scenarios {
  set_time_limit(5m)
  two_worlds.run(play, worlds => {
    all = founded()
    _ = all.paste_synonyms("Felis catus, Felis silvestris\nMus musculus, Mus domesticus")
    _ = worlds.secretly_either(
      owner: all.ann,
      outsiders: [copy all.curator],
      () => all.ann.post_call(Server.lists.add_drafts(all.kew, this_quarter, "Felis catus")),
      () => all.ann.post_call(Server.lists.add_drafts(all.kew, this_quarter, "Dugong dugon")),
    )
    try_counts(all.curator)
    try_previews(all, all.curator)
    try_synonyms(all.curator)
    try_tree_edits(all)
  })
}

fn try_tree_edits(all: Consortium) {
  all.move_branch("Dugong", "Felidae")
  renaming = Server.tree_edits.rename(all.branch("Felidae").id, Edit.of("Felidae", "Felinae"))
  _ = all.curator.post_call(renaming)
  _ = all.curator.post_call(
    Server.tree_edits.remove(all.branch("Dugong").id, all.subtree("Dugong"))
  )
}

fn try_counts(reader: TestClient) {
  for sort in ["", "lines", "-lines"] { _ = reader.post_call(Server.synonyms.list(Query { sort })) }
  _ = reader.post_call(Server.synonym_uses.lines("Felis catus"))
}

fn work_on(all: Consortium, returned: Str, waiting: Str, drafted: Str) -> Reply {
  hand_in(all.ann, "{returned}\n{waiting}")
  all.send_back(all.ann, returned)
  all.ann.post_call(Server.lists.add_drafts(all.kew, this_quarter, drafted))
}

// Each of these moves would shift the credit for a secret species, if that were counted.
fn try_previews(all: Consortium, reader: TestClient) {
  for (genus, family) in [("Felis", "Muridae"), ("Mus", "Felidae"), ("Dugong", "Felidae")] {
    _ = reader.post_call(
      Server.tree_edits.preview_move(all.branch(genus).id, all.branch(family).id)
    )
  }
}

// Each of these would move a secret species, or take it out of the tree, if that were counted.
fn try_synonyms(caller: TestClient) {
  for (old_name, new_name) in [("Felis catus", "Rattus catus"), ("Dugong dugon", "Manis dugon")] {
    typed = Typed.single(old_name, new_name)
    seen = Seen.of(Synonym { id: old_name, old_name, new_name })
    _ = caller.post_call(Server.synonym_edits.preview_record(typed))
    _ = caller.post_call(Server.synonym_edits.record(typed))
    _ = caller.post_call(Server.synonym_edits.preview_remove(old_name))
    _ = caller.post_call(Server.synonym_uses.lines(old_name))
    _ = caller.post_call(Server.synonym_edits.remove(seen))
  }
}

fn try_curators_calls(all: Consortium, outsiders: [TestClient], line: lines.Line) {
  for outsider in outsiders {
    try_previews(all, outsider)
    try_synonyms(outsider)
    _ = outsider.post_call(Server.review.accept(Seen.of([copy line])))
    _ = outsider.post_call(Server.review.send_back(Seen.of([copy line]), "No."))
    _ = outsider.post_call(Server.review.reopen(Seen.of(line)))
  }
}

// These tests can't make up a quarter, so this sends the calls that need one. A forecast for these
// species would give the secret away, if anything did.
fn try_list_calls(rival: TestClient) {
  draft(rival, "Felis chaus\nMus musculus\nCanis lupus\nRattus rattus")
  cat = line_of(rival, "Felis chaus")
  _ = rival.send(draft_edit(cat, species: "Felis catus"))
  rival.send(Server.lists.remove(Seen.of([line_of(rival, "Rattus rattus")])))
  rival.send(Server.lists.hand_in(drafts_of(rival)))
  _ = lines_of(rival)
}

// The first test can't try this, since each call that takes a line's id only works once.
test "someone who has left a lab can't use its lines' ids, and their open page is sent no more"
    with scenarios, test_tabs {
  play(() => {
    all = founded()
    (leaver, id) = invited("cy", :lab(all.kew))
    hand_in(leaver, "Felis catus")
    draft(leaver, "Mus musculus")
    (cat, mouse) = (line_of(leaver, "Felis catus"), line_of(leaver, "Mus musculus"))
    tab = leaver.open_tab("/lists")
    draft(all.ann, "Lynx lynx")
    expect becomes_true(15s, () => tab.received_text().contains("Lynx lynx"))

    all.curator.send(
      each(
        Server.people.set_disabled(id, true),
        Server.people.set_seat(id, :outside),
        Server.people.set_seat(id, :lab(all.sanger)),
        Server.people.set_seat(id, :curator),
      )
    )
    draft(all.ann, "Dugong dugon")
    listed = lines_of(all.ann)
    for reply in [
      leaver.post_call(draft_edit(mouse, species: "Mus spretus")),
      leaver.post_call(resubmission(cat, species: "Felis chaus")),
      leaver.post_call(Server.lists.hand_in(Seen.of([copy mouse]))),
      leaver.post_call(Server.lists.remove(Seen.of([cat]))),
    ] {
      expect reply.status() is 401 | 403 | 404
    }

    wait(90s)
    expect lines_of(all.ann) == listed and not tab.received_text().contains("Dugong dugon")
  })
}

test "only its own lab and the curators can tell why a line was returned" with scenarios {
  set_time_limit(5m)
  two_worlds.run(play, worlds => {
    all = founded()
    hand_in(all.ann, "Felis catus")
    seen = Seen.of(lines_of(all.ann))
    _ = worlds.secretly_either(
      owner: all.ann,
      outsiders: [copy all.bo],
      () => all.curator.post_call(Server.review.send_back(seen, "It's contaminated.")),
      () => all.curator.post_call(Server.review.send_back(seen, "It isn't public.")),
    )

    // Accepting a line shows it to everyone.
    cat = line_of(all.ann, "Felis catus")
    _ = all.ann.send(resubmission(cat))
    all.accept(all.ann, "Felis catus")
    try_list_calls(all.bo)
    try_curators_calls(all, [copy all.bo], line_of(all.bo, "Felis catus"))
  })
}

// What someone may use while they wait for a lab.
const only_for_insiders = """
  /_calls/* except /_calls/account/my_name /_calls/account/set_name /_calls/account/join
  /_calls/account/sign_in /_calls/account/change_password /_calls/reset/* /_calls/session
  /_calls/sign_out /_calls/live
  """

// This is called for each of two users, on one server. If the test can't make an export work, it
// prints a line to add here, and a release waits for that.
fn set_up_users(name: Str) -> Customer {
  (signed_out, curator) = (joined("old-{name}"), signed_in("curator"))
  expect signed_out.post("/_calls/sign_out", "").status() == 204
  lab_id = curator.send(Server.labs.add("Lab of {name}"))
  ((user, _), (leaver, leaver_id)) = (invited(name, :lab(lab_id)), invited("left-{name}", :curator))
  newcomer = joined("new-{name}")

  // `leavers` may go on using what's shared, so those who have left a lab are listed as `refused`.
  (unseated, unseated_id) = invited("out-{name}", :lab(lab_id))
  (disabled, disabled_id) = invited("gone-{name}", :lab(lab_id))
  curator.send(Server.people.set_seat(unseated_id, :outside))
  curator.send(Server.people.set_disabled(disabled_id, true))
  keep_a_list(user, name)
  Customer {
    people: [user],
    staff: [copy curator],
    staff_only: [
      "/_calls/people/*", "/_calls/labs/*", "/_calls/queue/*",
      "/_calls/review/*", "/_calls/synonym_edits/*", "/_calls/synonym_uses/*",
      "/_calls/tree_edits/*",
    ],
    refused: [
      (signed_out, "/_calls/account/my_name"),
      (newcomer, only_for_insiders),
      (unseated, only_for_insiders),
      (disabled, only_for_insiders),
    ],
    leavers: [(leaver, curator.new_call(Server.people.set_disabled(leaver_id, true)))],
  }
}

// The test can't make up a Latin name, so this sends each call once for it to copy.
fn keep_a_list(member: TestClient, name: Str) {
  draft(member, "Felis {name}, GCA_{name}\nMus {name}\nLynx {name}")
  cat = line_of(member, "Felis {name}")
  _ = member.send(draft_edit(cat, species: "Canis {name}"))
  member.send(Server.lists.remove(Seen.of([line_of(member, "Mus {name}")])))
  member.send(Server.lists.hand_in(Seen.of([line_of(member, "Lynx {name}")])))
  lynx = line_of(member, "Lynx {name}")
  _ = member.send(resubmission(lynx, species: "Ursus {name}"))
}
