import calls { Seen }
import tasks
import server/scenarios { anonymous, kill, move_clock, start }
import ./account { joined }
import ./consortium {
  draft, drafts_of, founded, hand_in, line_of, lines_of, points, resubmission, this_quarter,
}
import ./history
import ./lists
import ./main { play }
import ./review
import ./sheets
import ./tree_edits

with scenarios

test "priority goes to the earliest submission, whatever order the curator checks them in" {
  play(() => {
    all = founded()
    hand_in(all.ann, "Felis catus")
    hand_in(all.bo, "Canis lupus\nFelis catus")
    queue = lines_of(all.ann) + lines_of(all.bo)
    order = each([0, 1, 2], [0, 2, 1], [1, 0, 2], [1, 2, 0], [2, 0, 1], [2, 1, 0])
    for i in order {
      all.curator.send(Server.review.accept(Seen.of([copy queue[i]])))
    }

    expect points(all) == (100, 30)
  })
}

test "only accepted species count, and an earlier one takes over when it's accepted" {
  play(() => {
    all = founded()
    hand_in(all.ann, "Felis catus")
    hand_in(all.bo, "Felis chaus")
    expect points(all) == (0, 0)
    all.accept(all.bo, "Felis chaus")
    expect points(all) == (0, 100)
    all.accept(all.ann, "Felis catus")
    expect points(all) == (100, 3)
    all.reopen(all.ann, "Felis catus")
    expect points(all) == (0, 100)
  })
}

// Both spellings of this grass are in common use.
test "a repeated species earns nothing, with or without a hyphen" {
  play(() => {
    all = founded()
    all.curator.send(Server.tree_edits.place_genus("Echinochloa", "Poales", "Poaceae"))
    hand_in(all.ann, "Echinochloa crus-galli")
    hand_in(all.bo, "Echinochloa crusgalli")
    all.accept(all.bo, "Echinochloa crusgalli")
    all.accept(all.ann, "Echinochloa crus-galli")
    expect points(all) == (100, 0)
    expect draft(all.ann, "Echinochloa crusgalli") fails e
      and e.message == "Line 1: Echinochloa crusgalli is already on this list."

    // Each is still shown as its lab wrote it.
    effects = copy all.bo.send(Server.history.list(none)).stories[0].effects
    expect effects.map(it => it.shifts[0].species)
      == ["Echinochloa crus-galli", "Echinochloa crusgalli"]
  })
}

test "a species isn't paid for again because a lab left out its genus's tag" {
  play(() => {
    all = founded()
    all.curator.send(Server.tree_edits.place_genus("Morus [plant]", "Rosales", "Moraceae"))
    hand_in(all.ann, "Morus [plant] alba")
    all.accept(all.ann, "Morus [plant] alba")

    // The queue says that this genus isn't in the tree, and offers to place it.
    hand_in(all.bo, "Morus alba")
    expect all.curator.send(Server.tree_edits.place_genus("Morus", "Rosales", "Moraceae")) fails e
      and e.message == "Moraceae already has Morus [plant], so Morus would be the same genus again."
    expect all.accept(all.bo, "Morus alba") fails e and e.kind is :invalid

    // The gannets are another genus of that name.
    all.curator.send(Server.tree_edits.place_genus("Morus", "Suliformes", "Sulidae"))
  })
}

test "a resubmitted line goes behind a rival's, even after a restart" {
  play(() => {
    all = founded()
    hand_in(all.ann, "Felis catus")
    hand_in(all.bo, "Lynx lynx")
    all.send_back(all.ann, "Felis catus")
    kill()
    start([])
    line = line_of(all.ann, "Felis catus")
    _ = all.ann.send(resubmission(line))
    all.accept(all.ann, "Felis catus")
    all.accept(all.bo, "Lynx lynx")
    expect points(all) == (10, 100)
  })
}

test "lines rank in the order that they came, even if the clock is set back" {
  play(() => {
    all = founded()
    hand_in(all.bo, "Lynx lynx")
    draft(all.bo, "Felis catus")
    hand_in(all.ann, "Canis lupus")
    move_clock(each(-1s, -1h, -720h))
    if each(false, true) {
      kill()
      start([])
    }

    draft(all.bo, "Felis chaus")
    all.bo.send(Server.lists.hand_in(drafts_of(all.bo)))
    lynx = line_of(all.bo, "Lynx lynx")
    _ = all.bo.send(resubmission(lynx, species: "Lynx rufus"))
    all.curator.send(Server.review.accept(Seen.of(lines_of(all.bo) + lines_of(all.ann))))
    expect points(all) == (100, 43)
    expect all.bo.send(Server.sheets.sheet(none)).rows.map(it => it.novelty?.points else 0)
      == [10, 30, 3]
  })
}

test "a late list for an earlier quarter gets no head start" {
  play(() => {
    all = founded()
    last_year = Quarter { year: 2026, number: 2 }
    hand_in(all.ann, "Felis catus")
    hand_in(all.bo, "Lynx lynx", last_year)
    all.curator.send(Server.review.accept(Seen.of(lines_of(all.bo, last_year) + lines_of(all.ann))))
    expect points(all) == (100, 10)
    expect points(all, last_year) == (0, 10) and points(all, this_quarter) == (100, 0)
  })
}

test "moving a genus or a family recalculates the credit" {
  play(() => {
    all = founded()
    hand_in(all.ann, "Felis catus")
    hand_in(all.bo, "Lynx lynx")
    all.curator.send(Server.review.accept(Seen.of(lines_of(all.ann) + lines_of(all.bo))))
    expect points(all) == (100, 10)
    all.move_branch("Lynx", "Ursidae")
    expect points(all) == (100, 30)
    all.move_branch("Ursidae", "Sirenia")
    expect points(all) == (100, 100)
    all.move_branch("Felis", "Ursidae")
    expect points(all) == (100, 10)
  })
}

test "two labs hand in one species at the same moment, and just one is paid" {
  play(() => {
    all = founded()
    members = [copy all.ann, copy all.bo]
    for member in members { draft(member, "Dugong dugon") }
    drafts = members.map(member => drafts_of(member))
    simulate(only: [], () => {
      _ = tasks.map_index(2, i => members[i].post_call(Server.lists.hand_in(drafts[i])))
      for member in members { all.accept(member, "Dugong dugon") }
      expect points(all) is (100, 0) | (0, 100)
    })
  })
}

test "nobody outside the consortium sees the credit" {
  play(() => {
    expect joined("mal").send(Server.credit.standings(none)) fails e and e.kind is :forbidden
    expect anonymous().send(Server.credit.standings(none)) fails e and e.kind is :signed_out
  })
}

test "lines that are handed in together rank in the order that they were added" {
  play(() => {
    all = founded()
    draft(all.ann, "Felis catus\nLynx lynx")
    all.ann.send(Server.lists.hand_in(Seen.of(lines_of(all.ann).reversed())))
    all.curator.send(Server.review.accept(Seen.of(lines_of(all.ann))))
    expect all.ann.send(Server.sheets.sheet(none)).rows.map(it => it.novelty?.points else 0)
      == [100, 10]
  })
}
