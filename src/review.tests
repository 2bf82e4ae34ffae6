import tasks
import server/scenarios { wait }
import ./consortium { draft, founded, hand_in, line_of, lines_of, resubmission }
import ./lists
import ./main { play }
import ./tree_edits

with scenarios

test "a decision keeps a line's time, and resubmitting gives it a new one" {
  play(() => {
    all = founded()
    hand_in(all.ann, "Felis catus")
    first_time = line_of(all.ann, "Felis catus").handed_in else panic("it was handed in")
    wait(1h)
    all.accept(all.ann, "Felis catus")
    all.reopen(all.ann, "Felis catus")
    all.send_back(all.ann, "Felis catus")
    line = line_of(all.ann, "Felis catus")
    expect line.status is :returned and line.reason == "It isn't public."
    expect line.handed_in == first_time

    _ = all.ann.send(resubmission(line))
    again = line_of(all.ann, "Felis catus")
    expect again.status is :waiting and again.handed_in is some(at) and at >= first_time + 1h
  })
}

test "a line isn't accepted if it has been changed, withdrawn or decided, or is a draft" {
  play(() => {
    all = founded()
    hand_in(all.ann, "Felis catus\nMus musculus\nLynx lynx")
    draft(all.ann, "Canis lupus")
    [cat, mouse, _, wolf] = lines_of(all.ann)[..] else panic("there are four")
    _ = all.ann.send(resubmission(cat, species: "Dugong dugon"))
    all.ann.send(Server.lists.remove(Seen.of([copy mouse])))
    all.send_back(all.ann, "Lynx lynx")

    expect all.curator.send(Server.review.accept(Seen.of([copy cat]))) fails e
      and e.code == "changed_elsewhere"
    for line in [copy mouse, copy wolf] {
      expect all.curator.send(Server.review.accept(Seen.of([copy line]))) fails e
        and e.message == "Its lab has withdrawn that line."
    }

    expect all.accept(all.ann, "Lynx lynx") fails e
      and e.message == "Lynx lynx has already been returned."
  })
}

test "a lab can't decide on a line, or change one that's accepted" {
  play(() => {
    all = founded()
    hand_in(all.ann, "Felis catus")
    seen = Seen.of(lines_of(all.ann))
    expect all.ann.send(Server.review.accept(seen)) fails e and e.kind is :forbidden
    expect all.bo.send(Server.review.send_back(seen, "No.")) fails e and e.kind is :forbidden
    all.accept(all.ann, "Felis catus")

    line = line_of(all.ann, "Felis catus")
    refusal = "Felis catus has been accepted, so it can't be changed."
    expect all.ann.send(resubmission(line, species: "Dugong dugon")) fails e
      and e.message == refusal
    expect all.ann.send(Server.lists.remove(Seen.of([copy line]))) fails e and e.message == refusal
    expect all.bo.send(Server.review.reopen(Seen.of(line))) fails e and e.kind is :forbidden
  })
}

test "a species is accepted once its genus is in the tree, and then the genus has to stay" {
  play(() => {
    all = founded()
    hand_in(all.ann, "Felis catus\nManis javanica")
    expect all.curator.send(Server.review.accept(Seen.of(lines_of(all.ann)))) fails e
      and e.message == "Manis isn't in the tree. Place it there first."
    expect lines_of(all.ann).all(it => it.status is :waiting)
    all.curator.send(Server.tree_edits.place_genus("Manis", "Pholidota", "Manidae"))
    all.accept(all.ann, "Manis javanica")
    expect all.remove_branch("Pholidota") fails e
      and e.message == "Manis has accepted species, so it has to stay in the tree."
  })
}

test "if a lab edits a line as the curator accepts it, only one of them succeeds" {
  play(() => {
    all = founded()
    hand_in(all.ann, "Felis catus")
    line = line_of(all.ann, "Felis catus")
    simulate(only: [], () => {
      replies = tasks.map_index(2, i => if i == 0 {
        all.curator.post_call(Server.review.accept(Seen.of([copy line])))
      } else {
        all.ann.post_call(resubmission(line, species: "Dugong dugon"))
      })

      expect replies.count(reply => reply.status() == 200) == 1
      saved = copy lines_of(all.ann)[0]
      expect "{saved.species} {saved.status.name}" is "Felis catus accepted"
        | "Dugong dugon waiting"
    })
  })
}
