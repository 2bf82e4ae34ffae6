import server/scenarios
import ./consortium { Consortium, five_cats, founded }
import ./coverage
import ./main { play }
import ./sample_names { numbered }

with scenarios

fn children(all: Consortium, name: Str) -> List<Text> {
  id = all.branch(name).id
  all.ann.send(Server.coverage.outline())
    .map(it => it.branch)
    .filter(it => it.parent_id == id)
    .map(it => it.name)
}

test "pasted rows add only the branches that are new" {
  play(() => {
    all = founded()
    rows = "Order\tFamily\tGenus\ncarnivora\tFELIDAE\tPuma\nCarnivora, Felidae, Felis\nPilosa"
    expect all.curator.send(Server.tree_edits.add_rows(rows)) == 2
    expect children(all, "Felidae") == ["Felis", "Lynx", "Puma"]
    expect all.branch("Pilosa").rank is :order
  })
}

test "one bad row refuses them all, and the message says which" {
  play(() => {
    all = founded()
    for (row, message) in [
      ("Rodentia, Felidae", "Line 2: The family Felidae is already in Carnivora."),
      ("Rodentia, , Mus", "Line 2: “” isn't one Latin word, such as Felidae."),
      ("Rodentia, Muridae, Mus, musculus", "Line 2: Give just an order, a family and a genus."),
    ] {
      expect all.curator.send(Server.tree_edits.add_rows("Pilosa\n{row}")) fails e
        and e.message == message
    }

    expect all.ann.send(Server.coverage.outline()).size == 15
  })
}

test "a paste has up to 5,000 rows, besides its heading" {
  set_time_limit(2m)
  play(() => {
    all = founded(five_cats)
    orders = List.filled_by(5_001, n => numbered(n).replace(" ", ""))
    tree_before = all.ann.send(Server.coverage.outline())
    expect all.curator.send(Server.tree_edits.add_rows(orders.join("\n"))) fails e
      and e.message == "Enter from 1 to 5,000 rows."
      and e.field == "text"
    expect all.ann.send(Server.coverage.outline()) == tree_before

    rows = "Order, Family, Genus\n{orders[..5_000].join("\n")}"
    expect all.curator.send(Server.tree_edits.add_rows(rows)) == 5_000
    expect all.ann.send(Server.coverage.outline()).size == tree_before.size + 5_000
  })
}

test "a genus moves to a family, and a family to an order, and nothing else does" {
  play(() => {
    all = founded()
    all.move_branch("Lynx", "Canidae")
    all.move_branch("Ursidae", "Sirenia")
    expect children(all, "Canidae") == ["Canis", "Lynx"]
    expect children(all, "Sirenia") == ["Dugongidae", "Ursidae"]
    for (name, parent) in [("Lynx", "Sirenia"), ("Felidae", "Felidae"), ("Sirenia", "Rodentia")] {
      expect all.move_branch(name, parent) fails e
        and e.message.starts_with("A genus can only move")
    }
  })
}

test "a branch isn't moved or removed from a screen that's out of date" {
  play(() => {
    all = founded()
    (lynx, dogs) = (Seen.of(all.branch("Lynx")), all.subtree("Canidae"))
    all.move_branch("Lynx", "Canidae")
    expect all.curator.send(Server.tree_edits.move(lynx, all.branch("Muridae").id)) fails e
      and e.code == "changed_elsewhere"
    expect all.curator.send(Server.tree_edits.remove(all.branch("Canidae").id, dogs)) fails e
      and e.message.contains("has changed since you saw it")
    all.remove_branch("Canidae")
    expect all.ann.send(Server.coverage.outline()).size == 12
  })
}

test "a name is used once in each rank, and a genus keeps its own" {
  play(() => {
    all = founded()
    (cats, felis) = (all.branch("Felidae").id, all.branch("Felis").id)
    expect all.curator.send(Server.tree_edits.add_child(cats, "mus")) fails e
      and e.message == "The genus Mus is already in Muridae."
    expect all.curator.send(Server.tree_edits.rename(cats, Edit.of("Felidae", "Canidae"))) fails e
      and e.message == "The family Canidae is already in Carnivora."
    expect all.curator.send(Server.tree_edits.rename(felis, Edit.of("Felis", "Catus"))) fails e
      and e.message.starts_with("A genus can't be renamed")
    all.curator.send(Server.tree_edits.add_child(cats, "Sirenia"))
    expect children(all, "Felidae") == ["Felis", "Lynx", "Sirenia"]
  })
}

test "no edit puts a branch beside one whose name differs only by a tag" {
  play(() => {
    all = founded()
    _ = all.curator.send(Server.tree_edits.add_rows("Rodentia, Muridae, Felis [mouse]"))
    (cats, dogs) = (all.branch("Felidae").id, all.branch("Canidae").id)
    for reply in [
      all.curator.post_call(Server.tree_edits.add_rows("Carnivora, Felidae, Felis [cat]")),
      all.curator.post_call(Server.tree_edits.add_child(cats, "Felis [cat]")),
      all.curator.post_call(Server.tree_edits.move(Seen.of(all.branch("Felis [mouse]")), cats)),
      all.curator.post_call(Server.tree_edits.rename(dogs, Edit.of("Canidae", "Felidae [dog]"))),
    ] {
      expect reply.status() == 400 and reply.contains("would be the same")
    }

    _ = all.curator.send(Server.tree_edits.rename(cats, Edit.of("Felidae", "Felidae [cat]")))
  })
}

test "each edit of the tree drops a name's hyphens" {
  play(() => {
    all = founded()
    (cats, dogs) = (all.branch("Felidae").id, all.branch("Canidae").id)
    _ = all.curator.send(Server.tree_edits.add_rows("Carni-vora, Feli-dae, Pu-ma"))
    all.curator.send(Server.tree_edits.place_genus("Pan-thera", "Carni-vora", "Feli-dae"))
    all.curator.send(Server.tree_edits.add_child(cats, "Cara-cal [wild-cat]"))
    for genus in ["Puma", "Panthera", "Caracal [wildcat]"] {
      expect all.branch(genus).parent_id == cats
    }

    expect all.curator.send(Server.tree_edits.add_child(dogs, "Fe-lis")) fails e
      and e.message == "The genus Felis is already in Felidae."
    expect all.curator.send(Server.tree_edits.rename(dogs, Edit.of("Canidae", "Cani-nae")))
      == "Caninae"
  })
}
