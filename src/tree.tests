import calls { Edit }
import test_tabs { css }
import server/scenarios { wait }
import ./account { signed_in }
import ./consortium { founded, points, under_way }
import ./coverage
import ./main { play }
import ./tree_edits

with scenarios, test_tabs

test "a branch shows who opened it, what's in it, and its earliest species" {
  play(() => {
    tab = under_way().bo.open_tab("/tree")
    expect tab.texts(css("[role=treeitem]"))
      == ["Carnivora 4 species", "Rodentia 1 species", "Sirenia bare"]
    expect tab.texts(css(".verdict")) == ["Opened by Kew. It has 4 species."]
    expect tab.is_visible("Families: 2 of 3 reached")
      and tab.texts(css(".twigs .bare")) == ["Ursidae"]
    expect tab.texts(css(".earliest .earning b")) == ["100", "3", "30", "10", "0"]

    tab.click(css(".twigs a", text: "Canidae"))
    expect tab.texts(css(".verdict")) == ["Opened by Sanger. It has 1 species."]
    expect tab.texts(css(".earliest .lab")) == ["Sanger", "Kew"]
    expect not tab.is_visible("Move") and not tab.is_visible("Add branches")
  })
}

test "a bare genus is worth as much as the largest bare branch that it's in" {
  play(() => {
    tab = under_way().ann.open_tab("/tree")
    for (genus, points) in [("rattus", "10"), ("ursus", "30"), ("dugong", "100")] {
      tab.type("Find a branch", genus)
      tab.press("enter")
      expect tab.texts(css(".verdict b")) == [points]
    }

    expect tab.texts(css(".path")) == ["Sirenia › Dugongidae › Genus"]
  })
}

test "a curator plants a tree, adds to it, renames a branch and removes it" {
  play(() => {
    tab = signed_in("curator").open_tab("/tree")
    tab.click("Add branches")
    tab.type(css("textarea"), "Carnivora, Felidea, Lynx\nSirenia")
    tab.click("Add to the tree")
    expect tab.is_visible("Added 4 new branches.")
    tab.click(css(".twigs a"))
    tab.click("Add a genus")
    tab.type("Name", "felis")
    tab.click("Add")
    tab.click("Rename")
    tab.type("Name", "Felidae")
    tab.click("Save")
    expect tab.texts(css(".detail h2, .twigs a")) == ["Felidae", "Felis", "Lynx"]

    tab.click("Remove")
    expect tab.has_text(css("dialog"), "That also removes the 2 branches in it.")
    tab.click("Remove it")
    expect tab.texts(css(".detail h2, .twigs a")) == ["Carnivora"]
  })
}

test "a curator sees what a move would do to the credit, and then makes it" {
  play(() => {
    all = under_way()
    tab = all.curator.open_tab("/tree?branch={all.branch("Felis").id}")
    tab.click("Move")
    tab.click("Move it")
    expect tab.is_visible("Pick its new place from the list.")
    tab.type("Its new family", "Muri")
    tab.click(css("[role=option]"))

    // Sanger's mouse would lose 90, but its wolf would gain 70, and its lynx 20.
    expect tab.texts(css("dialog summary")) == ["Sanger +0"] and points(all) == (103, 140)
    tab.type("Its new family", "Dugongidae")
    expect tab.texts(css("dialog summary")) == ["Sanger +90"]
    tab.press("enter")
    expect points(all) == (103, 230) and tab.texts(css(".path")) == ["Sirenia › Dugongidae › Genus"]
  })
}

test "a genus that a colleague has just moved into a branch isn't removed with it, unseen" {
  play(() => {
    all = founded()
    tab = all.curator.open_tab("/tree?branch={all.branch("Canidae").id}")
    tab.click("Remove")
    all.move_branch("Canis", "Ursidae")
    all.move_branch("Lynx", "Canidae")
    wait(1s)
    tab.click("Remove it")
    expect all.ann.send(Server.coverage.outline()).any(it => it.branch.name == "Lynx")
    expect tab.has_text(css("body"), "changed")
  })
}

test "a branch is removed only if all that's in it is as it was when the curator was asked" {
  set_time_limit(5m)
  play(() => {
    all = founded()
    tab = all.curator.open_tab("/tree?branch={all.branch("Carnivora").id}")
    tab.click("Remove")
    (seen, cats) = (all.ann.send(Server.coverage.outline()), all.branch("Felidae").id)
    match each("same", "genus out", "family out") {
      "genus out" => all.move_branch("Lynx", "Muridae")
      "family out" => all.move_branch("Ursidae", "Sirenia")
      else => {}
    }

    match each("same", "genus in", "family in", "added", "renamed") {
      "genus in" => all.move_branch("Mus", "Felidae")
      "family in" => all.move_branch("Dugongidae", "Carnivora")
      "added" => all.curator.send(Server.tree_edits.add_child(cats, "Puma"))
      "renamed" => _ = all.curator.send(Server.tree_edits.rename(cats, Edit.of("Felidae", "Cats")))
      else => {}
    }

    edited = all.ann.send(Server.coverage.outline())
    wait(1s)
    tab.click("Remove it")
    left = all.ann.send(Server.coverage.outline())
    expect if edited == seen { left.size == 7 } else { left == edited }
  })
}
