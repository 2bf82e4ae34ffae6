// A few real genera have a hyphen, which is dropped so that each has just one spelling.
import calls { Edit }
import test_tabs { css }
import extra/data_table { Query }
import server/scenarios
import ./consortium { draft, founded, hand_in, points }
import ./main { play }
import ./register
import ./tree_edits

with scenarios

test "a genus may be written with its hyphen, and is the same genus without it" {
  play(() => {
    all = founded()
    rows = "Bacillariales, Bacillariaceae, Pseudo-nitzschia"
    _ = all.curator.send(Server.tree_edits.add_rows(rows))
    expect all.branch("Pseudonitzschia").rank is :genus
    hand_in(all.ann, "Pseudo-nitzschia multistriata")
    hand_in(all.bo, "Pseudonitzschia multistriata")
    all.accept(all.bo, "Pseudonitzschia multistriata")
    all.accept(all.ann, "Pseudonitzschia multistriata")
    expect points(all) == (100, 0)
    for typed in ["Pseudo- multistriata", "Pseudo--nitzschia multistriata"] {
      expect draft(all.ann, typed) fails e
        and e.message == "Line 1: “{typed}” isn't a genus and a species, such as Lynx pardinus."
    }
  })
}

test "each edit of the tree drops a name's hyphens" {
  play(() => {
    all = founded()
    (cats, dogs) = (all.branch("Felidae").id, all.branch("Canidae").id)
    _ = all.curator.send(Server.tree_edits.add_rows("Carni-vora, Feli-dae, Pu-ma"))
    all.curator.send(Server.tree_edits.place_genus("Pan-thera", "Carni-vora", "Feli-dae"))
    all.curator.send(Server.tree_edits.add_child(cats, "Cara-cal [wild-cat]"))
    for genus in ["Puma", "Panthera", "Caracal [wildcat]"] {
      expect all.branch(genus).parent_id == cats
    }

    expect all.curator.send(Server.tree_edits.add_child(dogs, "Fe-lis")) fails e
      and e.message == "The genus Felis is already in Felidae."
    expect all.curator.send(Server.tree_edits.rename(dogs, Edit.of("Canidae", "Cani-nae")))
      == "Caninae"
  })
}

test "a name with a hyphen finds its branch in the page's pickers and searches" with test_tabs {
  play(() => {
    all = founded()
    hand_in(all.ann, "Puma con-color")
    tab = all.curator.open_tab("/review")
    tab.click("Place the genus of Puma con-color")
    tab.type("Family", "Feli-dae")
    expect tab.value("Order") == "Carnivora" and not tab.screen().contains("That name is new")
    tab.click("Add to the tree")
    tab.click("Accept Puma con-color")

    tab.visit("/tree")
    tab.type("Find a branch", "Pu-ma")
    tab.click(css("[role=option]"))
    tab.click("Move")
    tab.type("Its new family", "Cani-dae")
    tab.click("Move it")
    expect all.branch("Puma").parent_id == all.branch("Canidae").id

    for (search, count) in [("pu-ma con-color", 1), ("Cani-dae", 1), ("Fe-lis", 0)] {
      expect all.bo.send(Server.register.list(Query { search })).page.total == count
    }
  })
}
