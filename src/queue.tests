import test_tabs { css }
import server/scenarios { becomes_true, wait }
import ./consortium { draft, founded, hand_in, line_of, lines_of, points, resubmission }
import ./main { play }

with scenarios, test_tabs

test "the curator sees each list in turn with what it would earn, and accepts them" {
  play(() => {
    all = founded()
    hand_in(all.bo, "Felis catus\nMus musculus")
    hand_in(all.ann, "Canis lupus\nFelis catus")
    draft(all.ann, "Dugong dugon")
    tab = all.curator.open_tab("/review")
    expect tab.texts(css(".batch h2")) == ["Sanger", "Kew"] and tab.is_visible("Waiting (4)")
    expect tab.texts(css(".earning b")) == ["100", "100", "30", "0"]
    expect tab.texts(css("nav .badge")) == ["4"]

    tab.click("Accept Mus musculus")
    tab.click("Accept Sanger, Q1 2027")
    tab.click("Accept them")
    tab.click("Accept Kew, Q1 2027")
    expect tab.has_text(css("dialog"), "Canis lupus and Felis catus")
    tab.click("Accept them")
    expect tab.has_text(css(".empty"), "Nothing is waiting.") and points(all) == (30, 200)
  })
}

test "the curator returns a list with a reason, and undoes that for one line" {
  play(() => {
    all = founded()
    hand_in(all.ann, "Felis catus\nMus musculus")
    tab = all.curator.open_tab("/review")
    tab.click("Return all of Kew, Q1 2027")
    tab.type("What should the lab correct?", " ")
    tab.click(css("dialog button.primary"))
    expect tab.is_visible("Say why, in up to 500 characters.")
    tab.type("What should the lab correct?", "No accessions.")
    tab.click(css("dialog button.primary"))
    expect lines_of(all.ann).all(line => line.reason == "No accessions.")
    expect all.ann.open_tab("/").texts(css("nav .badge")) == ["2"]

    tab.click("Returned (2)")
    tab.click("Undo the return of Mus musculus")
    expect tab.texts(css(".latin")) == ["Felis catus"] and tab.is_visible("Waiting (1)")
  })
}

test "the curator places a genus that's missing, and the rest of the list needn't wait" {
  play(() => {
    all = founded()
    hand_in(all.ann, "Puma concolor\nMus musculus")
    tab = all.curator.open_tab("/review")
    expect tab.texts(css(".batch header :is(p, .primary)"))
      == ["Q1 2027 · 2 species · 1 not in the tree yet", "Accept 1 of 2"]
    tab.click("Place the genus of Puma concolor")
    tab.type("Family", "felidae")
    expect tab.value("Order") == "Carnivora"
    tab.click("Add to the tree")
    expect tab.is_visible("Carnivora › Felidae")
    tab.click("Accept Puma concolor")
    expect points(all) == (100, 0)
  })
}

test "a species that's swapped in as the curator watches isn't accepted unseen" {
  play(() => {
    all = founded()
    hand_in(all.ann, "Felis catus")
    (tab, line) = (all.curator.open_tab("/review"), line_of(all.ann, "Felis catus"))
    tab.click("Accept Kew, Q1 2027")
    _ = all.ann.send(resubmission(line, species: "Dugong dugon"))
    expect becomes_true(15s, () => tab.screen().contains("Dugong dugon"))
    tab.click("Accept them")
    wait(1s)
    expect tab.has_text(css("body"), "changed since") and points(all) == (0, 0)
  })
}

test "a lab's two quarters are two lists, and one line can be returned by itself" {
  play(() => {
    all = founded()
    hand_in(all.ann, "Felis catus\nLynx lynx")
    hand_in(all.ann, "Mus musculus", Quarter { year: 2026, number: 4 })
    tab = all.curator.open_tab("/review")
    expect tab.texts(css(".batch hgroup p")) == ["Q1 2027 · 2 species", "Q4 2026 · 1 species"]
    tab.click("Return Lynx lynx")
    tab.type("What should the lab correct?", "No accession.")
    tab.click(css("dialog button.primary"))
    expect lines_of(all.ann).map(it => it.status.name) == ["waiting", "returned"]
  })
}

test "the cards' columns line up, whatever is in them, and no button is cut off" {
  set_time_limit(2m)
  play(() => {
    all = founded()
    hand_in(all.ann, "Manis {"j".repeat(60)}, GCA_900661375.1\nFelis catus")
    hand_in(all.bo, "Mus musculus, {"A long story. ".repeat(7)}")
    tab = all.curator.open_tab("/review")
    for width in [1440, 1200, 1024, 390] {
      tab.resize(width, 900)
      edges = tab.bounding_boxes(css(".batch tbody tr:first-child td")).map(box => box.x)
      expect edges.size == 10 and edges[..5] == edges[5..]
      card = tab.bounding_boxes(css(".batch"))[0]
      buttons = tab.bounding_boxes(css(".batch td button"))
      expect buttons.all(box => box.x + box.width <= card.x + card.width)
    }
  })
}
