import test_tabs { css }
import server/scenarios
import ./coverage { under_way }
import ./main { play }

with scenarios, test_tabs

test "a branch shows who opened it, what's in it, and its earliest species" {
  play(() => {
    tab = under_way().bo.open_tab("/tree")
    expect tab.texts(css("[role=treeitem]"))
      == ["Carnivora 4 species", "Rodentia 1 species", "Sirenia bare"]
    expect tab.texts(css(".verdict")) == ["Opened by Kew, and has 4 species."]
    expect tab.is_visible("Families: 2 of 3 reached")
      and tab.texts(css(".twigs .bare")) == ["Ursidae"]
    expect tab.texts(css(".earliest .earning b")) == ["100", "3", "30", "10", "0"]

    tab.click(css(".twigs a", text: "Canidae"))
    expect tab.texts(css(".verdict")) == ["Opened by Sanger, and has 1 species."]
    expect tab.texts(css(".earliest .lab")) == ["Sanger", "Kew"]
  })
}

test "a bare genus is worth as much as the largest bare branch that it's in" {
  play(() => {
    tab = under_way().ann.open_tab("/tree")
    for (genus, points) in [("rattus", "10"), ("ursus", "30"), ("dugong", "100")] {
      tab.type("Find a branch", genus)
      tab.click(css("[role=option]:last-of-type"))
      expect tab.texts(css(".verdict b")) == [points]
    }

    expect tab.texts(css(".path")) == ["Sirenia › Dugongidae › Genus"]
  })
}
