import test_tabs { css }
import server/scenarios { wait }
import ./consortium { under_way }
import ./main { play }

test "only the largest bare branches are listed, with what each is worth"
    with scenarios, test_tabs {
  play(() => {
    all = under_way()
    tab = all.ann.open_tab("/bare")

    // Sanger's dugong is still waiting, so Sirenia is bare.
    expect tab.texts(css("tbody td")) == [
      "Sirenia", "Order", "Dugong", "100 New order",
      "Ursidae Carnivora", "Family", "Ursus", "30 New family",
      "Rattus Rodentia › Muridae", "Genus", "Rattus", "10 New genus",
    ]

    all.move_branch("Mus", "Felidae")
    tab.reload()
    expect tab.texts(css(".branch-link")) == ["Rodentia", "Sirenia", "Ursidae"]
    expect tab.texts(css(".stats dd:first-of-type")) == ["2", "1", "0"]
    tab.type("Search", "rattus")
    wait(1s)
    expect tab.texts(css(".branch-link")) == ["Rodentia"]
  })
}
