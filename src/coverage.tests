import calls { Seen }
import test_tabs { css }
import server/scenarios { becomes_true }
import ./account { signed_in }
import ./consortium { founded, under_way }
import ./main { play }
import ./tree_edits

with scenarios

test "the first screen shows each lab's credit and how much is covered" with test_tabs {
  play(() => {
    all = under_way()
    tab = all.ann.open_tab("/")
    expect tab.texts(css(".stats dd:first-of-type")) == ["2 of 3", "3 of 5", "4 of 7", "5"]
    expect tab.texts(css(".standings td")) == [
      "1 Sanger 1 new order · 1 new family · 1 new genus",
      "140",
      "2 Kew Us 1 new order · 1 in a familiar genus",
      "103",
    ]
    expect tab.attribute(css(".contender.color-1 .bar"), "style")?.contains("73%") == true
    tab.type("Lists counted", "Q1 2027")
    expect tab.texts(css(".standings td b")) == ["103", "40"]

    all.accept(all.bo, "Dugong dugon")
    expect becomes_true(15s, () => tab.texts(css(".standings td b")) == ["140", "103"])
  })
}

test "the standings say which quarter they count, even if it has no accepted species"
    with test_tabs {
  play(() => {
    tab = under_way().bo.open_tab("/?quarter=2025-Q4")
    expect tab.texts(css(".standings td b")) == ["0", "0"]
    expect tab.texts(css("select option")) == ["All quarters", "Q1 2027", "Q4 2026", "Q4 2025"]
    expect tab.value("Lists counted") == "2025-Q4"
  })
}

test "the drawing colors each branch by the lab that opened it" with test_tabs {
  play(() => {
    tab = under_way().bo.open_tab("/")
    expect tab.texts(css(".fan .order.color-1:not(.bare) text")) == ["Carnivora"]
    expect tab.texts(css(".fan .order.color-2 text")) == ["Rodentia"]
    expect tab.texts(css(".fan .order.bare text")) == ["Sirenia"]
    expect tab.count(css(".fan .bare")) == 6 and tab.count(css(".fan .color-2")) == 6
    expect tab.attribute(css(".fan .family.color-1:not(.bare) a"), "aria-label")
      == "Felidae, opened by Kew"
    tab.click(css(".fan text", text: "Sirenia"))
    expect tab.texts(css(".detail h2")) == ["Sirenia"]
  })
}

test "labs with the same credit share a place, and a new server has nothing to draw"
    with test_tabs {
  play(() => {
    expect signed_in("curator").open_tab("/").has_text(css("main"), "The tree is empty.")
    expect founded().bo.open_tab("/").texts(css(".contender"))
      == ["1 Kew No credit yet", "1 Sanger Us No credit yet"]
  })
}

test "a rank that has too many branches is counted, but isn't drawn" {
  play(() => {
    curator = signed_in("curator")
    genera = List.filled_by(
      501,
      i => "Araneae, Lycosidae, G{Char('a' + u8(i / 26))}{Char('a' + u8(i % 26))}",
    )
    _ = curator.send(Server.tree_edits.add_rows(genera.join("\n")))
    found = curator.send(Server.coverage.summary())
    expect found.tallies.map(it => it.total) == [1, 1, 501] and found.drawn.size == 2
  })
}
