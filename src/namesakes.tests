// A genus that's written with the wrong tag, or without its own, can cost a lab its priority.
import calls { Seen }
import test_tabs { BrowserTab, css }
import server/scenarios
import ./consortium { draft, founded, hand_in, lines_of, points }
import ./main { play }
import ./review
import ./tree_edits

with scenarios, test_tabs

const mulberries = "Another genus has this name: Morus [plant], in Rosales › Moraceae"

// What's written under the species' names.
fn notes(tab: BrowserTab) -> List<Text> { tab.texts(css(".latin ~ small")) }

test "a lab that forgets a tag is told of the genus that has it" {
  play(() => {
    all = founded()
    all.curator.send(Server.tree_edits.place_genus("Morus [plant]", "Rosales", "Moraceae"))
    draft(all.ann, "Morus alba")
    tab = all.ann.open_tab("/lists")
    expect notes(tab) == ["Its genus isn't in the tree yet", mulberries]
    expect tab.count(css(".earning")) == 0

    tab.click("Edit Morus alba")
    tab.type("Species", "Morus [plant] alba")
    tab.click("Save")
    expect notes(tab) == ["Rosales › Moraceae"] and tab.texts(css(".forecast b")) == ["100"]
  })
}

test "a line that has a namesake is forecast, handed in and accepted like any other" {
  play(() => {
    all = founded()
    all.curator.send(Server.tree_edits.place_genus("Morus [plant]", "Rosales", "Moraceae"))
    all.curator.send(Server.tree_edits.place_genus("Morus", "Suliformes", "Sulidae"))
    hand_in(all.ann, "Morus bassanus")
    (list, queue) = (all.ann.open_tab("/lists"), all.curator.open_tab("/review"))
    for tab in [copy list, copy queue] {
      expect notes(tab) == ["Suliformes › Sulidae", mulberries]
      expect tab.texts(css(".forecast b")) == ["100"]
    }

    queue.click("Accept Morus bassanus")
    list.reload()
    expect points(all) == (100, 0) and notes(list) == ["Suliformes › Sulidae"]
  })
}

// `word` is the name without its tag.
data Genus { name: Text, word: Text, place: Text }

const moruses: List<Genus> = [
  Genus { name: "Morus", word: "Morus", place: "Suliformes › Sulidae" },
  Genus { name: "Morus [fish]", word: "Morus", place: "Gadiformes › Moridae" },
  Genus { name: "Morus [plant]", word: "Morus", place: "Rosales › Moraceae" },
]

// These only come close, as does an order or a family of that name.
const near_misses: List<Genus> = [
  Genus { name: "Moru [plant]", word: "Moru", place: "Morus › Morus [plant]" },
  Genus { name: "Morusa", word: "Morusa", place: "Morus › Morus [plant]" },
]

fn expected_notes(written: [Genus], tree: [Genus], is_accepted: Bool = false) -> List<Text> {
  written.flat_map(genus => {
    others = tree.filter(it => not is_accepted and it.word == genus.word and it != genus)
    place: Text = if tree.has(genus) { genus.place } else { "Its genus isn't in the tree yet" }
    [place] + others.map(it => "Another genus has this name: {it.name}, in {it.place}")
  })
}

test "every line that isn't accepted names all its namesakes, whichever of them the tree has" {
  set_time_limit(5m)
  play(() => {
    all = founded()
    is_planted = [each(false, true), each(false, true), each(false, true)]
    tree = moruses.filter(it => is_planted[moruses.find(it) else panic("it's one")]) + near_misses
    rows = tree.map(it => "{it.place.replace(" ›", ",")}, {it.name}")
    _ = all.curator.send(Server.tree_edits.add_rows(rows.join("\n")))
    written = moruses + near_misses
    expected = expected_notes(written, tree)

    draft(all.ann, written.map(it => "{it.name} alba").join("\n"))
    list = all.ann.open_tab("/lists")
    expect notes(list) == expected

    list.click("Hand in 5 species")
    queue = all.curator.open_tab("/review")
    expect notes(list) == expected and notes(queue) == expected

    all.curator.send(Server.review.send_back(Seen.of(lines_of(all.ann)), "Check the tags."))
    list.reload()
    queue.visit("/review?pile=returned")
    expect notes(list) == expected and notes(queue) == expected_notes(written.reversed(), tree)

    for genus in tree {
      all.reopen(all.ann, "{genus.name} alba")
      all.accept(all.ann, "{genus.name} alba")
    }

    list.reload()
    expect notes(list)
      == written.flat_map(it => expected_notes([copy it], tree, is_accepted: tree.has(it)))
  })
}
