// A genus that's written with the wrong tag, or without its own, can cost a lab its priority.
import test_tabs { BrowserTab, css }
import server/scenarios
import ./consortium { draft, founded, hand_in }
import ./credit { points }
import ./main { play }
import ./tree_edits

with scenarios, test_tabs

const mulberries = "Another genus has this name: Morus [plant], in Rosales › Moraceae"

// What's written under the species' names.
fn notes(tab: BrowserTab) -> List<Text> { tab.texts(css(".latin ~ small")) }

test "a lab that forgets a tag is told of the genus that has it" {
  play(() => {
    all = founded()
    all.curator.send(Server.tree_edits.place_genus("Morus [plant]", "Rosales", "Moraceae"))
    draft(all.ann, "Morus alba")
    tab = all.ann.open_tab("/lists")
    expect notes(tab) == ["Its genus isn't in the tree yet", mulberries]
    expect tab.count(css(".earning")) == 0

    tab.click("Edit Morus alba")
    tab.type("Species", "Morus [plant] alba")
    tab.click("Save")
    expect notes(tab) == ["Rosales › Moraceae"] and tab.texts(css(".forecast b")) == ["100"]
  })
}

test "a line that has a namesake is forecast, handed in and accepted like any other" {
  play(() => {
    all = founded()
    all.curator.send(Server.tree_edits.place_genus("Morus [plant]", "Rosales", "Moraceae"))
    all.curator.send(Server.tree_edits.place_genus("Morus", "Suliformes", "Sulidae"))
    hand_in(all.ann, "Morus bassanus")
    (list, queue) = (all.ann.open_tab("/lists"), all.curator.open_tab("/review"))
    for tab in [copy list, copy queue] {
      expect notes(tab) == ["Suliformes › Sulidae", mulberries]
      expect tab.texts(css(".forecast b")) == ["100"]
    }

    queue.click("Accept Morus bassanus")
    list.reload()
    expect points(all) == (100, 0) and notes(list) == ["Suliformes › Sulidae"]
  })
}
