import test_tabs { css }
import server/scenarios { kill, start, wait }
import ./consortium { Consortium, founded, hand_in, points }
import ./main { play }
import ./people { invited }

with scenarios

test "a lab can see why its credit went down" with test_tabs {
  play(() => {
    all = founded()
    tab = all.bo.open_tab("/history")
    expect tab.is_visible("Nothing has been accepted yet.")
    hand_in(all.ann, "Felis catus")
    hand_in(all.bo, "Lynx lynx")
    all.accept(all.bo, "Lynx lynx")
    all.accept(all.ann, "Felis catus")
    all.move_branch("Lynx", "Canidae")
    all.move_branch("Mus", "Dugongidae")
    all.reopen(all.ann, "Felis catus")
    tab.reload()
    expect tab.texts(css(".stories h2")) == [
      "Curator undid the acceptance of Felis catus",
      "Curator moved Mus from Muridae to Dugongidae",
      "Curator moved Lynx from Felidae to Canidae",
      "Curator accepted Felis catus",
      "Curator accepted Lynx lynx",
    ]
    expect tab.texts(css("summary"))
      == ["Kew −100", "Sanger +70", "Sanger +20", "Kew +100", "Sanger −90", "Sanger +100"]
    tab.click("Sanger −90")
    expect tab.is_visible("Lynx lynx 100 New order → 10 New genus")
  })
}

test "the history goes on over pages, and adds up to each lab's credit" {
  play(() => {
    all = founded()
    hand_in(all.ann, "Felis catus\nLynx lynx")
    for species in ["Lynx lynx", "Felis catus"] { all.accept(all.ann, species) }
    for i in 0..20 {
      all.move_branch("Lynx", if i % 2 == 0 { "Muridae" } else { "Canidae" })
    }

    first = all.bo.send(Server.history.list(none))
    stories = first.stories + all.bo.send(Server.history.list(first.next)).stories
    expect stories.size == 22 and points(all) == (130, 0)
    expect stories.sum(story => story.effects.sum(it => it.points)) == 130
  })
}

test "each row names the curator who acted and the time, also after a restart" with test_tabs {
  play(() => {
    all = founded()
    ada = Consortium { ..all, curator: invited("ada", :curator).0 }
    ben = Consortium { ..all, curator: invited("ben", :curator).0 }
    hand_in(all.ann, "Felis catus")
    wait(1h)
    ada.accept(all.ann, "Felis catus")
    wait(1h)
    ben.move_branch("Felis", "Canidae")
    wait(1h)
    ada.reopen(all.ann, "Felis catus")
    if each(false, true) {
      kill()
      start([])
    }

    tab = all.bo.open_tab("/history")
    expect tab.texts(css(".stories header :is(h2, small)")) == [
      "ada undid the acceptance of Felis catus",
      "Mar 1, 2027, 12:00 PM",
      "ben moved Felis from Felidae to Canidae",
      "Mar 1, 2027, 11:00 AM",
      "ada accepted Felis catus",
      "Mar 1, 2027, 10:00 AM",
    ]
  })
}
