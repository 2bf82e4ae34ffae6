import test_tabs { css }
import server/scenarios { wait }
import ./consortium { draft, founded, hand_in, lines_of }
import ./main { play }

with scenarios, test_tabs

test "a lab pastes a list, sees what it would earn, and hands it in" {
  play(() => {
    all = founded()
    hand_in(all.bo, "Canis lupus\nMus musculus")
    all.accept(all.bo, "Canis lupus")
    tab = all.ann.open_tab("/lists")
    tab.click("Add species")
    tab.type("Species, one to a line", "Felis catus\nLynx")
    tab.click("Add as drafts")
    expect tab.has_text(css("dialog"), "Line 2: “Lynx” isn't a genus and a species")
    tab.type(
      "Species, one to a line",
      "Felis catus\nLynx lynx\nCanis lupus\nMus minutoides\nManis javanica",
    )
    tab.click("Add as drafts")

    // Bo's mouse is still waiting, so it doesn't show in Ann's forecast.
    expect tab.texts(css(".earning b")) == ["30", "10", "0", "100"]
    expect tab.texts(css("td small")).last() == "Its genus isn't in the tree yet"
    tab.click("Hand in 5 species")
    all.accept(all.ann, "Lynx lynx")
    all.send_back(all.ann, "Canis lupus")
    draft(all.ann, "Ursus arctos")
    tab.reload()
    expect tab.texts(css("td .status"))
      == ["Waiting", "Accepted", "Returned", "Waiting", "Waiting", "Draft"]
    expect tab.texts(css(".forecast b")) == ["30", "100", "30"]
    expect tab.is_visible("Hand in 1 species")
    expect tab.texts(css(".stats dd")) == [
      "1", "30 points", "3", "About 130 points if accepted", "1", "About 30 points if accepted",
      "1", "To correct and resubmit",
    ]
  })
}

test "a lab edits, removes and discards drafts, and is reminded of another quarter's" {
  play(() => {
    ann = founded().ann
    last_quarter = Quarter { year: 2026, number: 4 }
    draft(ann, "Felis catus\nMus musculus\nLynx lynx", last_quarter)
    tab = ann.open_tab("/lists")
    expect tab.has_text(css(".empty"), "There's nothing on this list yet.")
    tab.click("Your list for Q4 2026 has 3 lines to hand in or resubmit.")
    tab.click("Edit Felis catus")
    tab.type("Species", "felis chaus")
    tab.click("Save")
    tab.click("Remove Mus musculus")
    tab.click("Remove")
    expect tab.texts(css(".latin")) == ["Felis chaus", "Lynx lynx"]
    tab.click("Discard drafts")
    tab.click("Discard")
    expect lines_of(ann, last_quarter).is_empty()
    tab.type("Quarter", "Q2 2025")
    expect tab.is_visible("Our list for Q2 2025")
  })
}

test "a list is handed in once, whatever the network does" {
  play(() => {
    ann = founded().ann
    draft(ann, "Felis catus")
    tab = ann.open_tab("/lists")
    tab.set_network(each(:lost_request(1), :lost_reply(1), :repeat(5s)))
    tab.click("Hand in 1 species")
    wait(45s)
    expect tab.texts(css("td .status")) == ["Waiting"] and not tab.screen().contains("changed")
  })
}

test "a returned line is flagged on other quarters' lists, and has no part in a forecast" {
  play(() => {
    all = founded()
    hand_in(all.ann, "Felis catus")
    all.send_back(all.ann, "Felis catus")
    last_quarter = Quarter { year: 2026, number: 4 }
    draft(all.ann, "Lynx lynx", last_quarter)
    tab = all.ann.open_tab("/lists?quarter=2026-Q4")
    expect tab.texts(css(".earning b")) == ["100"]
    expect tab.is_visible("Your list for Q1 2027 has 1 line to hand in or resubmit.")
  })
}

test "on a phone, a lab sees its list's first three rows without scrolling" {
  set_time_limit(2m)
  play(() => {
    all = founded()
    hand_in(all.ann, "Felis catus, GCA_000181335.4\nLynx pardinus, GCA_900661375.1")
    all.accept(all.ann, "Felis catus")
    draft(all.ann, "Mus musculus, GCA_000001635.9\nCanis lupus")
    tab = all.ann.open_tab("/lists")
    for (width, height) in [(390, 740), (360, 740)] {
      tab.resize(width, height)
      third = tab.bounding_boxes(css("tbody tr"))[2]
      expect third.y + third.height <= tab.bounding_box(css("header nav")).y
      expect not tab.overflows_horizontally(css("main"))
    }
  })
}
