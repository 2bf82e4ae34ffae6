// Each screen shows a line under its current name, with what its lab wrote.
import csv
import test_tabs { BrowserTab, css }
import server/scenarios { wait }
import ./bare
import ./consortium { five_cats, founded, hand_in, names_shown, points }
import ./main { play }
import ./register
import ./tree_edits

with scenarios, test_tabs

test "a synonym mends a forgotten tag, and the download has both names" {
  play(() => {
    all = founded(five_cats)
    rows = "Rosales, Moraceae, Morus [plant]\nSuliformes, Sulidae, Morus"
    _ = all.curator.send(Server.tree_edits.add_rows(rows))
    all.hand_in_and_accept(all.ann, "Morus alba")
    all.hand_in_and_accept(all.bo, "Morus bassanus")
    expect points(all) == (100, 3)
    all.record_synonym("Morus alba", "Morus [plant] alba")
    expect points(all) == (100, 100)
    expect all.bo.send(Server.bare.openings()).map(it => it.name) == ["Carnivora"]
    sheet = csv.rows(all.bo.send(Server.register.as_csv()), ',')
    expect sheet.map(row => "{row[0]}|{row[1]}|{row[9..].join("|")}") == [
      "Species|Order|Written as",
      "Morus [plant] alba|Rosales|Morus alba",
      "Morus bassanus|Suliformes|Morus bassanus",
    ]
  })
}

test "a line's namesakes, and the genus that it waits for, are those of its current name" {
  play(() => {
    all = founded(five_cats)
    all.curator.send(Server.tree_edits.place_genus("Morus", "Suliformes", "Sulidae"))
    hand_in(all.ann, "Felis alba")
    all.record_synonym("Felis alba", "Morus [plant] alba")
    (list, queue) = (all.ann.open_tab("/lists"), all.curator.open_tab("/review"))
    for tab in [list, copy queue] {
      expect tab.texts(css(".latin ~ small")) == [
        "written as Felis alba",
        "Its genus isn't in the tree yet",
        "Another genus has this name: Morus, in Suliformes › Sulidae",
      ]
    }

    queue.click("Place the genus of Felis alba")
    expect queue.texts(css("dialog h2")) == ["Place Morus [plant] in the tree"]
  })
}

test "two accepted lines of one list that share a name are both shown" {
  play(() => {
    all = founded(five_cats)
    hand_in(all.ann, "Felis concolor\nPuma concolor")
    all.record_synonym("Felis concolor", "Puma concolor")
    queue = all.curator.open_tab("/review")
    queue.click("Accept Kew, Q1 2027")
    expect queue.has_text(css("dialog"), "Puma concolor (written as Felis concolor) and Puma")
    queue.click("Accept them")

    tab = all.bo.open_tab("/species?sort=handed_in")
    expect names_shown(tab) == ["Puma concolor", "written as Felis concolor", "Puma concolor"]
    expect tab.texts(css(".earning b")) == ["100", "0"]
    tab.visit("/species?search=Fe-lis")
    expect names_shown(tab) == ["Puma concolor", "written as Felis concolor"]
    tab.visit("/tree?branch={all.branch("Puma").id}")
    expect names_shown(tab) == ["Puma concolor", "written as Felis concolor", "Puma concolor"]
  })
}
