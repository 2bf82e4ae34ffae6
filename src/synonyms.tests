import calls { Seen }
import test_tabs { BrowserTab, css, role }
import server/scenarios { anonymous, kill, start, wait }
import ./account { joined }
import ./consortium {
  five_cats, founded, hand_in, history_size, line_of, lines_of, names_shown, points,
}
import ./main { play }
import ./synonym_edits { Typed }
import ./synonym_uses

with scenarios, test_tabs

fn rows(tab: BrowserTab) -> List<Text> { tab.texts(css("td :is(.latin, small)")) }

test "the curator is shown what a synonym would do, both before recording it and before removing it" {
  play(() => {
    all = founded(five_cats)
    all.hand_in_and_accept(all.ann, "Felis concolor")
    for species in ["Puma concolor", "Felis catus"] { all.hand_in_and_accept(all.bo, species) }
    tab = all.curator.open_tab("/synonyms")
    expect tab.is_visible("No synonyms have been recorded.")
    tab.click("Record a synonym")
    tab.type("Old name", "Felis concolor")
    tab.type("Stands for", "Lynx concolor")
    tab.click("Preview")
    expect tab.texts(css("dialog summary")) == ["Sanger +7"]
    tab.type("Stands for", "Puma concolor")
    expect tab.count(css("dialog summary")) == 0 and tab.count(role(:button, "Record")) == 0
    tab.click("Preview")
    expect tab.texts(css("dialog summary")) == ["Sanger −3"] and points(all) == (100, 13)
    tab.click("Record")
    expect rows(tab) == ["Felis concolor", "Puma concolor"] and points(all) == (100, 10)

    tab.click("Remove the synonym of Felis concolor")
    expect tab.texts(css("dialog summary")) == ["Sanger +3"] and points(all) == (100, 10)
    tab.click("Remove it")
    expect rows(tab).is_empty() and tab.count(css("dialog")) == 0 and points(all) == (100, 13)
  })
}

test "the curator mends a paste that's refused, and it's recorded once, whatever the network does" {
  play(() => {
    all = founded(five_cats)
    tab = all.curator.open_tab("/synonyms")
    (field, chain) = (css("textarea"), "Uncia uncia, Panthera uncia\nFelis uncia, Uncia uncia")
    tab.click("Paste synonyms")
    tab.type(field, "{chain}\nPanthera uncia, Felis uncia")
    tab.click("Preview")
    expect tab.is_visible("Line 3: That would lead Panthera uncia back to itself.")
    expect tab.is_disabled("Record")
    tab.type(field, chain)
    tab.click("Preview")
    expect tab.is_visible("It adds 2 new synonyms.")
    expect tab.is_visible("No change to anyone's credit.")
    tab.set_network(each(:ok, :lost_reply(1), :repeat(5s)))
    tab.click("Record")
    wait(45s)
    expect rows(tab) == [
      "Felis uncia",
      "Uncia uncia",
      "which is now Panthera uncia",
      "Uncia uncia",
      "Panthera uncia",
    ]

    tab.click("Paste synonyms")
    expect tab.value(field) == ""
    tab.type(field, chain)
    tab.click("Preview")
    expect tab.is_visible("That's all recorded already.") and tab.is_disabled("Record")
    expect history_size(all) == 1
  })
}

test "after a restart, a lab finds a synonym by either name, and outsiders see none" {
  play(() => {
    all = founded(five_cats)
    _ = all.paste_synonyms("Felis concolor, Puma concolor\nUncia un-cia, Panthera uncia")
    kill()
    start([])
    tab = all.bo.open_tab("/synonyms?sort=new_name")
    expect rows(tab) == ["Uncia un-cia", "Panthera uncia", "Felis concolor", "Puma concolor"]
    for word in ["felis", "Puma con-color"] {
      tab.type("Search", word)
      wait(2s)
      expect rows(tab) == ["Felis concolor", "Puma concolor"]
    }

    expect not tab.is_visible("Record a synonym") and not tab.is_visible("Paste synonyms")
    expect not tab.is_visible("Remove the synonym of Felis concolor")

    (typed, puma) = (Typed.single("Felis leo", "Panthera leo"), all.synonym("Felis concolor"))
    for reply in [
      all.bo.post_call(Server.synonym_edits.record(typed)),
      all.bo.post_call(Server.synonym_edits.preview_record(typed)),
      all.bo.post_call(Server.synonym_edits.remove(Seen.of(puma))),
      all.bo.post_call(Server.synonym_edits.preview_remove(puma.id)),
      all.bo.post_call(Server.synonym_uses.lines(puma.id)),
    ] {
      expect reply.status() == 403
    }

    for (outsider, status) in [(anonymous(), 401), (joined("mal"), 403)] {
      expect outsider.post_call(Server.synonyms.list(Query {})).status() == status
      expect not outsider.open_tab("/synonyms").received_text().contains("Puma concolor")
    }
  })
}

test "the synonyms sort from Z to A by either name" {
  play(() => {
    all = founded(five_cats)
    all.record_synonym("Felis concolor", "Puma concolor")
    all.record_synonym("Felis uncia", "Panthera uncia")
    all.record_synonym("Leo leo", "Panthera leo")
    tab = all.bo.open_tab("/synonyms?sort=-old_name")
    expect tab.texts(css("td:first-child")) == ["Leo leo", "Felis uncia", "Felis concolor"]
    for _ in 0..2 { tab.click(css("th button", showing: "Stands for")) }
    expect tab.texts(css("td:first-child")) == ["Felis concolor", "Felis uncia", "Leo leo"]
  })
}

test "the curator mends a misspelling from its row in the queue, and the line keeps its priority" {
  play(() => {
    all = founded(five_cats)
    hand_in(all.ann, "Lnyx pardinus")
    wait(1h)
    all.hand_in_and_accept(all.bo, "Lynx pardinus")
    line = line_of(all.ann, "Lnyx pardinus")
    tab = all.curator.open_tab("/review")
    tab.click("Record a synonym for Lnyx pardinus")
    tab.type("Stands for", "Lynx pardinus")
    tab.click("Preview")
    expect tab.is_visible("No change to anyone's credit.")
    tab.click("Record")
    expect points(all) == (0, 100) and lines_of(all.ann) == [line] and history_size(all) == 2
    expect all.bo.open_tab("/history").texts(css(".stories h2"))[0]
      == "Curator recorded that Lnyx pardinus stands for Lynx pardinus"
    for screen in [copy tab, all.ann.open_tab("/lists")] {
      expect names_shown(screen) == ["Lynx pardinus", "written as Lnyx pardinus"]
      expect screen.texts(css(".forecast b")) == ["100"]
      expect screen.has_text(css("tbody"), "9:00 AM")
    }

    tab.click("Accept Lnyx pardinus")
    expect points(all) == (100, 0)
    expect all.remove_synonym("Lnyx pardinus") fails e and e.message.starts_with("Lnyx isn't in")
    all.reopen(all.ann, "Lnyx pardinus")
    all.remove_synonym("Lnyx pardinus")
    expect all.synonyms().is_empty() and points(all) == (0, 100)
  })
}

test "a synonym from a waiting, returned or accepted line starts at its current name" {
  play(() => {
    all = founded(five_cats)
    hand_in(all.ann, "Felis uncia")
    all.record_synonym("Felis uncia", "Uncia uncia")
    address = each("/review", "/review?pile=returned", "/species")
    if address == "/species" { all.accept(all.ann, "Felis uncia") }
    if address.ends_with("returned") { all.send_back(all.ann, "Felis uncia") }
    lines = lines_of(all.ann)
    tab = all.curator.open_tab(address)
    tab.click("Record a synonym for Felis uncia")
    expect tab.value("Old name") == "Uncia uncia"
    tab.type("Stands for", "Panthera uncia")
    tab.click("Preview")
    tab.click("Record")
    expect names_shown(tab) == ["Panthera uncia", "written as Felis uncia"]
    expect lines_of(all.ann) == lines
    expect not all.ann.open_tab("/species").is_visible("Record a synonym for Felis uncia")
  })
}

test "what's typed for one line's synonym doesn't come back for another's" {
  play(() => {
    all = founded(five_cats)
    hand_in(all.ann, "Felis uncia\nFelis concolor")
    tab = all.curator.open_tab("/review")
    tab.click("Record a synonym for Felis uncia")
    tab.type("Old name", "Uncia uncia")
    tab.type("Stands for", "Panthera uncia")
    if each(false, true) { tab.reload() } else { tab.click("Cancel") }
    tab.click("Record a synonym for Felis concolor")
    expect (tab.value("Old name"), tab.value("Stands for")) == ("Felis concolor", "")
  })
}
