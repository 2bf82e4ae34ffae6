import calls { Seen }
import test_tabs { BrowserTab, css, role }
import server/scenarios { anonymous, becomes_true, kill, start, wait }
import ./account { joined }
import ./consortium { five_cats, founded }
import ./credit { points }
import ./main { play }
import ./synonym_edits { Typed, history_size }

with scenarios, test_tabs

fn rows(tab: BrowserTab) -> List<Text> { tab.texts(css("td :is(.latin, small)")) }

test "the curator is shown what a synonym would do, both before recording it and before removing it" {
  play(() => {
    all = founded(five_cats)
    all.hand_in_and_accept(all.ann, "Felis concolor")
    for species in ["Puma concolor", "Felis catus"] { all.hand_in_and_accept(all.bo, species) }
    tab = all.curator.open_tab("/synonyms")
    expect tab.is_visible("No synonyms have been recorded.")
    tab.click("Record a synonym")
    tab.type("Old name", "Felis concolor")
    tab.type("Stands for", "Lynx concolor")
    tab.click("Preview")
    expect tab.texts(css("dialog summary")) == ["Sanger +7"]
    tab.type("Stands for", "Puma concolor")
    expect tab.count(css("dialog summary")) == 0 and tab.count(role(:button, "Record")) == 0
    tab.click("Preview")
    expect tab.texts(css("dialog summary")) == ["Sanger −3"] and points(all) == (100, 13)
    tab.click("Record")
    expect rows(tab) == ["Felis concolor", "Puma concolor"] and points(all) == (100, 10)

    tab.click("Remove the synonym of Felis concolor")
    expect tab.texts(css("dialog summary")) == ["Sanger +3"] and points(all) == (100, 10)
    tab.click("Remove it")
    expect rows(tab).is_empty() and tab.count(css("dialog")) == 0 and points(all) == (100, 13)
  })
}

test "the curator mends a paste that's refused, and it's recorded once, whatever the network does" {
  play(() => {
    all = founded(five_cats)
    tab = all.curator.open_tab("/synonyms")
    (field, chain) = (css("textarea"), "Uncia uncia, Panthera uncia\nFelis uncia, Uncia uncia")
    tab.click("Paste synonyms")
    tab.type(field, "{chain}\nPanthera uncia, Felis uncia")
    tab.click("Preview")
    expect tab.is_visible("Line 3: That would lead Panthera uncia back to itself.")
    expect tab.is_disabled("Record")
    tab.type(field, chain)
    tab.click("Preview")
    expect tab.is_visible("It adds 2 new synonyms.")
    expect tab.is_visible("No change to anyone's credit.")
    tab.set_network(each(:ok, :lost_reply(1), :repeat(5s)))
    tab.click("Record")
    wait(45s)
    expect rows(tab) == [
      "Felis uncia",
      "Uncia uncia",
      "which is now Panthera uncia",
      "Uncia uncia",
      "Panthera uncia",
    ]

    tab.click("Paste synonyms")
    expect tab.value(field) == ""
    tab.type(field, chain)
    tab.click("Preview")
    expect tab.is_visible("That's all recorded already.") and tab.is_disabled("Record")
    expect history_size(all) == 1
  })
}

test "a preview follows what's accepted while it's open" {
  play(() => {
    all = founded(five_cats)
    all.record("Lnyx pardinus", "Lynx pardinus")
    tab = all.curator.open_tab("/synonyms")
    tab.click("Remove the synonym of Lnyx pardinus")
    expect tab.is_enabled("Remove it")
    all.hand_in_and_accept(all.ann, "Lnyx pardinus")
    expect becomes_true(15s, () => tab.is_disabled("Remove it"))
    expect tab.has_text(css("dialog"), "Lnyx isn't in the tree")
  })
}

test "after a restart, a lab finds a synonym by either name, and outsiders see none" {
  play(() => {
    all = founded(five_cats)
    _ = all.paste_synonyms("Felis concolor, Puma concolor\nUncia un-cia, Panthera uncia")
    kill()
    start([])
    tab = all.bo.open_tab("/synonyms?sort=new_name")
    expect rows(tab) == ["Uncia un-cia", "Panthera uncia", "Felis concolor", "Puma concolor"]
    for word in ["felis", "Puma con-color"] {
      tab.type("Search", word)
      wait(2s)
      expect rows(tab) == ["Felis concolor", "Puma concolor"]
    }

    expect not tab.is_visible("Record a synonym") and not tab.is_visible("Paste synonyms")
    expect not tab.is_visible("Remove the synonym of Felis concolor")

    (typed, puma) = (Typed.single("Felis leo", "Panthera leo"), all.synonym("Felis concolor"))
    for reply in [
      all.bo.post_call(Server.synonym_edits.record(typed)),
      all.bo.post_call(Server.synonym_edits.preview_record(typed)),
      all.bo.post_call(Server.synonym_edits.remove(Seen.of(puma))),
      all.bo.post_call(Server.synonym_edits.preview_remove(puma.id)),
    ] {
      expect reply.status() == 403
    }

    for (outsider, status) in [(anonymous(), 401), (joined("mal"), 403)] {
      expect outsider.post_call(Server.synonyms.list(Query {})).status() == status
      expect not outsider.open_tab("/synonyms").received_text().contains("Puma concolor")
    }
  })
}
