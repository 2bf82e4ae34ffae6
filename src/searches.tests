// A search mustn't say that a species isn't there when it is.
import test_tabs { BrowserTab, css }
import server/scenarios { wait }
import ./consortium { draft, drafts_of, founded, four_orders, hand_in }
import ./lists
import ./main { play }

with scenarios, test_tabs

// The first name in each row that a search finds.
fn found_by(tab: BrowserTab, search: Str) -> List<Text> {
  tab.type("Search", search)
  wait(2s)
  tab.texts(css("td:first-child :is(.latin, .branch-link)"))
}

test "an accepted species is found with hyphens that it lacks, and by its synonyms" {
  play(() => {
    all = founded(four_orders)
    all.hand_in_and_accept(all.ann, "Echinochloa crusgalli")
    all.hand_in_and_accept(all.ann, "Puma concolor")
    hand_in(all.ann, "Puma yagouaroundi")
    all.record("Felis couguar", "Felis concolor")
    all.record("Felis concolor", "Puma concolor")
    all.record("Felis yagouaroundi", "Puma yagouaroundi")
    tab = all.bo.open_tab("/species")
    expect found_by(tab, "Echinochloa crus-galli") == ["Echinochloa crusgalli"]
    for search in ["Felis", "Felis yagouaroundi"] { expect found_by(tab, search).is_empty() }
    for (filter, found) in [("lab:{all.sanger}", List<Text>()), ("", ["Puma concolor"])] {
      tab.visit("/species?filter={filter}")
      for search in ["felis  COUGUAR", "Felis con-color"] { expect found_by(tab, search) == found }
    }

    all.remove_synonym("Felis couguar")
    expect found_by(tab, "Felis couguar").is_empty()
  })
}

test "a lab's list and the returned lines are searched with or without hyphens" {
  play(() => {
    all = founded(four_orders)
    draft(all.ann, "Pseudo-nitzschia multiseries\nEchinochloa crus-galli")
    tab = if each(false, true) {
      all.ann.send(Server.lists.hand_in(drafts_of(all.ann)))
      all.send_back(all.ann, "Pseudonitzschia multiseries")
      all.send_back(all.ann, "Echinochloa crus-galli")
      all.curator.open_tab("/review?pile=returned")
    } else {
      all.ann.open_tab("/lists")
    }

    expect found_by(tab, "Pseudo-nitzschia") == ["Pseudonitzschia multiseries"]
    for search in ["crusgalli", "crus-galli"] {
      expect found_by(tab, search) == ["Echinochloa crus-galli"]
    }
  })
}

test "a bare order is found by a genus that's typed with its hyphen" {
  play(() => {
    tab = founded(four_orders).ann.open_tab("/bare")
    expect found_by(tab, "Pseudo-nitzschia") == ["Bacillariales"]
  })
}
