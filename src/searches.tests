// A search mustn't say that a species isn't there when it is.
import calls { Seen }
import random
import test_tabs { BrowserTab, css }
import extra/data_table { Query }
import server/scenarios { wait }
import ./consortium {
  draft, drafts_of, five_cats, founded, four_orders, hand_in, lines_of, names_shown,
}
import ./lists
import ./main { play }
import ./register
import ./review
import ./synonyms
import ./tree_edits

with scenarios, test_tabs

// The first name in each row that a search finds.
fn found_by(tab: BrowserTab, search: Str) -> List<Text> {
  tab.type("Search", search)
  wait(2s)
  tab.texts(css("td:first-child :is(.latin, .branch-link)"))
}

test "an accepted species is found with hyphens that it lacks, and by its synonyms" {
  play(() => {
    all = founded(four_orders)
    all.hand_in_and_accept(all.ann, "Echinochloa crusgalli")
    all.hand_in_and_accept(all.ann, "Puma concolor")
    hand_in(all.ann, "Puma yagouaroundi")
    all.record_synonym("Felis couguar", "Felis concolor")
    all.record_synonym("Felis concolor", "Puma concolor")
    all.record_synonym("Felis yagouaroundi", "Puma yagouaroundi")
    tab = all.bo.open_tab("/species")
    expect found_by(tab, "Echinochloa crus-galli") == ["Echinochloa crusgalli"]
    for search in ["Felis", "Felis yagouaroundi"] { expect found_by(tab, search).is_empty() }
    for (filter, found) in [("lab:{all.sanger}", List<Text>()), ("", ["Puma concolor"])] {
      tab.visit("/species?filter={filter}")
      for search in ["felis  COUGUAR", "Felis con-color"] { expect found_by(tab, search) == found }
    }

    all.remove_synonym("Felis couguar")
    expect found_by(tab, "Felis couguar").is_empty()
  })
}

test "an accepted species is found by its own name or its family's, typed with hyphens" {
  play(() => {
    all = founded()
    all.curator.send(Server.tree_edits.place_genus("Puma", "Carnivora", "Felidae"))
    all.hand_in_and_accept(all.ann, "Puma con-color")
    all.move_branch("Puma", "Canidae")
    for (search, count) in [("pu-ma con-color", 1), ("Cani-dae", 1), ("Fe-lis", 0)] {
      expect all.bo.send(Server.register.list(Query { search })).page.total == count
    }
  })
}

test "a search finds a line by either name, wherever it's listed" {
  play(() => {
    all = founded(five_cats)
    hand_in(all.ann, "Felis concolor\nLynx lynx")
    all.record_synonym("Felis concolor", "Puma concolor")
    address = each("/lists", "/review?pile=returned", "/species")
    for species in ["Felis concolor", "Lynx lynx"] {
      if address == "/species" { all.accept(all.ann, species) }
      if address.starts_with("/review") { all.send_back(all.ann, species) }
    }

    tab = if address == "/lists" {
      all.ann.open_tab(address)
    } else {
      all.curator.open_tab(address)
    }

    for word in ["Felis", "Puma"] {
      tab.type("Search", word)
      wait(2s)
      expect names_shown(tab) == ["Puma concolor", "written as Felis concolor"]
    }
  })
}

test "a lab's list and the returned lines are searched with or without hyphens" {
  play(() => {
    all = founded(four_orders)
    draft(all.ann, "Pseudo-nitzschia multiseries\nEchinochloa crus-galli")
    tab = if each(false, true) {
      all.ann.send(Server.lists.hand_in(drafts_of(all.ann)))
      all.send_back(all.ann, "Pseudonitzschia multiseries")
      all.send_back(all.ann, "Echinochloa crus-galli")
      all.curator.open_tab("/review?pile=returned")
    } else {
      all.ann.open_tab("/lists")
    }

    expect found_by(tab, "Pseudo-nitzschia") == ["Pseudonitzschia multiseries"]
    for search in ["crusgalli", "crus-galli"] {
      expect found_by(tab, search) == ["Echinochloa crus-galli"]
    }
  })
}

test "a bare order is found by a genus that's typed with its hyphen" {
  play(() => {
    tab = founded(four_orders).ann.open_tab("/bare")
    expect found_by(tab, "Pseudo-nitzschia") == ["Bacillariales"]
  })
}

test "a synonym's old name is found however it's spaced, but only as the whole search" {
  play(() => {
    all = founded(four_orders)
    all.hand_in_and_accept(all.ann, "Echinochloa crus-galli")
    all.record_synonym("Panicum [plant] crusgalli", "Echinochloa crusgalli")
    tab = all.bo.open_tab("/species")
    for search in ["Panicum [plant] crus galli", "Panicum[plant]-crus\u{2011}galli"] {
      expect found_by(tab, search) == ["Echinochloa crus-galli"]
    }

    for search in [
      "Panicum crusgalli",
      "Panicum [plant] crus",
      "Panicum [plant] crusgalli Poales",
    ] {
      expect found_by(tab, search).is_empty()
    }
  })
}

test "the synonyms and the accepted species are both searched without accents or hyphens" {
  play(() => {
    all = founded(five_cats)
    all.hand_in_and_accept(all.ann, "Puma concolor")
    all.record_synonym("Felis concolor", "Puma concolor")
    expect found_by(all.bo.open_tab("/synonyms"), "cón-color") == ["Felis concolor"]
    expect found_by(all.bo.open_tab("/species"), "cón-color") == ["Puma concolor"]
  })
}

test "a search of the synonyms may have 20,000 bytes, and no more" {
  play(() => {
    all = founded(five_cats)
    all.record_synonym("Felis concolor", "Puma concolor")
    expect all.bo.send(Server.synonyms.list(Query { search: "a".repeat(20_000) })).total == 0
    expect all.bo.send(Server.synonyms.list(Query { search: "a".repeat(20_001) })) fails e
      and e.message == "That search is too long."
  })
}

test "what a search with hyphens finds can be filtered, sorted and paged" {
  play(() => {
    ann = founded(four_orders).ann
    names = List.filled_by(26, i => "Pseudonitzschia a{Char('a' + u8(i))}")
    hand_in(ann, "Pseudonitzschia waiting")
    draft(ann, "Felis catus\n{names.reversed().join("\n")}")
    tab = ann.open_tab("/lists")
    tab.click("Filter by Status")
    tab.click(css("label", showing: "Draft"))
    tab.press("escape")
    tab.click(css("th button", showing: "Species"))
    expect found_by(tab, "Pseudo-nitzschia") == names[..25]
    tab.click("Next page")
    expect tab.texts(css(".latin")) == ["Pseudonitzschia az"]
  })
}

// ## Any part of any name, with hyphens anywhere, in every table that has Latin names

// `names` has the Latin names that a row is found by, without hyphens. Hyphens in `other` count.
data Findable { label: Text, names: Text, other: Text = "" }

const pasted_lines = """
  Echinochloa crus-galli, ZQ-1
  Pseudo-nitzschia multi-se-ries, ZQ1
  Felis con-color, ZQ-12
  """

const line_rows: List<Findable> = [
  Findable { label: "Echinochloa crus-galli", names: "echinochloa crusgalli", other: "zq-1" },
  Findable {
    label: "Pseudonitzschia multi-se-ries",
    names: "pseudonitzschia multiseries",
    other: "zq1",
  },
  Findable { label: "Puma cou-guar", names: "puma couguar felis concolor", other: "zq-12" },
]

const paths: List<Text> = ["poales poaceae", "bacillariales bacillariaceae", "carnivora felidae"]

const bare_rows: List<Findable> = [
  Findable { label: "Sirenia", names: "sirenia dugong" },
  Findable { label: "Felis", names: "felis carnivora felidae" },
]

// Returns a tab on that screen, and the rows that it has.
fn open_table(screen: Str) -> (BrowserTab, List<Findable>) {
  all = founded(four_orders)
  all.record_synonym("Felis con-color", "Puma cou-guar")
  hand_in(all.ann, pasted_lines)
  seen = Seen.of(lines_of(all.ann))
  if screen == "/lists" { return (all.ann.open_tab(screen), line_rows) }
  if screen == "/review?pile=returned" {
    all.curator.send(Server.review.send_back(seen, "Not ZQ-1"))
    return (all.curator.open_tab(screen), line_rows.map(it => Findable { ..it, other: "zq-1" }))
  }

  all.curator.send(Server.review.accept(seen))
  rows: List<Findable> = match screen {
    "/bare" => bare_rows
    "/synonyms" => [Findable { label: "Felis con-color", names: line_rows[2].names }]
    else =>
      List.filled_by(3, i => Findable { ..line_rows[i], names: "{line_rows[i].names} {paths[i]}" })
  }

  (all.bo.open_tab(screen), rows)
}

// Four or more letters of one of the names, which no status, lab or date has.
fn part_of(names: Str, edit rng: random.Rng) -> Text {
  words = names.words().list()
  word = words[rng.below(words.size)]
  start = rng.below(word.size - 3)
  word[start..start + 4 + rng.below(word.size - start - 3)]
}

// The second is the hyphen that comes with a name that's copied from a paper.
fn with_hyphens(word: Str, edit rng: random.Rng) -> Text {
  var typed = ""
  for at in 0..=word.size {
    if rng.below(6) == 0 {
      typed.add(if rng.below(3) > 0 { "-" } else { "\u{2010}" })
    }

    if at < word.size { typed.add(word[at..at + 1]) }
  }

  typed
}

test "a search ignores the hyphens in Latin names, and no others" {
  set_time_limit(5m)
  play(() => {
    (tab, rows) =
      open_table(each("/species", "/lists", "/review?pile=returned", "/bare", "/synonyms"))
    var rng = random.new(u64(each(0..4)))
    for _ in 0..12 {
      names = rows[rng.below(rows.size)].names
      parts = List.filled_by(1 + rng.below(2), _ => part_of(names, edit rng))
      other = ["", "", "", "zq-1", "zq1"][rng.below(5)]
      search = "{parts.map(part => with_hyphens(part, edit rng)).join(" ")} {other}"
      wanted = rows.filter(
        row => parts.all(part => row.names.contains(part)) and row.other.contains(other)
      )
      expect found_by(tab, search).sorted() == wanted.map(row => row.label).sorted()
    }
  })
}
