import calls { Edit, Seen }
import test_tabs { BrowserTab, css }
import server/scenarios { TestClient, becomes_true, wait }
import ./consortium {
  Consortium, draft, draft_edit, five_cats, founded, hand_in, line_of, lines_of,
}
import ./lists
import ./main { play }
import ./review
import ./sample_names { numbered }

with scenarios, test_tabs

// Each row's old name and its number of lines.
fn counts(tab: BrowserTab) -> List<Text> {
  numbers = tab.texts(css("tbody td:nth-child(3)"))
  names = tab.texts(css("tbody td:first-child"))
  List.filled_by(names.size, i => "{names[i]} {numbers[i]}")
}

fn counts_for(reader: TestClient) -> List<Text> {
  tab = reader.open_tab("/synonyms")
  found = counts(tab)
  tab.close()
  found
}

fn expect_everyone_to_see(all: Consortium, expected: [Text]) {
  for reader in [copy all.curator, copy all.ann, copy all.bo] {
    expect counts_for(reader) == expected
  }
}

// What the open dialog says of the lines.
fn uses_in(tab: BrowserTab) -> List<Text> { tab.texts(css(".uses :is(h3, li, p:not(.muted))")) }

fn dialog_for(all: Consortium, old_name: Str) -> List<Text> {
  tab = all.curator.open_tab("/synonyms")
  tab.click("Remove the synonym of {old_name}")
  found = uses_in(tab)
  tab.close()
  found
}

fn accept_list(all: Consortium, member: TestClient, text: Str, quarter: Quarter) {
  hand_in(member, text, quarter)
  all.curator.send(Server.review.accept(Seen.of(lines_of(member, quarter))))
}

test "a line counts if its lab wrote the old name, even as a repeat in another quarter" {
  play(() => {
    all = founded(five_cats)
    all.record_synonym("Felis concolor", "Puma concolor")
    expect_everyone_to_see(all, ["Felis concolor 0"])
    expect dialog_for(all, "Felis concolor") == ["No line uses it"]
    all.hand_in_and_accept(all.ann, "Felis concolor")
    all.hand_in_and_accept(all.bo, "Puma concolor")
    expect_everyone_to_see(all, ["Felis concolor 1"])
    accept_list(all, all.bo, "Felis con-color", Quarter { year: 2026, number: 4 })
    expect_everyone_to_see(all, ["Felis concolor 2"])
    expect dialog_for(all, "Felis concolor") == [
      "2 lines use it",
      "Felis concolor Kew · Q1 2027 Accepted",
      "Felis con-color Sanger · Q4 2026 Accepted",
    ]
  })
}

test "a line uses each synonym on its way, until one before it is removed" {
  play(() => {
    all = founded(five_cats)
    _ = all.paste_synonyms("Felis uncia, Uncia uncia\nUncia uncia, Panthera uncia")
    all.hand_in_and_accept(all.ann, "Felis uncia")
    all.hand_in_and_accept(all.bo, "Uncia uncia")
    tab = all.curator.open_tab("/synonyms")
    expect counts(tab) == ["Felis uncia 1", "Uncia uncia 2"]
    expect dialog_for(all, "Uncia uncia") == [
      "2 lines use it",
      "Felis uncia Kew · Q1 2027 Accepted",
      "Uncia uncia Sanger · Q1 2027 Accepted",
    ]

    tab.click("Remove the synonym of Felis uncia")
    expect uses_in(tab) == ["1 line uses it", "Felis uncia Kew · Q1 2027 Accepted"]
    tab.click("Remove it")
    expect counts(tab) == ["Uncia uncia 1"]
  })
}

test "a waiting or returned line counts for the curator and its own lab, but not for a rival" {
  play(() => {
    all = founded(five_cats)
    hand_in(all.ann, "Lnyx pardinus")
    all.record_synonym("Lnyx pardinus", "Lynx pardinus")
    tab = all.curator.open_tab("/synonyms")
    for status in ["Waiting", "Returned"] {
      if status == "Returned" { all.send_back(all.ann, "Lnyx pardinus") }
      tab.reload()
      expect counts(tab) == ["Lnyx pardinus 1"] and counts_for(all.ann) == ["Lnyx pardinus 1"]
      expect counts_for(all.bo) == ["Lnyx pardinus 0"]
      tab.click("Remove the synonym of Lnyx pardinus")
      expect tab.is_visible("No change to anyone's credit.") and tab.is_enabled("Remove it")
      expect uses_in(tab) == ["1 line uses it", "Lnyx pardinus Kew · Q1 2027 {status}"]
      tab.click("Cancel")
    }

    all.ann.send(Server.lists.remove(Seen.of(lines_of(all.ann))))
    expect becomes_true(15s, () => counts(tab) == ["Lnyx pardinus 0"])
    expect_everyone_to_see(all, ["Lnyx pardinus 0"])
  })
}

test "a draft counts for its own lab alone, until it's corrected" {
  play(() => {
    all = founded(five_cats)
    all.record_synonym("Felis concolor", "Puma concolor")
    draft(all.ann, "Felis concolor")
    expect counts_for(all.ann) == ["Felis concolor 1"]
    expect counts_for(all.bo) == ["Felis concolor 0"]
    expect counts_for(all.curator) == ["Felis concolor 0"]
    expect dialog_for(all, "Felis concolor") == ["No line uses it"]
    line = line_of(all.ann, "Felis concolor")
    _ = all.ann.send(draft_edit(line, species: "Puma concolor"))
    expect_everyone_to_see(all, ["Felis concolor 0"])
  })
}

const four_synonyms = """
  Uncia uncia, Panthera uncia
  Felis pardus, Panthera pardus
  Felis concolor, Puma concolor
  Felis lynx, Lynx lynx
  """

test "the column sorts either way, and with a search, and equal counts always go from A to Z" {
  play(() => {
    all = founded(five_cats)
    _ = all.paste_synonyms(four_synonyms)
    for name in ["Felis pardus", "Felis lynx", "Uncia uncia"] {
      all.hand_in_and_accept(all.ann, name)
    }

    all.hand_in_and_accept(all.bo, "Uncia uncia")
    tab = all.bo.open_tab("/synonyms")
    tab.click("Lines")
    expect tab.address() == "/synonyms?sort=lines"
    expect counts(tab) == ["Felis concolor 0", "Felis lynx 1", "Felis pardus 1", "Uncia uncia 2"]
    tab.click("Lines")
    expect counts(tab) == ["Uncia uncia 2", "Felis lynx 1", "Felis pardus 1", "Felis concolor 0"]
    tab.type("Search", "Panthera")
    wait(2s)
    expect counts(tab) == ["Uncia uncia 2", "Felis pardus 1"]
  })
}

test "the column sorts across pages, and a search leaves each number as it was" {
  play(() => {
    all = founded(five_cats)
    _ = all.paste_synonyms(List.filled_by(30, n => "{numbered(n)}, {numbered(n + 1)}").join("\n"))
    all.record_synonym("Felis concolor", "Puma concolor")
    all.hand_in_and_accept(all.ann, numbered(0))
    all.hand_in_and_accept(all.bo, numbered(28))
    tab = all.bo.open_tab("/synonyms")
    expect counts(tab) == List.filled_by(25, n => "{numbered(n)} 1")
    tab.visit("/synonyms?sort=-lines")
    expect counts(tab)[..3] == ["{numbered(28)} 2", "{numbered(29)} 2", "{numbered(0)} 1"]
    tab.visit("/synonyms?sort=lines")
    expect counts(tab)[..2] == ["Felis concolor 0", "{numbered(0)} 1"]
    tab.visit("/synonyms?sort=lines&page=2")
    expect counts(tab)[3..] == ["{numbered(27)} 1", "{numbered(28)} 2", "{numbered(29)} 2"]
    tab.visit("/synonyms?search={numbered(30).cut(' ').1 else ""}")
    expect counts(tab) == ["{numbered(29)} 2"]
  })
}

test "the dialog names ten lines, by lab and then quarter, and says how many more there are" {
  play(() => {
    all = founded(five_cats)
    all.record_synonym("Felis concolor", "Puma concolor")
    quarters = List.filled_by(6, n => Quarter { year: 2025 + (n + 2) / 4, number: 1 + (n + 2) % 4 })
    for member in [copy all.bo, copy all.ann] {
      for quarter in quarters.reversed() { accept_list(all, member, "Felis concolor", quarter) }
    }

    named = ["Kew", "Sanger"].flat_map(
      lab => quarters.map(it => "Felis concolor {lab} · {it.label()} Accepted")
    )
    expect named[0].contains("Kew · Q3 2025") and named[9].contains("Sanger · Q2 2026")
    expect counts_for(all.curator) == ["Felis concolor 12"]
    expect dialog_for(all, "Felis concolor") == ["12 lines use it"] + named[..10] + ["And 2 more."]

    for line in quarters[4..].flat_map(quarter => lines_of(all.bo, quarter)) {
      all.curator.send(Server.review.reopen(Seen.of(line)))
      all.bo.send(Server.lists.remove(Seen.of(lines_of(all.bo, line.quarter))))
    }

    expect dialog_for(all, "Felis concolor") == ["10 lines use it"] + named[..10]
  })
}

test "labs go by their names, whatever the case or accents, and one list's lines by theirs" {
  play(() => {
    all = founded(five_cats)
    hand_in(all.ann, "Uncia uncia\nFelis uncia")
    hand_in(all.bo, "Uncia uncia")
    _ = all.paste_synonyms("Felis uncia, Uncia uncia\nUncia uncia, Panthera uncia")
    name = each("broad", "École")
    _ = all.curator.send(Server.labs.rename(all.sanger, Edit.of("Sanger", name)))
    expect dialog_for(all, "Uncia uncia")[1..] == [
      "Uncia uncia {name} · Q1 2027 Waiting",
      "Felis uncia Kew · Q1 2027 Waiting",
      "Uncia uncia Kew · Q1 2027 Waiting",
    ]
  })
}

test "an open dialog follows the lines, and names them even while the removal is refused" {
  play(() => {
    all = founded(five_cats)
    all.record_synonym("Lnyx pardinus", "Lynx pardinus")
    tab = all.curator.open_tab("/synonyms")
    tab.click("Remove the synonym of Lnyx pardinus")
    all.hand_in_and_accept(all.ann, "Lnyx pardinus")
    wait(15s)
    expect uses_in(tab) == ["1 line uses it", "Lnyx pardinus Kew · Q1 2027 Accepted"]
    expect counts(tab) == ["Lnyx pardinus 1"] and tab.is_disabled("Remove it")

    all.reopen(all.ann, "Lnyx pardinus")
    expect becomes_true(15s, () => tab.is_enabled("Remove it"))
    tab.click("Remove it")
    expect all.synonyms().is_empty()
    expect all.curator.send(Server.synonym_uses.lines("Lnyx pardinus")).count == 0
  })
}

test "the removal isn't offered until the lines have come" {
  play(() => {
    all = founded(five_cats)
    all.record_synonym("Lnyx pardinus", "Lynx pardinus")
    tab = all.curator.open_tab("/synonyms")
    tab.set_network(:late_request(5s), only: "/_calls/synonym_uses/lines")
    tab.click("Remove the synonym of Lnyx pardinus")
    expect tab.is_visible("No change to anyone's credit.") and tab.is_disabled("Remove it")
    wait(45s)
    expect uses_in(tab) == ["No line uses it"] and tab.is_enabled("Remove it")
  })
}

test "on a phone, everyone gets the column and can sort by it, and the longest name fits the dialog" {
  set_time_limit(2m)
  play(() => {
    all = founded(five_cats)
    longest = "F{"f".repeat(60)} {"j".repeat(60)}"
    _ = all.paste_synonyms("{longest}, Felis lynx\nFelis lynx, Lynx lynx")
    all.hand_in_and_accept(all.ann, longest)
    all.hand_in_and_accept(all.bo, "Felis lynx")
    for reader in [copy all.bo, copy all.curator] {
      tab = reader.open_tab("/synonyms")
      tab.resize(360, 740)
      tab.type("Sort by", "Lines, ascending")
      expect counts(tab) == ["{longest} 1", "Felis lynx 2"]
      cells = tab.bounding_boxes(css("tbody td:nth-child(3)"))
      expect cells.size == 2 and cells.all(box => box.width > 0.0 and box.x + box.width <= 360.0)
    }

    tab = all.curator.open_tab("/synonyms")
    tab.resize(360, 740)
    tab.click("Remove the synonym of Felis lynx")
    expect uses_in(tab).size == 3 and not tab.overflows_horizontally(css("dialog"))
  })
}
