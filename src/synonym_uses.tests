// How many lines use each synonym, and which.
import calls { Seen }
import test_tabs { BrowserTab, css }
import server/scenarios { TestClient, becomes_true, wait }
import ../share/quarter { Quarter }
import ./consortium { Consortium, draft, five_cats, founded, hand_in, line_of, lines_of }
import ./lists { renamed }
import ./main { play }
import ./naming { numbered }
import ./review

with scenarios, test_tabs

// Each row's old name and its number of lines.
fn counts(tab: BrowserTab) -> List<Text> {
  numbers = tab.texts(css("tbody td:nth-child(3)"))
  names = tab.texts(css("tbody td:first-child"))
  List.filled_by(names.size, i => "{names[i]} {numbers[i]}")
}

fn counts_for(reader: TestClient) -> List<Text> {
  tab = reader.open_tab("/synonyms")
  found = counts(tab)
  tab.close()
  found
}

fn expect_everyone_to_see(all: Consortium, expected: [Text]) {
  for reader in [copy all.curator, copy all.ann, copy all.bo] {
    expect counts_for(reader) == expected
  }
}

fn accept_list(all: Consortium, member: TestClient, text: Str, quarter: Quarter) {
  hand_in(member, text, quarter)
  all.curator.send(Server.review.accept(Seen.of(lines_of(member, quarter))))
}

test "a line counts if its lab wrote the old name, even as a repeat in another quarter" {
  play(() => {
    all = founded(five_cats)
    all.record("Felis concolor", "Puma concolor")
    expect_everyone_to_see(all, ["Felis concolor 0"])
    all.hand_in_and_accept(all.ann, "Felis concolor")
    all.hand_in_and_accept(all.bo, "Puma concolor")
    expect_everyone_to_see(all, ["Felis concolor 1"])
    accept_list(all, all.bo, "Felis con-color", Quarter { year: 2026, number: 4 })
    expect_everyone_to_see(all, ["Felis concolor 2"])
  })
}

test "a line uses each synonym on its way, until one before it is removed" {
  play(() => {
    all = founded(five_cats)
    _ = all.paste_synonyms("Felis uncia, Uncia uncia\nUncia uncia, Panthera uncia")
    all.hand_in_and_accept(all.ann, "Felis uncia")
    all.hand_in_and_accept(all.bo, "Uncia uncia")
    tab = all.curator.open_tab("/synonyms")
    expect counts(tab) == ["Felis uncia 1", "Uncia uncia 2"]
    tab.click("Remove the synonym of Felis uncia")
    tab.click("Remove it")
    expect counts(tab) == ["Uncia uncia 1"]
  })
}

test "a waiting or returned line counts for the curator and its own lab, but not for a rival" {
  play(() => {
    all = founded(five_cats)
    hand_in(all.ann, "Lnyx pardinus")
    all.record("Lnyx pardinus", "Lynx pardinus")
    tab = all.curator.open_tab("/synonyms")
    for is_returned in [false, true] {
      if is_returned { all.send_back(all.ann, "Lnyx pardinus") }
      tab.reload()
      expect counts(tab) == ["Lnyx pardinus 1"] and counts_for(all.ann) == ["Lnyx pardinus 1"]
      expect counts_for(all.bo) == ["Lnyx pardinus 0"]
    }

    all.ann.send(Server.lists.remove(Seen.of(lines_of(all.ann))))
    expect becomes_true(15s, () => counts(tab) == ["Lnyx pardinus 0"])
    expect_everyone_to_see(all, ["Lnyx pardinus 0"])
  })
}

test "a draft counts for its own lab alone, until it's corrected" {
  play(() => {
    all = founded(five_cats)
    all.record("Felis concolor", "Puma concolor")
    draft(all.ann, "Felis concolor")
    expect counts_for(all.ann) == ["Felis concolor 1"]
    expect counts_for(all.bo) == ["Felis concolor 0"]
    expect counts_for(all.curator) == ["Felis concolor 0"]
    line = line_of(all.ann, "Felis concolor")
    _ = all.ann.send(Server.lists.edit_draft(line.id, renamed(line, "Puma concolor")))
    expect_everyone_to_see(all, ["Felis concolor 0"])
  })
}

const four_synonyms = """
  Uncia uncia, Panthera uncia
  Felis pardus, Panthera pardus
  Felis concolor, Puma concolor
  Felis lynx, Lynx lynx
  """

test "the column sorts either way, and with a search, and equal counts always go from A to Z" {
  play(() => {
    all = founded(five_cats)
    _ = all.paste_synonyms(four_synonyms)
    for name in ["Felis pardus", "Felis lynx", "Uncia uncia"] {
      all.hand_in_and_accept(all.ann, name)
    }

    all.hand_in_and_accept(all.bo, "Uncia uncia")
    tab = all.bo.open_tab("/synonyms")
    tab.click("Lines")
    expect tab.address() == "/synonyms?sort=lines"
    expect counts(tab) == ["Felis concolor 0", "Felis lynx 1", "Felis pardus 1", "Uncia uncia 2"]
    tab.click("Lines")
    expect counts(tab) == ["Uncia uncia 2", "Felis lynx 1", "Felis pardus 1", "Felis concolor 0"]
    tab.type("Search", "Panthera")
    wait(2s)
    expect counts(tab) == ["Uncia uncia 2", "Felis pardus 1"]
  })
}

test "the column sorts across pages, and a search leaves each number as it was" {
  play(() => {
    all = founded(five_cats)
    _ = all.paste_synonyms(List.filled_by(30, n => "{numbered(n)}, {numbered(n + 1)}").join("\n"))
    all.record("Felis concolor", "Puma concolor")
    all.hand_in_and_accept(all.ann, numbered(0))
    all.hand_in_and_accept(all.bo, numbered(28))
    tab = all.bo.open_tab("/synonyms")
    expect counts(tab) == List.filled_by(25, n => "{numbered(n)} 1")
    tab.visit("/synonyms?sort=-lines")
    expect counts(tab)[..3] == ["{numbered(28)} 2", "{numbered(29)} 2", "{numbered(0)} 1"]
    tab.visit("/synonyms?sort=lines")
    expect counts(tab)[..2] == ["Felis concolor 0", "{numbered(0)} 1"]
    tab.visit("/synonyms?sort=lines&page=2")
    expect counts(tab)[3..] == ["{numbered(27)} 1", "{numbered(28)} 2", "{numbered(29)} 2"]
    tab.visit("/synonyms?search={numbered(30).cut(' ').1 else ""}")
    expect counts(tab) == ["{numbered(29)} 2"]
  })
}
