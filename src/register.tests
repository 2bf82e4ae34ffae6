import calls { Seen }
import test_tabs { css }
import server/scenarios { wait }
import ./consortium {
  five_cats, founded, hand_in, line_of, lines_of, names_shown, points, under_way,
}
import ./main { play }
import ./people { invited }
import ./review

with scenarios

test "the accepted species are listed newest first, to search and filter" with test_tabs {
  play(() => {
    all = under_way()
    tab = all.ann.open_tab("/species")
    expect tab.texts(css(".latin"))
      == ["Canis lupus", "Mus musculus", "Lynx lynx", "Canis lupus", "Felis chaus", "Felis catus"]
    expect tab.texts(css(".earning b")) == ["0", "100", "10", "30", "3", "100"]
    expect tab.texts(css("td .lab")) == ["Kew", "Sanger", "Sanger", "Sanger", "Kew", "Kew"]
    expect not tab.is_visible("Undo the acceptance of Felis catus")
    tab.type("Search", "felidae")
    wait(2s)
    expect tab.texts(css(".latin")) == ["Lynx lynx", "Felis chaus", "Felis catus"]

    tab.visit("/species?filter=lab:{all.sanger}&sort=novelty")
    expect tab.texts(css(".latin")) == ["Lynx lynx", "Canis lupus", "Mus musculus"]
    tab.visit("/species?filter=novelty:new_order&sort=-species")
    expect tab.texts(css(".latin")) == ["Mus musculus", "Felis catus"]
  })
}

test "the accepted species come 25 to a page, and a search starts again from the first"
    with test_tabs {
  play(() => {
    all = founded(five_cats)
    names = List.filled_by(26, i => "Felis a{Char('a' + u8(i))}")
    hand_in(all.ann, names.join("\n"))
    all.curator.send(Server.review.accept(Seen.of(lines_of(all.ann))))
    tab = all.bo.open_tab("/species")
    expect names_shown(tab) == names[1..].reversed()
    tab.click("Next page")
    expect names_shown(tab) == ["Felis aa"] and tab.texts(css(".earning b")) == ["100"]
    tab.reload()
    expect names_shown(tab) == ["Felis aa"] and tab.texts(css(".earning b")) == ["100"]
    tab.type("Search", "Felis ab")
    wait(2s)
    expect names_shown(tab) == ["Felis ab"]
  })
}

test "the accepted species sort by lab either way, whatever its case or accents" with test_tabs {
  play(() => {
    all = founded(five_cats)
    all.hand_in_and_accept(all.ann, "Felis catus")
    all.hand_in_and_accept(all.bo, "Lynx lynx")
    for (lab, person, species) in [
      ("École", "cy", "Puma concolor"), ("broad", "di", "Uncia uncia"),
    ] {
      (member, _) = invited(person, :lab(all.curator.send(Server.labs.add(lab))))
      all.hand_in_and_accept(member, species)
    }

    tab = all.bo.open_tab("/species")
    tab.click(css("th button", showing: "Lab"))
    expect tab.texts(css("td .lab")) == ["broad", "École", "Kew", "Sanger"]
    tab.click(css("th button", showing: "Lab"))
    expect tab.texts(css("td .lab")) == ["Sanger", "Kew", "École", "broad"]
  })
}

test "the curator undoes an acceptance, and the next in line gets the credit" with test_tabs {
  play(() => {
    all = under_way()
    tab = all.curator.open_tab("/species")
    tab.click("Undo the acceptance of Felis catus")
    tab.click("Undo acceptance")
    expect line_of(all.ann, "Felis catus").status is :waiting and points(all) == (100, 140)
    tab.click("Download all")
    expect tab.downloads().size == 1
  })
}

test "the download has every accepted species, in order of priority" {
  play(() => {
    rows = csv.rows(under_way().bo.send(Server.register.as_csv()), ',')
    expect rows.map(row => row[8]) == ["Points", "100", "3", "30", "10", "100", "0"]
    expect rows[3][..6] == ["Canis lupus", "Carnivora", "Canidae", "GCA_1", "Sanger", "2027-Q1"]
  })
}

// An id begins with 14 digits that go up by one for each line of a paste.
test "a rival can't count a lab's waiting lines by the gaps between its accepted ones" {
  play(() => {
    all = founded()
    hand_in(all.ann, "Felis catus\nLynx lynx\nLynx pardinus\nMus musculus")
    for species in ["Felis catus", "Mus musculus"] { all.accept(all.ann, species) }
    for reply in [
      all.bo.post_call(Server.register.list(Query {})),
      all.bo.post_call(Server.register.earliest_in(all.branch("Felis").id)),
    ] {
      expect reply.contains("Felis catus")
      for line in lines_of(all.ann) { expect not reply.contains(line.id.first_bytes(14)) }
    }
  })
}

test "a filter may tick hundreds of labs, but a longer query is refused" {
  play(() => {
    all = under_way()
    others = List.filled_by(500, i => "lab:{i.zero_pad(32)}").join(",")
    query = Query { filter: "{others},lab:{all.sanger}" }
    expect all.ann.send(Server.register.list(query)).page.total == 3

    long = "{others},{others}"
    for too_long in [Query { filter: long }, Query { search: long }, Query { sort: long }] {
      expect all.ann.send(Server.register.list(too_long)) fails e and e.kind is :invalid
    }
  })
}
