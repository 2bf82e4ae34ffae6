import test_tabs { css }
import server/scenarios
import ./account { joined, signed_in }
import ./main { play }

with scenarios

test "a curator adds a lab and renames it, but not to another's name" with test_tabs {
  play(() => {
    tab = signed_in("curator").open_tab("/people")
    for name in ["Kew", "Sanger"] {
      tab.type("New lab", name)
      tab.click("Add lab")
    }

    tab.click("Rename Kew")
    tab.type("Lab's name", " sanger")
    tab.click("Save")
    expect tab.has_text(css("dialog"), "There's already a lab with that name.")
    tab.type("Lab's name", "Kew Gardens")
    tab.click("Save")
    expect tab.texts(css(".labs .lab-name")) == ["Kew Gardens", "Sanger"]
  })
}

test "nobody but a curator adds or renames a lab" {
  play(() => {
    (ann, kew) = (joined("ann"), signed_in("curator").send(Server.labs.add("Kew")))
    expect ann.send(Server.labs.add("Mine")) fails e and e.kind is :forbidden
    expect ann.send(Server.labs.rename(kew, Edit.of("Kew", "Mine"))) fails e
      and e.kind is :forbidden
  })
}
