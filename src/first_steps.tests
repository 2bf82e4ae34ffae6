// The example in README.md, step by step.
import test_tabs { BrowserTab, css, open_tab }
import server/scenarios { checkpoint }
import ./account { mailed_code, sign_in_by_form }
import ./main { play }

with scenarios, test_tabs

const tree = """
  Carnivora, Felidae, Felis
  Carnivora, Felidae, Lynx
  Carnivora, Canidae, Canis
  Sirenia, Dugongidae, Dugong
  """

fn go_to(tab: BrowserTab, screen: Str) { tab.click(css(".tab-label", text: screen)) }

// Returns the code at the end of their link.
fn invite(tab: BrowserTab, name: Str, lab: Str) -> Text {
  since = checkpoint()
  tab.click("Invite someone")
  tab.type("Their name", name)
  tab.type("Their email", "{name}@example.com")
  tab.type("Their place", lab)
  tab.click("Send invitation")
  mailed_code(name, since)
}

fn join_and_hand_in(tab: BrowserTab, name: Str, code: Str, species: [Str]) {
  tab.visit("/reset#{code}")
  tab.type("Password", "a-password")
  tab.click("Set password")
  tab.click("Sign in with it")
  sign_in_by_form(tab, name, "a-password")
  go_to(tab, "Our lists")
  tab.click("Add species")
  tab.type("Species, one to a line", species.join("\n"))
  tab.click("Add as drafts")
  tab.click("Hand in {species.size} species")
}

test "a newcomer who follows the example sees the credit that it states" {
  set_time_limit(2m)
  play(() => {
    tab = open_tab("/")
    sign_in_by_form(tab, "curator", "a-password")
    go_to(tab, "Tree")
    tab.click("Add branches")
    tab.type(css("textarea"), tree)
    tab.click("Add to the tree")

    go_to(tab, "Labs")
    for lab in ["Kew", "Sanger"] {
      tab.type("New lab", lab)
      tab.click("Add lab")
    }

    (anns_code, bos_code) = (invite(tab, "ann", "Kew"), invite(tab, "bo", "Sanger"))
    join_and_hand_in(tab, "ann", anns_code, ["Felis catus", "Canis lupus"])
    join_and_hand_in(tab, "bo", bos_code, ["Lynx lynx", "Felis catus", "Dugong dugon"])

    tab.click("Sign out")
    sign_in_by_form(tab, "curator", "a-password")
    go_to(tab, "Review")
    for lab in ["Sanger", "Kew"] {
      tab.click("Accept {lab}, Q1 2027")
      tab.click("Accept them")
    }

    go_to(tab, "Credit")
    expect tab.texts(css(".standings td"))
      == ["1 Kew 1 new order · 1 new family", "130", "2 Sanger 1 new order · 1 new genus", "110"]
  })
}
