// A curator sees what a change would do to the credit before they can make it.
import test_tabs { BrowserTab, css }
import server/scenarios { becomes_true, wait }
import ./consortium { Consortium, five_cats, founded, four_orders, hand_in, history_size, points }
import ./main { play }
import ./tree_edits

with scenarios, test_tabs

fn with_cat_and_dugong() -> Consortium {
  all = founded(four_orders)
  all.hand_in_and_accept(all.ann, "Felis catus")
  all.hand_in_and_accept(all.bo, "Dugong dugon")
  all
}

// Tries to go ahead with Enter, and then with the button.
fn press_everything(tab: BrowserTab, button: Str) {
  if tab.count(css("dialog input")) > 0 { tab.press("enter") }
  expect tab.is_visible(button)
  if tab.is_enabled(button) { tab.click(button) }
}

test "a preview says what a move would do, and doesn't do it" {
  play(() => {
    all = founded()
    hand_in(all.ann, "Felis catus\nLynx lynx")
    for species in ["Felis catus", "Lynx lynx"] { all.accept(all.ann, species) }
    preview = Server.tree_edits.preview_move(all.branch("Lynx").id, all.branch("Muridae").id)
    expect all.curator.send(preview) is :allowed(_, effects)
      and effects.map(it => it.points) == [90]
    expect points(all) == (110, 0)
    expect all.bo.send(preview) fails e and e.kind is :forbidden
  })
}

test "a preview follows what's accepted while it's open" {
  play(() => {
    all = founded(five_cats)
    all.record_synonym("Lnyx pardinus", "Lynx pardinus")
    tab = all.curator.open_tab("/synonyms")
    tab.click("Remove the synonym of Lnyx pardinus")
    expect tab.is_enabled("Remove it")
    all.hand_in_and_accept(all.ann, "Lnyx pardinus")
    expect becomes_true(15s, () => tab.is_disabled("Remove it"))
    expect tab.has_text(css("dialog"), "Lnyx isn't in the tree")
  })
}

test "a branch isn't moved until the preview for the chosen place has come" {
  play(() => {
    all = with_cat_and_dugong()
    tab = all.curator.open_tab("/tree?branch={all.branch("Dugong").id}")
    tab.click("Move")
    tab.type("Its new family", "Poaceae")
    expect tab.is_visible("No change to anyone's credit.")

    tab.set_network(:late_reply(20s), only: "preview_move")
    tab.type("Its new family", "Felidae")
    press_everything(tab, "Move it")

    // The page asks again every few seconds, so those tries are lost too.
    tab.set_network(:lost_reply(100), only: "preview_move")
    wait(15s)
    press_everything(tab, "Move it")
    expect points(all) == (100, 100) and not tab.is_visible("No change to anyone's credit.")
    tab.set_network(:ok)
    wait(10s)
    expect tab.texts(css("dialog summary")) == ["Sanger −90"] and points(all) == (100, 100)
    tab.click("Move it")
    expect points(all) == (100, 10)
  })
}

// ## Every dialog that has a preview, whatever keeps that from showing

table Change | query: Str       | button: Str | refusal: Str {
  move       | "preview_move"   | "Move it"   | "Felidae already has Dugong [cat]"
  record     | "preview_record" | "Record"    | "Echinochloa isn't in the tree"
  remove     | "preview_remove" | "Remove it" | "Felis isn't in the tree"
}

fn Change.address(self, all: Consortium) -> Text {
  if self is :move { "/tree?branch={all.branch("Dugong").id}" } else { "/synonyms" }
}

fn Change.ask_for_preview(self, tab: BrowserTab) {
  match self {
    :move => {
      tab.click("Move")
      tab.type("Its new family", "Felidae")
    }
    :record => {
      tab.click("Record a synonym")
      tab.type("Old name", "Dugong dugon")
      tab.type("Stands for", "Echinochloa dugon")
      tab.press("enter")
    }
    :remove => tab.click("Remove the synonym of Felis catus")
  }
}

// What another curator does, so that the change would be refused.
fn Change.spoil(self, all: Consortium) {
  match self {
    :move => all.curator.send(Server.tree_edits.add_child(all.branch("Felidae").id, "Dugong [cat]"))
    :record => all.remove_branch("Echinochloa")
    :remove => all.remove_branch("Felis")
  }
}

test "no change goes ahead while its preview is late, lost or refused, and the dialog says why" {
  set_time_limit(5m)
  play(() => {
    all = with_cat_and_dugong()
    all.record_synonym("Felis catus", "Puma catus")
    (change, trouble) = (each(Change.all), each("late", "lost", "refused", "refused once shown"))
    tab = all.curator.open_tab(change.address(all))
    if trouble == "late" { tab.set_network(:late_reply(20s), only: change.query) }
    if trouble == "lost" { tab.set_network(:lost_reply(100), only: change.query) }
    if trouble == "refused" { change.spoil(all) }
    change.ask_for_preview(tab)
    if trouble == "refused once shown" { change.spoil(all) }

    if trouble != "late" { wait(10s) }

    rows = history_size(all)
    said = tab.texts(css("dialog [role=status] .danger")).join(" ")
    press_everything(tab, change.button)
    expect history_size(all) == rows and tab.is_disabled(change.button)
    if trouble.starts_with("refused") {
      expect said.contains(change.refusal)
      return
    }

    expect said.contains("reach") == (trouble == "lost")
    tab.set_network(:ok)
    wait(30s)
    expect history_size(all) == rows and tab.is_visible("What this would do")
    tab.click(change.button)
    expect history_size(all) == rows + 1
  })
}
