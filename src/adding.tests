// Drafts go only to the lab and quarter that they were typed for.
import calls
import test_tabs { BrowserTab, css }
import time
import server/scenarios { wait }
import ../share/quarter { Quarter }
import ./consortium { Consortium, founded, four_orders, lines_of, this_quarter }
import ./main { play }
import ./people { id_of }

with scenarios, test_tabs

const next_quarter = Quarter { year: 2027, number: 2 }

// Two minutes before the first quarter ends.
fn founded_before_midnight() -> Consortium {
  wait((time.parse("2027-03-31T23:58:00Z") else panic("that's a time")) - Clock.now())
  founded(four_orders)
}

fn begin_adding(tab: BrowserTab, species: Str) {
  tab.click("Add species")
  tab.type("Species, one to a line", species)
}

// The change reaches the server first, whether or not the page has heard of it by the press.
fn add_after(tab: BrowserTab, has_heard: Bool, change: fn() fails calls.CallError) {
  if has_heard {
    change()
    wait(5s)
    if tab.is_visible("Add as drafts") { tab.click("Add as drafts") }
  } else {
    tab.set_network(:late_request(5s))
    tab.click("Add as drafts")
    change()
  }

  wait(10s)
}

test "a species that's typed before a quarter ends is added to that quarter's list" {
  play(() => {
    ann = founded_before_midnight().ann
    tab = ann.open_tab("/lists")
    begin_adding(tab, "Dugong dugon")
    wait(4m)
    expect tab.texts(css("h1")) == ["Our list for Q2 2027"]
    expect tab.texts(css("dialog h2")) == ["Add species to Q1 2027"]
    tab.click("Add as drafts")
    expect lines_of(ann).map(it => it.species) == ["Dugong dugon"]
    expect lines_of(ann, next_quarter).is_empty()
  })
}

const left_the_lab = "You're no longer in the lab that these were typed for, so nothing was saved."

test "what's typed for one lab isn't saved once its user has been moved to another" {
  play(() => {
    all = founded(four_orders)
    (tab, ann_id) = (all.ann.open_tab("/lists"), id_of(all.curator, "ann"))
    begin_adding(tab, "Felis catus")
    add_after(
      tab,
      each(false, true),
      () => all.curator.send(Server.people.set_seat(ann_id, :lab(all.sanger))),
    )
    expect lines_of(all.bo).is_empty() and tab.has_text(css("dialog"), left_the_lab)
    all.curator.send(Server.people.set_seat(ann_id, :lab(all.kew)))
    expect lines_of(all.ann).is_empty()
  })
}
