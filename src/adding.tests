// The dialog in which a lab adds species to a list.
import calls
import test_tabs { BrowserTab, css }
import time
import server/scenarios { wait }
import ../share/quarter { Quarter }
import ./access { Seat }
import ./consortium { Consortium, founded, four_orders, lines_of }
import ./main { play }
import ./people { id_of, invited }
import ./sheets

with scenarios, test_tabs

// A click outside the dialog sends the same event as Escape.
test "a list that's being typed isn't lost to a stray key" {
  play(() => {
    tab = founded().ann.open_tab("/lists")
    tab.click("Add species")
    tab.press("escape")
    expect tab.count(css("dialog")) == 0

    tab.click("Add species")
    tab.type("Species, one to a line", "Felis catus\nLynx lynx")
    tab.press("escape")
    expect tab.is_visible("Discard what you've typed?")
    tab.click("Keep it")
    expect tab.value("Species, one to a line") == "Felis catus\nLynx lynx"
    tab.press("escape")
    tab.click("Discard")
    expect tab.count(css("dialog")) == 0
  })
}

// ## Drafts go only to the lab and quarter that they were typed for

const next_quarter = Quarter { year: 2027, number: 2 }

// Two minutes before the first quarter ends.
fn founded_before_midnight() -> Consortium {
  wait((time.parse("2027-03-31T23:58:00Z") else panic("that's a time")) - Clock.now())
  founded(four_orders)
}

fn begin_adding(tab: BrowserTab, species: Str) {
  tab.click("Add species")
  tab.type("Species, one to a line", species)
}

// The change reaches the server first, whether or not the page has heard of it by the press.
fn add_after(tab: BrowserTab, has_heard: Bool, change: fn() fails calls.CallError) {
  if has_heard {
    change()
    wait(5s)
    if tab.is_visible("Add as drafts") { tab.click("Add as drafts") }
  } else {
    tab.set_network(:late_request(5s))
    tab.click("Add as drafts")
    change()
  }

  wait(10s)
}

test "a species that's typed before a quarter ends is added to that quarter's list" {
  play(() => {
    ann = founded_before_midnight().ann
    tab = ann.open_tab("/lists")
    begin_adding(tab, "Dugong dugon")
    wait(4m)
    expect tab.texts(css("h1")) == ["Our list for Q2 2027"]
    expect tab.texts(css("dialog h2")) == ["Add species to Q1 2027"]
    tab.click("Add as drafts")
    expect lines_of(ann).map(it => it.species) == ["Dugong dugon"]
    expect lines_of(ann, next_quarter).is_empty()
  })
}

const left_the_lab = "You're no longer in the lab that these were typed for, so nothing was saved."

test "what's typed for one lab isn't saved once its user has been moved to another" {
  play(() => {
    all = founded(four_orders)
    (tab, ann_id) = (all.ann.open_tab("/lists"), id_of(all.curator, "ann"))
    begin_adding(tab, "Felis catus")
    add_after(
      tab,
      each(false, true),
      () => all.curator.send(Server.people.set_seat(ann_id, :lab(all.sanger))),
    )
    expect lines_of(all.bo).is_empty() and tab.has_text(css("dialog"), left_the_lab)
    all.curator.send(Server.people.set_seat(ann_id, :lab(all.kew)))
    expect lines_of(all.ann).is_empty()
  })
}

type Seating = stays | to_sanger | there_and_back | to_no_lab | made_curator

fn reseat(all: Consortium, id: Str, seating: Seating) {
  seats: List<Seat> = match seating {
    :stays => []
    :to_sanger => [:lab(all.sanger)]
    :there_and_back => [:lab(all.sanger), :lab(all.kew)]
    :to_no_lab => [:outside]
    :made_curator => [:curator]
  }

  for seat in seats { all.curator.send(Server.people.set_seat(id, seat)) }
}

// Each list that has a line, of either lab.
fn lists_in_use(all: Consortium) -> List<Text> {
  var used = List<Text>()
  for (lab, member) in [("Kew", copy all.ann), ("Sanger", copy all.bo)] {
    for choice in member.send(Server.sheets.sheet(none)).choices {
      if not lines_of(member, choice.quarter).is_empty() {
        used.push("{lab}, {choice.quarter.label()}")
      }
    }
  }

  used
}

test "whatever changes under the open dialog, its drafts go to its own list or to none" {
  set_time_limit(5m)
  play(() => {
    all = founded_before_midnight()
    (cy, id) = invited("cy", :lab(all.kew))
    tab = cy.open_tab("/lists")
    drift = each("none", "midnight", "back")
    if drift == "back" { tab.type("Quarter", "Q3 2026") }
    begin_adding(tab, "Felis catus")
    if drift == "midnight" { wait(4m) }
    if drift == "back" { tab.back() }

    seating = each(Seating.stays, :to_sanger, :there_and_back, :to_no_lab, :made_curator)
    has_heard = each(false, true)
    add_after(tab, has_heard, () => reseat(all, id, seating))
    if seating is :stays | :there_and_back {
      expect lists_in_use(all) == [if drift == "back" { "Kew, Q3 2026" } else { "Kew, Q1 2027" }]
    } else {
      expect lists_in_use(all).is_empty()

      // Someone with no lab has no list, so their page says that in place of the dialog.
      why = if seating is :to_sanger or not has_heard {
        left_the_lab
      } else if seating is :to_no_lab {
        "Now ask the curator to add you to your lab."
      } else {
        "Only someone in a lab has lists."
      }

      expect tab.screen().contains(why)
    }
  })
}
