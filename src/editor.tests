// The dialog in which a lab edits or resubmits one line.
import calls { Seen }
import random
import test_tabs { BrowserTab, css }
import server/scenarios { becomes_true, wait }
import ./consortium {
  Consortium, draft, drafts_of, five_cats, founded, four_orders, hand_in, line_of, lines_of,
  names_shown, points, resubmission,
}
import ./lists
import ./main { play }

with scenarios, test_tabs

const waiting_warning = "A change gives this line a new time, behind everything handed in so far. Saving it unchanged doesn't."

const returned_warning =
  "Resubmitting gives this line a new time, behind everything handed in so far."

// ## What a save does to a line's time

test "a lab reads why a line was returned, and resubmits it" {
  play(() => {
    all = founded()
    hand_in(all.ann, "Felis catus\nMus musculus")
    all.send_back(all.ann, "Felis catus")
    all.accept(all.ann, "Mus musculus")
    wait(2h)
    tab = all.ann.open_tab("/lists")
    expect tab.is_visible("It isn't public.") and not tab.is_visible("Edit Mus musculus")
    tab.click("Edit Felis catus")
    tab.type("Assembly", "GCA_1")
    tab.click("Resubmit")
    expect line_of(all.ann, "Felis catus").assembly == "GCA_1"
    expect tab.texts(css("td .status")) == ["Waiting", "Accepted"]
    times = tab.texts(css("td span.muted"))
    expect times[0].contains("11:00") and times[1].contains("9:00")
  })
}

test "saving a draft that a colleague has just handed in doesn't cost it its place" {
  play(() => {
    ann = founded().ann
    draft(ann, "Felis catus")
    tab = ann.open_tab("/lists")
    tab.click("Edit Felis catus")
    tab.type("Assembly", "GCA_1")
    ann.send(Server.lists.hand_in(drafts_of(ann)))
    handed_in = lines_of(ann)
    expect becomes_true(15s, () => tab.count(css("td .status.warning")) == 1)
    tab.click("Save")
    expect tab.has_text(css("dialog"), "That line has been handed in")
      and lines_of(ann) == handed_in
  })
}

test "the editor says that an unchanged line keeps its time, until it's returned" {
  play(() => {
    all = founded()
    hand_in(all.ann, "Felis catus")
    first_time = line_of(all.ann, "Felis catus").handed_in else panic("it was handed in")
    wait(1h)
    tab = all.ann.open_tab("/lists")
    tab.click("Edit Felis catus")
    expect tab.texts(css("dialog .warning")) == [waiting_warning]
    tab.click("Resubmit")
    expect tab.count(css("dialog")) == 0 and line_of(all.ann, "Felis catus").handed_in == first_time

    all.send_back(all.ann, "Felis catus")
    tab.reload()
    tab.click("Edit Felis catus")
    expect tab.texts(css("dialog .warning")) == [returned_warning]
    tab.click("Resubmit")
    expect line_of(all.ann, "Felis catus").handed_in is some(later) and later >= first_time + 1h
  })
}

test "a line's time does what its editor says, even if the curator acts while that's open" {
  set_time_limit(5m)
  play(() => {
    all = founded()
    story = each("draft", "waiting", "returned", "returned while open", "reopened while open")
    if story == "draft" { draft(all.ann, "Felis catus") } else { hand_in(all.ann, "Felis catus") }
    if story is "returned" | "reopened while open" { all.send_back(all.ann, "Felis catus") }
    first_time = line_of(all.ann, "Felis catus").handed_in
    tab = all.ann.open_tab("/lists")
    tab.click("Edit Felis catus")
    if story == "returned while open" { all.send_back(all.ann, "Felis catus") }
    if story == "reopened while open" { all.reopen(all.ann, "Felis catus") }
    wait(15s)

    (species, assembly) = each(
      ("Felis catus", ""),
      ("fe-lis  CATUS", ""),
      ("Felis chaus", ""),
      ("Felis catus", "GCA_1"),
    )
    tab.type("Species", species)
    tab.type("Assembly", assembly)
    warnings = tab.texts(css("dialog .warning"))
    is_changed = species == "Felis chaus" or assembly == "GCA_1"
    foretells_new_time =
      warnings == [returned_warning] or (warnings == [waiting_warning] and is_changed)
    tab.click(css("dialog button.primary"))
    expect tab.count(css("dialog")) == 0
    expect (lines_of(all.ann)[0].handed_in != first_time) == foretells_new_time
  })
}

const no_need = "Felis concolor already counts as Puma concolor, so there's no need to correct it."

test "the editor has what the lab wrote, and correcting a synonym still costs a line its time" {
  play(() => {
    all = founded(five_cats)
    hand_in(all.ann, "Felis concolor")
    first_time = line_of(all.ann, "Felis concolor").handed_in else panic("it was handed in")
    wait(1h)
    all.record_synonym("Felis concolor", "Puma concolor")
    tab = all.ann.open_tab("/lists")
    tab.click("Edit Felis concolor")
    expect tab.value("Species") == "Felis concolor" and tab.is_visible(no_need)
    tab.click("Resubmit")
    expect line_of(all.ann, "Felis concolor").handed_in == first_time

    tab.click("Edit Felis concolor")
    tab.type("Species", "Puma concolor")
    tab.click("Resubmit")
    expect line_of(all.ann, "Puma concolor").handed_in is some(later) and later >= first_time + 1h
    tab.click("Edit Puma concolor")
    expect names_shown(tab) == ["Puma concolor"] and not tab.screen().contains("no need")
  })
}

// ## A save never undoes a return that its editor hadn't shown

const dugong = "Dugong dugon"

// Kew is ahead of Sanger, and the curator returns its line while a save of it is on its way.
fn cross_a_return(all: Consortium, assembly: Str) -> BrowserTab {
  for member in [copy all.ann, copy all.bo] { hand_in(member, dugong) }
  first_time = line_of(all.ann, dugong).handed_in
  tab = all.ann.open_tab("/lists")
  tab.click("Edit {dugong}")
  if not assembly.is_empty() { tab.type("Assembly", assembly) }
  tab.set_network(:late_request(5s))
  tab.click("Resubmit")
  all.send_back(all.ann, dugong, "Wrong assembly")
  wait(10s)

  line = line_of(all.ann, dugong)
  expect line.status is :returned and line.reason == "Wrong assembly"
  expect line.handed_in == first_time and line.assembly == ""
  expect tab.is_visible(css("dialog .alert", text: "The curator returned it: Wrong assembly"))
  tab
}

test "an unchanged save that crosses a return doesn't cost the line its priority" {
  play(() => {
    all = founded(four_orders)
    cross_a_return(all, "").click("Cancel")
    all.reopen(all.ann, dugong)
    for member in [copy all.ann, copy all.bo] { all.accept(member, dugong) }
    expect points(all) == (100, 0)
  })
}

test "a changed save that crosses a return stays in the editor, to be resubmitted" {
  play(() => {
    all = founded(four_orders)
    tab = cross_a_return(all, "GCA_1")
    expect tab.value("Assembly") == "GCA_1"
    expect tab.texts(css("dialog .warning")) == [returned_warning]
    tab.click("Resubmit")
    line = line_of(all.ann, dugong)
    expect line.status is :waiting and line.assembly == "GCA_1" and tab.count(css("dialog")) == 0
    for member in [copy all.ann, copy all.bo] { all.accept(member, dugong) }
    expect points(all) == (0, 100)
  })
}

test "a return that's undone during a save doesn't stop it, nor does one that's made again alike" {
  play(() => {
    (all, cat) = (founded(five_cats), "Felis catus")
    hand_in(all.ann, cat)
    first_time = line_of(all.ann, cat).handed_in else panic("it was handed in")
    all.send_back(all.ann, cat, "Wrong assembly")
    wait(1h)
    tab = all.ann.open_tab("/lists")
    tab.click("Edit {cat}")
    tab.set_network(:late_request(5s))
    tab.click("Resubmit")
    all.reopen(all.ann, cat)
    is_returned_again = each(false, true)
    if is_returned_again { all.send_back(all.ann, cat, "Wrong assembly") }
    wait(10s)

    line = line_of(all.ann, cat)
    time = line.handed_in else panic("it was handed in")
    expect tab.count(css("dialog")) == 0 and line.status is :waiting
    expect if is_returned_again { time >= first_time + 1h } else { time == first_time }
  })
}

// ## Whatever happens to a line before its editor opens, while that's open, and during the save

const rounds = 12

test "a save resubmits a returned line only if its editor had shown that return" {
  set_time_limit(5m)
  play(() => {
    var story = Story { all: founded(four_orders), rng: random.new(u64(each(0..10))) }
    tab = story.all.ann.open_tab("/lists")
    for _ in 0..rounds { story.play_round(tab) }
  })
}

// A reason only changes after an undoing, so some returns differ in nothing but the line's time.
type Story { all: Consortium, rng: random.Rng, undoings: Int = 0 }

fn Story.play_round(edit self, tab: BrowserTab) {
  ann = copy @all.ann
  draft(ann, dugong)
  _ = @move_line_on()
  wait(2s)
  tab.click("Edit {dugong}")
  _ = @move_line_on()
  wait(2s)
  assembly = if @rng.below(2) == 0 { "" } else { "GCA_1" }
  tab.type("Assembly", assembly)
  tab.set_network(:late_request(5s))
  tab.click(css("dialog button.primary"))
  has_moved_unseen = @move_line_on()
  met = line_of(ann, dugong)
  wait(10s)

  if met.status is :returned {
    if has_moved_unseen {
      expect line_of(ann, dugong) == met and tab.value("Assembly") == assembly
      expect tab.is_visible(css("dialog .alert", text: "The curator returned it: {met.reason}"))
      expect tab.texts(css("dialog .warning")) == [returned_warning]
      tab.click("Resubmit")
    }

    line = line_of(ann, dugong)
    expect line.status is :waiting and line.assembly == assembly and line.handed_in != met.handed_in
    expect tab.count(css("dialog")) == 0
  } else if tab.count(css("dialog")) > 0 {
    tab.click("Cancel")
  }

  ann.send(Server.lists.remove(Seen.of([line_of(ann, dugong)])))
}

// The curator and a colleague take up to three steps. Returns whether they took any.
fn Story.move_line_on(edit self) -> Bool {
  (ann, steps) = (copy @all.ann, @rng.below(4))
  for _ in 0..steps {
    wait(10ms)
    line = line_of(ann, dugong)
    if line.status is :draft {
      ann.send(Server.lists.hand_in(drafts_of(ann)))
    } else if line.status is :waiting {
      @all.send_back(ann, dugong, if @undoings % 2 == 0 { "Wrong assembly" } else { "Not public" })
    } else if @rng.below(2) == 0 {
      @all.reopen(ann, dugong)
      @undoings += 1
    } else {
      _ = ann.send(resubmission(line))
    }
  }

  steps > 0
}
