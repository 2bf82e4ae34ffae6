// A save never undoes a return that its editor hadn't shown.
import calls { Seen }
import random
import test_tabs { BrowserTab, css }
import server/scenarios { wait }
import ./consortium {
  Consortium, draft, drafts_of, founded, four_orders, hand_in, line_of, points, resubmission,
}
import ./lists
import ./main { play }
import ./sheets { returned_warning }

with scenarios, test_tabs

const dugong = "Dugong dugon"

// Kew is ahead of Sanger, and the curator returns its line while a save of it is on its way.
fn cross_a_return(all: Consortium, assembly: Str) -> BrowserTab {
  for member in [copy all.ann, copy all.bo] { hand_in(member, dugong) }
  first_time = line_of(all.ann, dugong).handed_in
  tab = all.ann.open_tab("/lists")
  tab.click("Edit {dugong}")
  if not assembly.is_empty() { tab.type("Assembly", assembly) }
  tab.set_network(:late_request(5s))
  tab.click("Resubmit")
  all.send_back(all.ann, dugong, "Wrong assembly")
  wait(10s)

  line = line_of(all.ann, dugong)
  expect line.status is :returned and line.reason == "Wrong assembly"
  expect line.handed_in == first_time and line.assembly == ""
  expect tab.is_visible(css("dialog .alert", text: "The curator returned it: Wrong assembly"))
  tab
}

test "an unchanged save that crosses a return doesn't cost the line its priority" {
  play(() => {
    all = founded(four_orders)
    cross_a_return(all, "").click("Cancel")
    all.reopen(all.ann, dugong)
    for member in [copy all.ann, copy all.bo] { all.accept(member, dugong) }
    expect points(all) == (100, 0)
  })
}

test "a changed save that crosses a return stays in the editor, to be resubmitted" {
  play(() => {
    all = founded(four_orders)
    tab = cross_a_return(all, "GCA_1")
    expect tab.value("Assembly") == "GCA_1"
    expect tab.texts(css("dialog .warning")) == [returned_warning]
    tab.click("Resubmit")
    line = line_of(all.ann, dugong)
    expect line.status is :waiting and line.assembly == "GCA_1" and tab.count(css("dialog")) == 0
    for member in [copy all.ann, copy all.bo] { all.accept(member, dugong) }
    expect points(all) == (0, 100)
  })
}

// ## Whatever happens to a line before its editor opens, while that's open, and during the save

const rounds = 12

test "a save resubmits a returned line only if its editor had shown that return" {
  set_time_limit(5m)
  play(() => {
    var story = Story { all: founded(four_orders), rng: random.new(u64(each(0..10))) }
    tab = story.all.ann.open_tab("/lists")
    for _ in 0..rounds { story.play_round(tab) }
  })
}

// A reason only changes after an undoing, so some returns differ in nothing but the line's time.
type Story { all: Consortium, rng: random.Rng, undoings: Int = 0 }

fn Story.play_round(edit self, tab: BrowserTab) {
  ann = copy @all.ann
  draft(ann, dugong)
  _ = @move_line_on()
  wait(2s)
  tab.click("Edit {dugong}")
  _ = @move_line_on()
  wait(2s)
  assembly = if @rng.below(2) == 0 { "" } else { "GCA_1" }
  tab.type("Assembly", assembly)
  tab.set_network(:late_request(5s))
  tab.click(css("dialog button.primary"))
  has_moved_unseen = @move_line_on()
  met = line_of(ann, dugong)
  wait(10s)

  if met.status is :returned {
    if has_moved_unseen {
      expect line_of(ann, dugong) == met and tab.value("Assembly") == assembly
      expect tab.is_visible(css("dialog .alert", text: "The curator returned it: {met.reason}"))
      expect tab.texts(css("dialog .warning")) == [returned_warning]
      tab.click("Resubmit")
    }

    line = line_of(ann, dugong)
    expect line.status is :waiting and line.assembly == assembly and line.handed_in != met.handed_in
    expect tab.count(css("dialog")) == 0
  } else if tab.count(css("dialog")) > 0 {
    tab.click("Cancel")
  }

  ann.send(Server.lists.remove(Seen.of([line_of(ann, dugong)])))
}

// The curator and a colleague take up to three steps. Returns whether they took any.
fn Story.move_line_on(edit self) -> Bool {
  (ann, steps) = (copy @all.ann, @rng.below(4))
  for _ in 0..steps {
    wait(10ms)
    line = line_of(ann, dugong)
    if line.status is :draft {
      ann.send(Server.lists.hand_in(drafts_of(ann)))
    } else if line.status is :waiting {
      @all.send_back(ann, dugong, if @undoings % 2 == 0 { "Wrong assembly" } else { "Not public" })
    } else if @rng.below(2) == 0 {
      @all.reopen(ann, dugong)
      @undoings += 1
    } else {
      _ = ann.send(resubmission(line))
    }
  }

  steps > 0
}
