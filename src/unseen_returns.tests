// A save never undoes a return that its editor hadn't shown.
import test_tabs { BrowserTab, css }
import server/scenarios { wait }
import ./consortium { Consortium, founded, four_orders, hand_in, line_of }
import ./credit { points }
import ./main { play }
import ./sheets { returned_warning }

with scenarios, test_tabs

const dugong = "Dugong dugon"

// Kew is ahead of Sanger, and the curator returns its line while a save of it is on its way.
fn cross_a_return(all: Consortium, assembly: Str) -> BrowserTab {
  for member in [copy all.ann, copy all.bo] { hand_in(member, dugong) }
  first_time = line_of(all.ann, dugong).handed_in
  tab = all.ann.open_tab("/lists")
  tab.click("Edit {dugong}")
  if not assembly.is_empty() { tab.type("Assembly", assembly) }
  tab.set_network(:late_request(5s))
  tab.click("Resubmit")
  all.send_back(all.ann, dugong, "Wrong assembly")
  wait(10s)

  line = line_of(all.ann, dugong)
  expect line.status is :returned and line.reason == "Wrong assembly"
  expect line.handed_in == first_time and line.assembly == ""
  expect tab.is_visible(css("dialog .alert", text: "The curator returned it: Wrong assembly"))
  tab
}

test "an unchanged save that crosses a return doesn't cost the line its priority" {
  play(() => {
    all = founded(four_orders)
    cross_a_return(all, "").click("Cancel")
    all.reopen(all.ann, dugong)
    for member in [copy all.ann, copy all.bo] { all.accept(member, dugong) }
    expect points(all) == (100, 0)
  })
}

test "a changed save that crosses a return stays in the editor, to be resubmitted" {
  play(() => {
    all = founded(four_orders)
    tab = cross_a_return(all, "GCA_1")
    expect tab.value("Assembly") == "GCA_1"
    expect tab.texts(css("dialog .warning")) == [returned_warning]
    tab.click("Resubmit")
    line = line_of(all.ann, dugong)
    expect line.status is :waiting and line.assembly == "GCA_1" and tab.count(css("dialog")) == 0
    for member in [copy all.ann, copy all.bo] { all.accept(member, dugong) }
    expect points(all) == (0, 100)
  })
}
