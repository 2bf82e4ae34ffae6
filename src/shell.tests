// The frame that's around every screen.
import test_tabs { css }
import server/scenarios
import ./consortium { five_cats, founded, hand_in }
import ./main { play }

with scenarios, test_tabs

test "each tab leads to its screen, and is then marked as the current one" {
  set_time_limit(2m)
  play(() => {
    all = founded(five_cats)
    for reader in [copy all.curator, copy all.ann] {
      tab = reader.open_tab("/account")
      for label in tab.texts(css(".tab-label")) {
        tab.click(css(".tab-label", text: label))
        expect tab.texts(css("[aria-current=page] .tab-label")) == [copy label]
        expect (tab.address() == "/") == (label == "Credit")
      }
    }
  })
}

test "on a narrow phone, there's a clear gap between the tabs' labels, whichever is open" {
  set_time_limit(2m)
  play(() => {
    all = founded(five_cats)
    hand_in(all.ann, "Felis catus")
    for (reader, count) in [(copy all.curator, 8), (copy all.ann, 7)] {
      tab = reader.open_tab("/")
      tab.resize(360, 740)
      for address in ["/species", "/synonyms", "/history"] {
        tab.visit(address)
        labels = tab.bounding_boxes(css(".tab-label"))
        expect labels.size == count and labels.all(it => it.x >= 0.0 and it.x + it.width <= 360.0)
        for i in 1..count {
          expect labels[i].x - (labels[i - 1].x + labels[i - 1].width) >= 8.0
        }
      }
    }
  })
}
