// The frame that's around every screen.
import test_tabs { css }
import server/scenarios
import ./consortium { five_cats, founded, hand_in }
import ./main { play }

with scenarios, test_tabs

test "on a narrow phone, there's a clear gap between the tabs' labels, whichever is open" {
  set_time_limit(2m)
  play(() => {
    all = founded(five_cats)
    hand_in(all.ann, "Felis catus")
    for (reader, count) in [(copy all.curator, 8), (copy all.ann, 7)] {
      tab = reader.open_tab("/")
      tab.resize(360, 740)
      for address in ["/species", "/synonyms", "/history"] {
        tab.visit(address)
        labels = tab.bounding_boxes(css(".tab-label"))
        expect labels.size == count and labels.all(it => it.x >= 0.0 and it.x + it.width <= 360.0)
        for i in 1..count {
          expect labels[i].x - (labels[i - 1].x + labels[i - 1].width) >= 8.0
        }
      }
    }
  })
}
