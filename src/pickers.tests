// What the pickers of branches offer for what's typed.
import test_tabs { BrowserTab, css }
import server/scenarios
import ./consortium { founded, four_orders }
import ./main { play }

with scenarios, test_tabs

fn offered(tab: BrowserTab) -> List<Text> { tab.texts(css("[role=option]")) }

fn says_more_match(tab: BrowserTab) -> Bool { tab.screen().contains("More match") }

// Words from "Aa" on, in alphabetical order.
fn stem(number: Int) -> Text { "{Char('A' + u8(number / 4))}{Char('a' + u8(number % 4))}" }

test "Mus is found first, though 40 names that contain it come before it" {
  play(() => {
    others = List.filled_by(40, i => "Poales, Poaceae, {stem(i)}mus").join("\n")
    all = founded("{four_orders}\nRodentia, Muridae, Mus\nDiptera, Muscidae\n{others}")
    tab = all.ann.open_tab("/tree")
    tab.type("Find a branch", "Dugong")
    expect offered(tab) == ["Dugong genus", "Dugongidae family"] and not says_more_match(tab)
    for typed in ["Mus", "mus", " Mus "] {
      tab.type("Find a branch", typed)
      expect offered(tab).size == 30 and says_more_match(tab)
      expect offered(tab)[..3] == ["Mus genus", "Muscidae family", "Aamus genus"]
    }

    tab.press("enter")
    expect tab.texts(css(".detail h2")) == ["Mus"]
  })
}
