// A curator sees what a change would do to the credit before they can make it.
import test_tabs { BrowserTab, css }
import server/scenarios { wait }
import ./consortium { Consortium, founded, four_orders }
import ./credit { points }
import ./main { play }

with scenarios, test_tabs

fn with_cat_and_dugong() -> Consortium {
  all = founded(four_orders)
  all.hand_in_and_accept(all.ann, "Felis catus")
  all.hand_in_and_accept(all.bo, "Dugong dugon")
  all
}

// Tries to go ahead with Enter, and then with the button.
fn press_everything(tab: BrowserTab, button: Str) {
  if tab.count(css("dialog input")) > 0 { tab.press("enter") }
  expect tab.is_visible(button)
  if tab.is_enabled(button) { tab.click(button) }
}

test "a branch isn't moved until the preview for the chosen place has come" {
  play(() => {
    all = with_cat_and_dugong()
    tab = all.curator.open_tab("/tree?branch={all.branch("Dugong").id}")
    tab.click("Move")
    tab.type("Its new family", "Poaceae")
    expect tab.is_visible("No change to anyone's credit.")

    tab.set_network(:late_reply(20s), only: "preview_move")
    tab.type("Its new family", "Felidae")
    press_everything(tab, "Move it")

    // The page asks again every few seconds, so those tries are lost too.
    tab.set_network(:lost_reply(100), only: "preview_move")
    wait(15s)
    press_everything(tab, "Move it")
    expect points(all) == (100, 100) and not tab.is_visible("No change to anyone's credit.")
    tab.set_network(:ok)
    wait(10s)
    expect tab.texts(css("dialog summary")) == ["Sanger −90"] and points(all) == (100, 100)
    tab.click("Move it")
    expect points(all) == (100, 10)
  })
}
