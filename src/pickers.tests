// What the pickers of branches offer for what's typed.
import random
import test_tabs { BrowserTab, css }
import server/scenarios
import ./consortium { founded, four_orders, hand_in }
import ./main { play }

with scenarios, test_tabs

fn offered(tab: BrowserTab) -> List<Text> { tab.texts(css("[role=option]")) }

fn says_more_match(tab: BrowserTab) -> Bool { tab.screen().contains("More match") }

// Words from "Aa" on, in alphabetical order.
fn stem(number: Int) -> Text { "{Char('A' + u8(number / 4))}{Char('a' + u8(number % 4))}" }

test "Mus is found first, though 40 names that contain it come before it" {
  play(() => {
    others = List.filled_by(40, i => "Poales, Poaceae, {stem(i)}mus").join("\n")
    all = founded("{four_orders}\nRodentia, Muridae, Mus\nDiptera, Muscidae\n{others}")
    tab = all.ann.open_tab("/tree")
    tab.type("Find a branch", "Dugong")
    expect offered(tab) == ["Dugong genus", "Dugongidae family"] and not says_more_match(tab)
    for typed in ["Mus", "mus", " Mus "] {
      tab.type("Find a branch", typed)
      expect offered(tab).size == 30 and says_more_match(tab)
      expect offered(tab)[..3] == ["Mus genus", "Muscidae family", "Aamus genus"]
    }

    tab.press("enter")
    expect tab.texts(css(".detail h2")) == ["Mus"]
  })
}

test "a name with a hyphen finds its branch in each picker" {
  play(() => {
    all = founded()
    hand_in(all.ann, "Puma con-color")
    tab = all.curator.open_tab("/review")
    tab.click("Place the genus of Puma con-color")
    tab.type("Family", "Feli-dae")
    expect tab.value("Order") == "Carnivora" and not tab.screen().contains("That name is new")
    tab.click("Add to the tree")
    tab.click("Accept Puma con-color")

    tab.visit("/tree")
    tab.type("Find a branch", "Pu-ma")
    tab.click(css("[role=option]"))
    tab.click("Move")
    tab.type("Its new family", "Cani-dae")
    tab.click("Move it")
    expect all.branch("Puma").parent_id == all.branch("Canidae").id
  })
}

test "a name with spaces round it is the branch of that name, to place a genus in or move it to" {
  play(() => {
    all = founded(four_orders)
    hand_in(all.ann, "Lynx lynx")
    tab = all.curator.open_tab("/review")
    tab.click("Place the genus of Lynx lynx")
    tab.type("Family", " felidae ")
    expect tab.value("Order") == "Carnivora" and not tab.screen().contains("That name is new")
    tab.press("enter")
    expect all.branch("Lynx").parent_id == all.branch("Felidae").id

    tab.visit("/tree?branch={all.branch("Lynx").id}")
    tab.click("Move")
    tab.type("Its new family", " poaceae ")
    tab.press("enter")
    expect all.branch("Lynx").parent_id == all.branch("Poaceae").id
  })
}

// ## Every picker, on a tree whose names are all inside each other

// From "Aa" to "Bbbbbbb", in alphabetical order.
fn all_names() -> List<Text> {
  var names = List<Text>(), shorter: List<Text> = ["A", "B"]
  for _ in 0..6 {
    shorter = shorter.flat_map(name => [Text("{name}a"), "{name}b"])
    names += shorter
  }

  names.sorted()
}

table Picker   | label: Str       | limit: Int {
  finder       | "Find a branch"  | 30
  move_genus   | "Its new family" | 50
  move_family  | "Its new order"  | 50
  place_family | "Family"         | 50
  place_order  | "Order"          | 50
}

// Each name is an order and its family. Returns the tab, and all the options in the tree's order.
fn open_picker(picker: Picker) -> (BrowserTab, List<Text>) {
  names = all_names()
  all = founded("Zz, Zz, Zzz\n{names.map(name => "{name}, {name}").join("\n")}")
  if picker is :finder {
    options = names.map(name => Text("{name} order")) + names.map(name => Text("{name} family"))
    return (all.ann.open_tab("/tree"), options)
  }

  if picker is :place_family | :place_order {
    hand_in(all.ann, "Felis catus")
    tab = all.curator.open_tab("/review")
    tab.click("Place the genus of Felis catus")
    return (tab, names)
  }

  genus = all.branch("Zzz")
  id = if picker is :move_genus { genus.id } else { genus.parent_id else panic("it has a family") }
  tab = all.curator.open_tab("/tree?branch={id}")
  tab.click("Move")
  (tab, names)
}

test "a picker offers exact matches, then beginnings, then the rest, and says if it has more" {
  set_time_limit(5m)
  play(() => {
    picker = each(Picker.all)
    (tab, options) = open_picker(picker)
    var rng = random.new(u64(each(0..3)))
    for size in 1..=7 {
      sought = List.filled_by(size, _ => ["a", "b"][rng.below(2)]).join("")
      at = rng.below(size + 1)
      typed = [Text(sought), sought.upper_ascii(), "{sought[..at]}-{sought[at..]}"][rng.below(3)]
      tab.type(picker.label, "{["", " "][rng.below(2)]}{typed}{["", " ", "\u{a0}"][rng.below(3)]}")

      var exact = List<Text>(), beginning = List<Text>(), rest = List<Text>()
      for option in options {
        name = option.cut(' ').0.lower_ascii()
        if name == sought {
          exact.push(option)
        } else if name.starts_with(sought) {
          beginning.push(option)
        } else if name.contains(sought) {
          rest.push(option)
        }
      }

      wanted = exact + beginning + rest
      expect offered(tab) == wanted[..min(wanted.size, picker.limit)]
      expect says_more_match(tab) == (wanted.size > picker.limit)
    }
  })
}
