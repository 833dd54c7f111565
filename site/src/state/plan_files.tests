import test_tabs { BrowserTab, css }
import ../views/helpers { choose, enter, open_file, open_still, piece }

with test_tabs

const bring_back = "Bring back my last plan"

fn rename(tab: BrowserTab, from: Str, to: Str) {
  tab.click(piece(from))
  enter(tab, "Name", to)
}

fn is_offered(tab: BrowserTab) -> Bool {
  tab.click("File")
  is_there = tab.is_visible(bring_back)
  tab.press("escape")
  is_there
}

test "my plan outlasts the example, an empty garage and a reload" {
  tab = open_still()
  expect not is_offered(tab)
  rename(tab, "Cart", "Mine")
  choose(tab, "Load the example")
  choose(tab, "Start with an empty garage")
  tab.reload()
  expect is_offered(tab)
  choose(tab, bring_back)
  expect tab.count(piece("Mine")) == 1 and not is_offered(tab)
}

test "bringing a plan back swaps it with the one that's shown" {
  tab = open_still()
  rename(tab, "Cart", "First")
  choose(tab, "Load the example")
  rename(tab, "Cart", "Second")
  open_file(tab, "notes.json", "not a plan")
  tab.reload()
  for name in ["First", "Second"] {
    choose(tab, bring_back)
    expect tab.count(piece(name)) == 1
  }

  tab.click("Undo")
  expect tab.count(piece("First")) == 1
}
