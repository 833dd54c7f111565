import test_tabs { css, open_tab }
import ./helpers { open_still, piece }

with test_tabs

test "the help lists the keys, which do nothing to the plan while it's open" {
  tab = open_still()
  tab.click(piece("Cart"))
  tab.click("How it works")
  expect tab.has_text(css("dialog"), "Duplicate it")
  expect tab.has_text(css("dialog"), "A machine limits a board’s width, but not its thickness.")
  tab.press("delete")
  tab.click("Close")
  expect tab.count(piece("Cart")) == 1
}

test "the help explains rolling out, and where blockers go" {
  tab = open_tab("/")
  tab.click("How it works")
  expect tab.has_text(css(".help"), "A machine with wheels can be rolled out")
  expect tab.has_text(css(".help"), "pushed straight across to the nearer wall")
}
