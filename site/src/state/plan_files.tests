import json
import test_tabs { BrowserTab, css }
import ../rules/example { empty_shop, example_shop }
import ../rules/length { inch }
import ../views/helpers { choose, enter, open_file, open_still, piece }

with test_tabs

const bring_back = "Bring back my last plan"

fn rename(tab: BrowserTab, from: Str, to: Str) {
  tab.click(piece(from))
  enter(tab, "Name", to)
}

fn is_offered(tab: BrowserTab) -> Bool {
  tab.click("File")
  is_there = tab.is_visible(bring_back)
  tab.press("escape")
  is_there
}

test "my plan outlasts the example, an empty garage and a reload" {
  tab = open_still()
  expect not is_offered(tab)
  rename(tab, "Cart", "Mine")
  choose(tab, "Load the example")
  choose(tab, "Start with an empty garage")
  tab.reload()
  expect is_offered(tab)
  choose(tab, bring_back)
  expect tab.count(piece("Mine")) == 1 and not is_offered(tab)
}

test "bringing a plan back swaps it with the one that's shown" {
  tab = open_still()
  rename(tab, "Cart", "First")
  choose(tab, "Load the example")
  rename(tab, "Cart", "Second")
  open_file(tab, "notes.json", "not a plan")
  tab.reload()
  for name in ["First", "Second"] {
    choose(tab, bring_back)
    expect tab.count(piece(name)) == 1
  }

  tab.click("Undo")
  expect tab.count(piece("First")) == 1
}

type Step =
  | measure
  | load_example
  | start_empty
  | open_another
  | open_the_same
  | open_junk
  | bring_back
  | replace_too_late
  | undo
  | reload

type Steps = List<Step> where 10 <= it.size <= 14

// What the person should have. `earlier` is what Undo leads back through.
data Desk { shown: Shop, kept: Shop? = none, earlier: List<Shop> = [] }

fn Desk.change(edit self, plan: Shop) { @earlier.push(replace(edit @shown, plan)) }

fn Desk.replace(edit self, plan: Shop) {
  if plan == @shown { return }
  if @shown != example_shop() and @shown != empty_shop() { @kept = copy @shown }
  @change(plan)
}

fn Desk.can_bring_back(self) -> Bool { @kept is some(plan) and plan != @shown }

// `figure` is a number of inches that no earlier step has used, so every plan is different.
fn take_step(tab: BrowserTab, edit desk: Desk, step: Step, figure: Int) {
  var fresh = copy desk.shown
  fresh.standing_room = figure * inch
  match step {
    :measure => {
      tab.click("Garage")
      enter(tab, "Standing room", "{figure}")
      desk.change(fresh)
    }
    :load_example => {
      choose(tab, "Load the example")
      desk.replace(example_shop())
    }
    :start_empty => {
      choose(tab, "Start with an empty garage")
      desk.replace(empty_shop())
    }
    :open_another | :open_the_same => {
      plan = if step == :open_another { fresh } else { copy desk.shown }
      open_file(tab, "{figure}.json", json.encode(plan))
      desk.replace(plan)
    }
    :open_junk => open_file(tab, "{figure}.json", "not a plan")
    :bring_back => if desk.can_bring_back() and copy desk.kept is some(plan) {
      choose(tab, bring_back)
      desk.replace(plan)
    }
    :replace_too_late => {
      tab.store(:local, "workshop", json.encode(fresh), is_heard: false)
      is_empty = desk.shown == empty_shop()
      choose(tab, if is_empty { "Load the example" } else { "Start with an empty garage" })
      desk = Desk { shown: fresh, kept: desk.kept }
    }
    :undo => if desk.earlier.pop() is some(plan) {
      tab.click("Undo")
      desk.shown = plan
    }
    :reload => {
      tab.reload()
      desk.earlier.clear()
    }
  }
}

test "whatever is done, every tab can bring back the last plan that I replaced" (steps: Steps) {
  set_time_limit(120s)
  (tab, other_tab) = (open_still(), open_still())
  var desk = Desk { shown: example_shop() }
  for i, step in [Step.measure] + steps + [:reload, :bring_back] {
    take_step(tab, edit desk, step, 25 + i)
    expect tab.stored(:local, "workshop") == json.encode(desk.shown)
    expect is_offered(other_tab) == desk.can_bring_back()
  }
}
