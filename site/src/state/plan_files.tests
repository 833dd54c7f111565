import json
import random
import test_tabs { BrowserTab, css }
import ../rules/example { empty_shop, example_shop }
import ../rules/helpers as plans { plank, saw_garage, usual }
import ../rules/item { Item }
import ../rules/length { centimeter }
import ../rules/placing { duplicate }
import ../views/helpers { choose, enter, open_file, open_still, open_with, piece }

with test_tabs

const offer = "Bring back my last plan"

fn rename(tab: BrowserTab, from: Str, to: Str) {
  tab.click(piece(from))
  enter(tab, "Name", to)
}

fn is_offered(tab: BrowserTab) -> Bool {
  tab.click("File")
  is_there = tab.is_visible(offer)
  tab.press("escape")
  is_there
}

test "my plan outlasts the example, an empty garage and a reload" {
  tab = open_still()
  expect not is_offered(tab)
  rename(tab, "Cart", "Mine")
  choose(tab, "Load the example")
  choose(tab, "Start with an empty garage")
  tab.reload()
  expect is_offered(tab)
  choose(tab, offer)
  expect tab.count(piece("Mine")) == 1 and not is_offered(tab)
}

test "bringing a plan back swaps it with the one that's shown" {
  tab = open_still()
  rename(tab, "Cart", "First")
  choose(tab, "Load the example")
  rename(tab, "Cart", "Second")
  open_file(tab, "notes.json", "not a plan")
  tab.reload()
  for name in ["First", "Second"] {
    choose(tab, offer)
    expect tab.count(piece(name)) == 1
  }

  tab.click("Undo")
  expect tab.count(piece("First")) == 1
}

// First is then shown, and Second is kept.
fn open_with_first_brought_back() -> BrowserTab {
  tab = open_still()
  rename(tab, "Cart", "First")
  choose(tab, "Load the example")
  rename(tab, "Cart", "Second")
  choose(tab, offer)
  tab
}

fn expect_after_reload(tab: BrowserTab, shown: Str, kept: Str) {
  tab.reload()
  expect tab.count(piece(shown)) == 1
  choose(tab, offer)
  expect tab.count(piece(kept)) == 1
}

test "undoing a Bring back swaps the two plans again" {
  tab = open_with_first_brought_back()
  tab.click("Undo")
  expect_after_reload(tab, "Second", "First")
}

test "so does redoing it" {
  tab = open_with_first_brought_back()
  for button in ["Undo", "Redo"] { tab.click(button) }

  expect_after_reload(tab, "First", "Second")
}

test "the steps before and after a Bring back are undone and redone without a swap" {
  tab = open_with_first_brought_back()
  rename(tab, "First", "Third")
  for (button, kept) in [
    ("Undo", "Second"),
    ("Undo", "First"),
    ("Undo", "First"),
    ("Redo", "First"),
    ("Redo", "Second"),
    ("Redo", "Second"),
  ] {
    tab.click(button)
    expect tab.stored(:local, "last-plan") == json.encode(example_shop()).replace("Cart", kept)
  }
}

type Step =
  | measure
  | load_example
  | start_empty
  | open_another
  | open_the_same
  | open_junk
  | bring_back
  | replace_too_late
  | undo
  | redo
  | reload

data Edit { from: Shop, to: Shop, is_bring_back: Bool }

// What the person should have. Undo takes back the last of `done`, and Redo the last of `undone`.
data Desk { shown: Shop, kept: Shop? = none, done: List<Edit> = [], undone: List<Edit> = [] }

fn Desk.change(edit self, plan: Shop, is_bring_back: Bool = false) {
  @done.push(Edit { from: replace(edit @shown, plan), to: plan, is_bring_back })
  @undone.clear()
}

fn Desk.keep_shown(edit self) {
  if @shown != example_shop() and @shown != empty_shop() { @kept = copy @shown }
}

fn Desk.replace(edit self, plan: Shop, is_bring_back: Bool = false) {
  if plan == @shown { return }
  @keep_shown()
  @change(plan, is_bring_back: is_bring_back)
}

fn Desk.can_bring_back(self) -> Bool { @kept is some(plan) and plan != @shown }

// `figure` is a number of centimeters that no earlier step has used, so every plan is different.
fn take_step(tab: BrowserTab, edit desk: Desk, step: Step, figure: Int) {
  var fresh = copy desk.shown
  fresh.standing_room = figure * centimeter
  match step {
    :measure => {
      tab.click("Garage")
      enter(tab, "Standing room", "{figure} cm")
      desk.change(fresh)
    }
    :load_example => {
      choose(tab, "Load the example")
      desk.replace(example_shop())
    }
    :start_empty => {
      choose(tab, "Start with an empty garage")
      desk.replace(empty_shop())
    }
    :open_another | :open_the_same => {
      plan = if step == :open_another { fresh } else { copy desk.shown }
      open_file(tab, "{figure}.json", json.encode(plan))
      desk.replace(plan)
    }
    :open_junk => open_file(tab, "{figure}.json", "not a plan")
    :bring_back => if desk.can_bring_back() and copy desk.kept is some(plan) {
      choose(tab, offer)
      desk.replace(plan, is_bring_back: true)
    }
    :replace_too_late => {
      tab.store(:local, "workshop", json.encode(fresh), is_heard: false)
      is_empty = desk.shown == empty_shop()
      choose(tab, if is_empty { "Load the example" } else { "Start with an empty garage" })
      desk = Desk { shown: fresh, kept: desk.kept }
    }
    :undo => if desk.done.pop() is some(last) {
      tab.click("Undo")
      if last.is_bring_back { desk.keep_shown() }
      desk.shown = copy last.from
      desk.undone.push(last)
    }
    :redo => if desk.undone.pop() is some(last) {
      tab.click("Redo")
      if last.is_bring_back { desk.keep_shown() }
      desk.shown = copy last.to
      desk.done.push(last)
    }
    :reload => {
      tab.reload()
      desk = Desk { shown: desk.shown, kept: desk.kept }
    }
  }
}

test "whatever is done, every tab can bring back the last plan that I replaced" {
  set_time_limit(120s)
  var order = random.new(each(0..4)), steps = Step.all.flat_map(step => [step, step, step])
  order.shuffle(edit steps)
  (tab, other_tab) = (open_still(), open_still())
  var desk = Desk { shown: example_shop() }
  for i, step in [Step.measure] + steps + [:reload, :bring_back, :undo, :redo] {
    take_step(tab, edit desk, step, 70 + i)
    expect tab.stored(:local, "workshop") == json.encode(desk.shown)
    expect tab.stored(:local, "last-plan") == desk.kept.map(plan => json.encode(plan))
    expect is_offered(other_tab) == desk.can_bring_back()
  }
}

test "a tab that missed a newer kept plan brings back that one, and doesn't erase it" {
  tab = open_still()
  rename(tab, "Cart", "Older")
  choose(tab, "Load the example")
  newer = json.encode(example_shop()).replace("Cart", "Newer")
  tab.store(:local, "last-plan", newer, is_heard: false)
  choose(tab, offer)
  expect tab.count(piece("Newer")) == 1
}

// Chromium allows a site about this many characters.
const storage_limit = 5 * 1024 * 1024

test "my plan isn't replaced if there's room to save the new one, but not to keep mine" {
  tab = open_still()
  rename(tab, "Cart", "Mine")
  plan_size = json.encode(example_shop()).size
  tab.store(:local, "filler", "x".repeat(storage_limit - plan_size * 3 / 2))
  choose(tab, "Load the example")
  expect tab.has_text(css(".toasts"), "no room to keep your plan") and not is_offered(tab)
  tab.reload()
  expect tab.count(piece("Mine")) == 1
}

// The storage is left with room for only one of the two plans.
test "a Bring back isn't undone if there's no room to keep the plan that it brought back" {
  tab = open_still()
  rename(tab, "Cart", "Mine")
  choose(tab, "Start with an empty garage")
  tab.click("Garage")
  enter(tab, "Standing room", "30")
  choose(tab, offer)
  tab.store(:local, "last-plan", none, is_heard: false)
  tab.store(:local, "filler", "x".repeat(storage_limit - json.encode(example_shop()).size - 200))
  tab.click("Undo")
  expect tab.has_text(css(".toasts"), "no room to keep your plan")
  tab.reload()
  expect tab.count(piece("Mine")) == 1
}

// Fills the site's storage, but for this many characters.
fn leave_room(tab: BrowserTab, room: Int) {
  keys = tab.stored_keys(:local).filter(key => key != "filler")
  used = "filler".size + keys.sum(key => key.size + (tab.stored(:local, key)?.size else 0))
  tab.store(:local, "filler", "x".repeat(storage_limit - used - room))
}

const small_plan = saw_garage([Item { ..usual(2, :cart, 20, 100), name: "Mine" }])

test "my plan isn't replaced if there's no room to save the new one either" {
  tab = open_with(small_plan)
  leave_room(tab, 100)
  choose(tab, "Load the example")
  if each(false, true) {
    choose(tab, "Start with an empty garage")
  } else {
    tab.store(:local, "filler", none)
    tab.press_in(css(".piece[aria-label=Mine], .piece[aria-label=Cart]"), "right")
  }

  expect tab.has_text(css(".toasts"), "no room to keep your plan")
  tab.reload()
  expect tab.count(piece("Mine")) == 1
}

test "nor is it replaced by a file that there's no room for" {
  tab = open_with(small_plan)
  leave_room(tab, 100)
  open_file(tab, "example.json", json.encode(example_shop()))
  expect tab.is_visible("This browser has no room to keep your plan, so it wasn’t replaced.")
  tab.reload()
  expect tab.count(piece("Mine")) == 1
}

// A plan of mine is known by its first cart's name, however many it has been given since.
fn plan_of_mine(figure: Int, carts: Int) -> Shop {
  var plan = empty_shop()
  plan.put(Item { ..usual(2, :cart, 0, 0), name: "Mine {figure}" })
  for id in 3..2 + carts { plan.put(usual(id, :cart, id * 10, 30)) }

  plan
}

fn title_of(plan: Shop) -> Text? {
  name = try plan.items.first()?.name
  if name.starts_with("Mine") { name } else { none }
}

fn stored_plan(tab: BrowserTab, key: Str) -> Shop? { Shop.read(try tab.stored(:local, key)) }

fn stored_plans(tab: BrowserTab) -> List<Shop> {
  ["workshop", "last-plan"].filter_map(key => stored_plan(tab, key))
}

fn is_shown(tab: BrowserTab, plan: Shop) -> Bool {
  tab.count(css(".piece")) == plan.names().size and tab.count(piece(plan.names()[0])) == 1
}

type Strain = usual(Step) | open(carts: Int) | add_cart | fill(room: Int) | refuse_writes | free

// Each cart takes about 200 characters. After a failed save, Stet uses a little room of its own.
const strains: List<Strain> = [
  :usual(:load_example),
  :usual(:start_empty),
  :usual(:bring_back),
  :usual(:bring_back),
  :usual(:undo),
  :usual(:undo),
  :usual(:redo),
  :usual(:redo),
  :usual(:reload),
  :open(1),
  :open(6),
  :add_cart,
  :fill(150),
  :fill(400),
  :refuse_writes,
  :free,
]

// `desk` becomes what I should have if there's room.
fn take_strain(tab: BrowserTab, edit desk: Desk, strain: Strain, figure: Int) {
  match strain {
    :usual(:reload) => {
      tab.reload()
      shown = stored_plan(tab, "workshop") else example_shop()
      desk = Desk { shown, kept: stored_plan(tab, "last-plan") }
    }
    :usual(step) => take_step(tab, edit desk, step, figure)
    :open(carts) => {
      open_file(tab, "{figure}.json", json.encode(plan_of_mine(figure, carts)))
      desk.replace(plan_of_mine(figure, carts))
    }
    :add_cart => if title_of(desk.shown) is some(title) {
      tab.press_in(piece(title), "d")
      var larger = copy desk.shown
      larger.put(duplicate(larger, larger.items[0], plank))
      desk.change(larger)
    }
    :fill(room) => leave_room(tab, room)
    :refuse_writes => tab.set_storage_full(true)
    :free => {
      tab.set_storage_full(false)
      tab.store(:local, "filler", none)
    }
  }
}

// Each step does what it would with room to spare, or else is refused and changes nothing.
fn expect_nothing_is_lost(tab: BrowserTab, take desk: Desk, steps: [Strain]) {
  for i, strain in steps {
    var with_room = copy desk
    before = stored_plans(tab)
    take_strain(tab, edit with_room, strain, 70 + i)
    after = stored_plans(tab)
    if is_shown(tab, with_room.shown) {
      desk = with_room
    } else {
      expect is_shown(tab, desk.shown) and after == before
      expect tab.has_text(css(".toasts"), "no room to keep your plan")
    }

    expect tab.is_disabled("Undo") == desk.done.is_empty()
    expect tab.is_disabled("Redo") == desk.undone.is_empty()
    wanted = [title_of(desk.shown), title_of(desk.kept else desk.shown)]
    for title in before.filter_map(title_of) {
      if wanted.has(title) { expect after.filter_map(title_of).has(title) }
    }
  }
}

fn open_with_two(shown: Shop, kept: Shop) -> (BrowserTab, Desk) {
  tab = open_with(shown)
  tab.store(:local, "last-plan", json.encode(kept))
  (tab, Desk { shown, kept })
}

test "full storage never loses a saved plan that I could otherwise have brought back" {
  set_time_limit(120s)
  var order = random.new(each(0..6)), steps = copy strains
  order.shuffle(edit steps)
  carts = 1 + order.below(5)
  (tab, desk) = open_with_two(plan_of_mine(50, carts), plan_of_mine(51, 6 - carts))
  expect_nothing_is_lost(tab, desk, [Strain.fill(100)] + steps)
}

test "a refused replacement can't be redone, and a change that wasn't saved doesn't let one by" {
  (tab, desk) = open_with_two(plan_of_mine(50, 5), plan_of_mine(51, 1))
  steps: List<Strain> = [:fill(0), :usual(:start_empty), :add_cart, :usual(:start_empty)]
  expect_nothing_is_lost(tab, desk, steps)
}

test "my plan isn't replaced once the browser has stopped saving" {
  tab = open_with(small_plan)
  tab.set_storage_full(true)
  choose(tab, "Start with an empty garage")
  expect tab.has_text(css(".toasts"), "no room to keep your plan") and tab.count(piece("Mine")) == 1
}

test "two plans can be swapped with no room to spare, whichever is the larger" {
  (small, large) = (plan_of_mine(50, 1), plan_of_mine(51, 6))
  (tab, _) = open_with_two(small, large)
  leave_room(tab, 0)
  choose(tab, offer)
  expect stored_plans(tab) == [large, small]
  tab.click("Undo")
  expect stored_plans(tab) == [small, large]
  expect not tab.has_text(css("body"), "couldn't be saved")
}

test "a plan that was kept while nothing could be saved is stored before Redo leaves it" {
  tab = open_still()
  steps: List<Strain> = [:open(1), :usual(:load_example), :free, :usual(:undo), :usual(:redo)]
  expect_nothing_is_lost(tab, Desk { shown: example_shop() }, [Strain.refuse_writes] + steps)
  expect stored_plans(tab) == [example_shop(), plan_of_mine(71, 1)]
}

test "a browser that saves nothing can still replace a plan, and bring it back" {
  tab = open_still()
  tab.set_storage_full(true)
  rename(tab, "Cart", "Mine")
  choose(tab, "Load the example")
  expect tab.count(piece("Mine")) == 0
  choose(tab, offer)
  expect tab.count(piece("Mine")) == 1
}

const rescue = "Save its text to a file"

test "a saved plan that can't be read can be saved to a file, just as it is" {
  tab = open_still()
  texts: List<Text> = ["not a plan", "", " \{\"garage\": \"Grün\"\r\n\t", "\u{feff}null\n"]
  for text in texts {
    tab.store(:local, "workshop", text)
    tab.reload()
    expect tab.has_text(css(".drawings .alert"), "couldn’t be read")
    expect tab.count(css(".piece")) == 15
    tab.click(rescue)
  }

  expect tab.downloads().map(file => file.text()) == texts
}

test "it still can once another tab has saved over it, unheard" {
  tab = open_still()
  tab.store(:local, "workshop", "not a plan")
  tab.store(:local, "workshop.unread", "not a plan", is_heard: false)
  tab.store(:local, "workshop", json.encode(empty_shop()), is_heard: false)
  tab.click(rescue)
  expect tab.downloads().map(file => file.text()) == ["not a plan"]
}
