// The plan that's being worked on, which is saved in the browser at each change.
import storage
import extra/undo
import widgets/toasts
import ../rules/example { empty_shop, example_shop }
import ../rules/garage { Door }
import ../rules/item { Item }
import ../rules/moving { Drag }
import ../rules/shop { Shop }

// A plan, and whether the step that led to it was a Bring back.
data Version { plan: Shop, is_brought_back: Bool }

var history = undo.History<Version>.new(max_steps: 200)
var is_brought_back = false

// Undoing past another tab's change would erase it.
live store = storage.slot(
  "workshop",
  example_shop(),
  from_text: Shop.read,
  on.outside_change: @history.clear(),
)

// The last plan of the person's own that another replaced.
live last_plan = storage.slot("last-plan", example_shop(), from_text: Shop.read)

// A drag is kept apart from the plan until it's let go, so it's one step to undo, or none if it's
// interrupted.
pub var drag: Drag? = none

pub live saved = @store.value
pub live shop = if @drag is some(held) { held.applied_to(@saved) } else { @saved }
pub live is_unreadable = @store.is_unreadable
pub live can_bring_back = @last_plan.found is some(plan) and plan != @saved
pub live can_undo = @history.can_undo()
pub live can_redo = @history.can_redo()

live version = Version { plan: @saved, is_brought_back: @is_brought_back }

// Returns false if the change was turned down, which the person has then been told.
pub fn change(make_change: fn(edit Shop)) -> ignorable Bool {
  var changed = copy @saved
  make_change(edit changed)
  changed == @saved or step_to(Version { plan: changed, is_brought_back: false })
}

fn step_to(next: Version) -> Bool {
  @history.record(@version)
  save(next)
}

// A tab that was frozen has missed other tabs' saves. Its change was worked out from an old plan,
// so it's dropped, and the newer plan is shown.
fn save(next: Version) -> ignorable Bool {
  shown = copy @saved
  is_current = @store.change(newest => {
    if newest != shown { return false }
    newest = copy next.plan
    true
  })

  @is_brought_back = next.is_brought_back
  if not is_current {
    @history.clear()
    toasts.show(
      "This plan was changed in another tab. It’s up to date now, so try that again.",
      kind: :warning,
    )
  }

  is_current
}

// Returns false as `change` does.
pub fn replace_with(plan: Shop, is_bringing_back: Bool) -> Bool {
  replaced = copy @saved
  if plan == replaced { return true }
  step_to(Version { plan, is_brought_back: is_bringing_back })
    and keep(replaced, () => _ = step_back())
}

// Keeps a plan that has just been replaced, or else takes that step back and returns false. An
// unchanged example or empty garage is always to be had, so it doesn't push out the one that's
// kept.
fn keep(replaced: Shop, take_back: fn()) -> ignorable Bool {
  if replaced == example_shop() or replaced == empty_shop() { return true }
  @last_plan.set(replaced)

  // If only the new plan could be saved, a reload would lose the old one.
  if @last_plan.has_failed and not @store.has_failed {
    take_back()
    toasts.show("This browser has no room to keep your plan, so it wasn’t replaced.", kind: :error)
    return false
  }

  true
}

// It's read afresh, since a tab that was frozen may have missed a newer one.
pub fn kept_plan() -> Shop? {
  @last_plan.read_again()
  @last_plan.found
}

// The saved text that couldn't be read. The slot sets it aside at the next save, which another tab
// may have made unheard.
pub fn unreadable_text() -> Text? {
  if Storage.get(:local, "workshop") is some(text) and Shop.read(text) is none { return text }
  Storage.get(:local, "workshop.unread")
}

pub fn put(item: Item) { change(it => it.put(item)) }

pub fn put_door(door: Door) { change(it => it.put_door(door)) }

// Undoing or redoing a Bring back is a replacement too, so the two plans swap again.
pub fn undo_change() {
  undone = copy @version
  if step_back() and undone.is_brought_back { keep(undone.plan, () => _ = step_forward()) }
}

pub fn redo_change() {
  replaced = copy @saved
  if step_forward() and @is_brought_back { keep(replaced, () => _ = step_back()) }
}

fn step_back() -> Bool {
  var earlier = copy @version
  @history.undo(edit earlier) and save(earlier)
}

fn step_forward() -> Bool {
  var later = copy @version
  @history.redo(edit later) and save(later)
}

pub fn show_drag(held: Drag?) { @drag = held }

pub fn drop() {
  held = @drag.take() else return
  change(it => it = held.applied_to(it))
}
