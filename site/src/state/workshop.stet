// The plan that's being worked on, which is saved in the browser at each change.
import storage
import extra/undo
import widgets/toasts
import ../rules/example { empty_shop, example_shop }
import ../rules/garage { Door }
import ../rules/item { Item }
import ../rules/moving { Drag }
import ../rules/shop { Shop }

var history = undo.History<Shop>.new(max_steps: 200)

// Undoing past another tab's change would erase it.
live store = storage.slot(
  "workshop",
  example_shop(),
  from_text: Shop.read,
  on.outside_change: @history.clear(),
)

// The last plan of the person's own that another replaced.
live last_plan = storage.slot("last-plan", example_shop(), from_text: Shop.read)

// A drag is kept apart from the plan until it's let go, so it's one step to undo, or none if it's
// interrupted.
pub var drag: Drag? = none

pub live saved = @store.value
pub live shop = if @drag is some(held) { held.applied_to(@saved) } else { @saved }
pub live is_unreadable = @store.is_unreadable
pub live can_bring_back = @last_plan.found is some(plan) and plan != @saved
pub live can_undo = @history.can_undo()
pub live can_redo = @history.can_redo()

// Returns false if the change was turned down, which the person has then been told.
pub fn change(make_change: fn(edit Shop)) -> ignorable Bool {
  var changed = copy @saved
  @history.change(edit changed, it => make_change(edit it))
  changed == @saved or save(changed)
}

// A tab that was frozen has missed other tabs' saves. Its change was worked out from an old plan,
// so it's dropped, and the newer plan is shown.
fn save(plan: Shop) -> ignorable Bool {
  shown = copy @saved
  is_current = @store.change(newest => {
    if newest != shown { return false }
    newest = copy plan
    true
  })

  if not is_current {
    @history.clear()
    toasts.show(
      "This plan was changed in another tab. It’s up to date now, so try that again.",
      kind: :warning,
    )
  }

  is_current
}

// Returns false as `change` does. An unchanged example or empty garage is always to be had, so it
// doesn't push out the plan that's kept.
pub fn replace_with(plan: Shop) -> Bool {
  replaced = copy @saved
  if not change(it => it = copy plan) { return false }
  if replaced == plan or replaced == example_shop() or replaced == empty_shop() { return true }
  @last_plan.set(replaced)

  // If only the new plan could be saved, a reload would lose the old one.
  if @last_plan.has_failed and not @store.has_failed {
    undo_change()
    toasts.show("This browser has no room to keep your plan, so it wasn’t replaced.", kind: :error)
    return false
  }

  true
}

// It's read afresh, since a tab that was frozen may have missed a newer one.
pub fn kept_plan() -> Shop? {
  @last_plan.read_again()
  @last_plan.found
}

// The saved text that couldn't be read. The slot sets it aside at the next save, which another tab
// may have made unheard.
pub fn unreadable_text() -> Text? {
  if Storage.get(:local, "workshop") is some(text) and Shop.read(text) is none { return text }
  Storage.get(:local, "workshop.unread")
}

pub fn put(item: Item) { change(it => it.put(item)) }

pub fn put_door(door: Door) { change(it => it.put_door(door)) }

pub fn undo_change() {
  var earlier = copy @saved
  if @history.undo(edit earlier) { save(earlier) }
}

pub fn redo_change() {
  var later = copy @saved
  if @history.redo(edit later) { save(later) }
}

pub fn show_drag(held: Drag?) { @drag = held }

pub fn drop() {
  held = @drag.take() else return
  change(it => it = held.applied_to(it))
}
