// The plan that's being worked on, which is saved in the browser at each change.
import json
import storage
import extra/undo
import widgets/toasts
import ../rules/example { empty_shop, example_shop }
import ../rules/garage { Door }
import ../rules/item { Item }
import ../rules/shop { Shop }
import ./dragging

const plan_key = "workshop"
const kept_key = "last-plan"

// A plan, and whether the step that led to it was a Bring back.
data Version { plan: Shop, is_brought_back: Bool }

var history = undo.History<Version>.new(max_steps: 200)
var is_brought_back = false

// Undoing past another tab's change would erase it.
live store =
  storage.slot(plan_key, example_shop(), from_text: Shop.read, on.outside_change: @history.clear())

// The last plan of the person's own that another replaced.
live last_plan = storage.slot(kept_key, example_shop(), from_text: Shop.read)

pub live saved = @store.value
pub live shop = if dragging.drag is some(held) { held.applied_to(@saved) } else { @saved }
pub live is_unreadable = @store.is_unreadable
pub live can_bring_back = @last_plan.found is some(plan) and plan != @saved
pub live can_undo = @history.can_undo()
pub live can_redo = @history.can_redo()

live version = Version { plan: @saved, is_brought_back: @is_brought_back }

// Returns false if the change was turned down, which the person has then been told.
pub fn change(make_change: fn(edit Shop)) -> ignorable Bool {
  var changed = copy @saved
  make_change(edit changed)
  changed == @saved or step_to(Version { plan: changed, is_brought_back: false })
}

fn step_to(next: Version, is_replacing: Bool = false) -> Bool {
  before = copy @version
  is_taken = if is_replacing { save_and_keep(next) } else { save(next) }
  if is_taken { @history.record(before) }
  is_taken
}

// A tab that was frozen has missed other tabs' saves. Its change was worked out from an old plan,
// so it's dropped, and the newer plan is shown.
fn save(next: Version) -> ignorable Bool {
  shown = copy @saved
  is_current = @store.change(newest => {
    if newest != shown { return false }
    newest = copy next.plan
    true
  })

  @is_brought_back = next.is_brought_back
  if not is_current {
    @history.clear()
    toasts.show(
      "This plan was changed in another tab. It’s up to date now, so try that again.",
      kind: :warning,
    )
  }

  is_current
}

// Returns false as `change` does.
pub fn replace_with(plan: Shop, is_bringing_back: Bool) -> Bool {
  plan == @saved or step_to(Version { plan, is_brought_back: is_bringing_back }, is_replacing: true)
}

// Saves a plan and keeps the one that it replaces, or else does neither and returns false.
fn save_and_keep(next: Version) -> Bool {
  replaced = copy @version
  if not is_own(replaced.plan) { return save(next) }

  // Saving what's shown finds out whether another tab has changed it.
  if not save(replaced) { return false }
  if not store_together(next.plan, replaced.plan) {
    toasts.show("This browser has no room to keep your plan, so it wasn’t replaced.", kind: :error)
    return false
  }

  @store.set(next.plan)
  @last_plan.set(replaced.plan)
  @is_brought_back = next.is_brought_back
  true
}

// An unchanged example or empty garage is always to be had, so it doesn't push out the one that's
// kept.
fn is_own(plan: Shop) -> Bool { plan != example_shop() and plan != empty_shop() }

// Stores what there's room for, unless a plan would then be lost. In that case it puts back what
// was there, and returns false. It goes round the slots, since they can't take a save back.
fn store_together(next: Shop, replaced: Shop) -> Bool {
  (saved_text, kept_text) = (Storage.get(:local, plan_key), Storage.get(:local, kept_key))
  is_safe = match store_texts(json.encode(next), json.encode(replaced)) {
    (true, true) => true
    (true, false) => false
    // A plan that's being brought back has just lost its only copy.
    (false, true) => Shop.read(kept_text else "") != next
    // The next save that fits would erase what's saved, so that mustn't be the person's own.
    (false, false) => not (Shop.read(saved_text else "") is some(plan) and is_own(plan))
  }

  if not is_safe { _ = store_texts(saved_text, kept_text) }
  is_safe
}

// Returns which of the two were stored. Either may make room for the other.
fn store_texts(plan: Str?, kept: Str?) -> (Bool, Bool) {
  is_saved = store_plan_text(plan)
  is_kept = Storage.set(:local, kept_key, kept)
  (is_saved or store_plan_text(plan), is_kept)
}

// Text that can't be read is left for the slot to set aside.
fn store_plan_text(text: Str?) -> Bool {
  not @store.is_unreadable and Storage.set(:local, plan_key, text)
}

// It's read afresh, since a tab that was frozen may have missed a newer one.
pub fn kept_plan() -> Shop? {
  @last_plan.read_again()
  @last_plan.found
}

// The saved text that couldn't be read. The slot sets it aside at the next save, which another tab
// may have made unheard.
pub fn unreadable_text() -> Text? {
  if Storage.get(:local, plan_key) is some(text) and Shop.read(text) is none { return text }
  Storage.get(:local, "{plan_key}.unread")
}

pub fn put(item: Item) { change(it => it.put(item)) }

pub fn put_door(door: Door) { change(it => it.put_door(door)) }

pub fn undo_change() {
  var earlier = copy @version
  if @history.undo(edit earlier) and not revisit(earlier, @is_brought_back) {
    @history.redo(edit earlier)
  }
}

pub fn redo_change() {
  var later = copy @version
  if @history.redo(edit later) and not revisit(later, later.is_brought_back) {
    @history.undo(edit later)
  }
}

// Undoing or redoing a Bring back is a replacement too, so the two plans swap again. And a kept
// plan that there was no room for has to be stored before it's left.
fn revisit(version: Version, is_bring_back: Bool) -> Bool {
  is_kept_unsaved = @last_plan.has_failed and @last_plan.found == @saved
  if is_bring_back or is_kept_unsaved { save_and_keep(version) } else { save(version) }
}
