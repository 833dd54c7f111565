// The plan that's being worked on, and the steps that change it, which can be undone.
import extra/undo
import widgets/toasts
import ../rules/garage { Door }
import ../rules/item { Item }
import ../rules/shop { Shop }
import ./dragging
import ./saving

pub type Step = change | replacement | bring_back

// Whether a step is being taken for the first time, or is being undone or redone.
type Pass = first | again

// A plan, and the step that led to it.
data Version { plan: Shop, step: Step }

var history = undo.History<Version>.new(max_steps: 200)
var last_step = Step.change

// Undoing past another tab's change would erase it.
live plans = saving.plans(on.outside_change: @history.clear())

live version = Version { plan: @saved, step: @last_step }

pub live saved = @plans.shown
pub live shop = if dragging.drag is some(held) { held.applied_to(@saved) } else { @saved }
pub live is_unreadable = @plans.is_unreadable
pub live can_bring_back = @plans.kept is some(plan) and plan != @saved
pub live can_undo = @history.can_undo()
pub live can_redo = @history.can_redo()

pub fn kept_plan() -> Shop? { @plans.newest_kept() }

// Returns false if the step was turned down, which the person has then been told.
pub fn step_to(plan: Shop, step: Step) -> Bool {
  if plan == @saved { return true }
  before = copy @version
  is_taken = go_to(Version { plan, step }, step, :first)
  if is_taken { @history.record(before) }
  is_taken
}

pub fn change(make_change: fn(edit Shop)) -> ignorable Bool {
  var changed = copy @saved
  make_change(edit changed)
  step_to(changed, :change)
}

pub fn put(item: Item) { change(it => it.put(item)) }

pub fn put_door(door: Door) { change(it => it.put_door(door)) }

pub fn undo_change() {
  var earlier = copy @version
  if @history.undo(edit earlier) and not go_to(earlier, @last_step, :again) {
    @history.redo(edit earlier)
  }
}

pub fn redo_change() {
  var later = copy @version
  if @history.redo(edit later) and not go_to(later, later.step, :again) {
    @history.undo(edit later)
  }
}

// Whether a step keeps the plan that it leaves. A Bring back swaps the two plans each time. Undo
// and Redo keep no other, unless it's already the kept plan and has yet to be stored as that.
table keeps_plan(step: Step, pass: Pass, awaits_keeping: Bool) -> Bool {
  :bring_back  | _      | _     => true
  :replacement | :first | _     => true
  :change      | :first | _     => false
  _            | :again | true  => true
  _            | :again | false => false
}

// Every step, Undo and Redo is saved here. Returns false if that's turned down.
fn go_to(next: Version, step: Step, pass: Pass) -> Bool {
  outcome = if keeps_plan(step, pass, @plans.awaits_keeping) {
    @plans.save_and_keep(next.plan)
  } else {
    @plans.save(next.plan)
  }

  match outcome {
    :done => @last_step = next.step
    :out_of_date => {
      @history.clear()
      toasts.show(
        "This plan was changed in another tab. It’s up to date now, so try that again.",
        kind: :warning,
      )
    }
    :no_room_to_keep => toasts.show(
      "This browser has no room to keep your plan, so it wasn’t replaced.",
      kind: :error,
    )
  }

  outcome == :done
}
