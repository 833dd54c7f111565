// The two plans that the browser holds: the one that's shown, and the last one of the person's own
// that another replaced. Nothing is saved over a plan that this tab hasn't shown. Which steps keep
// the plan that they leave is up to workshop.stet.
import storage
import ../rules/example { example_shop, is_own }
import ../rules/shop { Shop }
import ./stored_text { kept_key, plan_key, store_both }

// A tab that was frozen has missed other tabs' saves. What it would save was worked out from an old
// plan, so it's `out_of_date`, and the newer plan is shown instead.
pub type Outcome = done | out_of_date | no_room_to_keep

pub helper plans(on.outside_change) {
  live shown_slot = storage.slot(
    plan_key,
    example_shop(),
    from_text: Shop.read,
    on.outside_change: on.outside_change(),
  )

  live kept_slot = storage.slot(kept_key, example_shop(), from_text: Shop.read)

  pub live shown = @shown_slot.value
  pub live kept = @kept_slot.found
  pub live is_unreadable = @shown_slot.is_unreadable

  // Whether the plan that's shown is the kept one, and there was no room to store it as that.
  pub live awaits_keeping = @kept_slot.has_failed and @kept == @shown

  // A plan that there's no room for is still shown, and the slot says that it wasn't saved.
  pub fn save(next: Shop) -> Outcome {
    expected = copy @shown
    @shown_slot.change(newest => {
      if newest != expected { return Outcome.out_of_date }
      newest = copy next
      Outcome.done
    })
  }

  // Saves a plan and keeps the one that it replaces, or else does neither.
  pub fn save_and_keep(next: Shop) -> Outcome {
    replaced = copy @shown
    if not is_own(replaced) { return save(next) }
    if newest_plan() != replaced { return :out_of_date }
    if not store_both(next, replaced, @is_unreadable) { return :no_room_to_keep }

    // The slots have to hear of it, or they'd take it for another tab's work. If nothing was lost
    // but a plan didn't fit, its slot holds it until a reload.
    @shown_slot.set(next)
    @kept_slot.set(replaced)
    :done
  }

  // Unlike `read_again`, this also stores a change that there was no room for, if there is now.
  fn newest_plan() -> Shop { @shown_slot.change(newest => copy newest) }

  // It's read afresh, since a tab that was frozen may have missed a newer one.
  pub fn newest_kept() -> Shop? {
    @kept_slot.read_again()
    @kept_slot.found
  }
}
