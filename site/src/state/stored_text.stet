// The plans as the text that the browser stores. Two things can't be done through the slots in
// saving.stet: taking back a save that there was too little room for, and getting at text that
// can't be read.
import json
import ../rules/example { is_own }
import ../rules/shop { Shop }

pub const plan_key = "workshop"
pub const kept_key = "last-plan"

data Texts { plan: Text?, kept: Text? }

// Which of the two texts there was room for.
type Stored = both | only_plan | only_kept | neither

// Stores a new plan and the one that it replaces, as far as there's room. If a plan would then be
// lost, it puts back what was there, and returns false.
pub fn store_both(next: Shop, replaced: Shop, is_unreadable: Bool) -> Bool {
  before = Texts { plan: Storage.get(:local, plan_key), kept: Storage.get(:local, kept_key) }
  wanted = Texts { plan: json.encode(next), kept: json.encode(replaced) }
  loses_a_plan = match store(wanted, is_unreadable) {
    :both => false
    // The replaced plan is stored nowhere.
    :only_plan => true
    // A plan that's being brought back has just lost its only copy.
    :only_kept => Shop.read(before.kept else "") == next
    // The next save that fits would erase what's saved.
    :neither => Shop.read(before.plan else "") is some(plan) and is_own(plan)
  }

  if loses_a_plan { _ = store(before, is_unreadable) }
  not loses_a_plan
}

// Either text may make room for the other, so the plan gets a second try.
fn store(texts: Texts, is_unreadable: Bool) -> Stored {
  is_saved_first = store_plan(texts.plan, is_unreadable)
  is_kept = Storage.set(:local, kept_key, texts.kept)
  if is_saved_first or store_plan(texts.plan, is_unreadable) {
    if is_kept { :both } else { :only_plan }
  } else {
    if is_kept { :only_kept } else { :neither }
  }
}

// Text that can't be read is left for the slot to set aside.
fn store_plan(text: Str?, is_unreadable: Bool) -> Bool {
  not is_unreadable and Storage.set(:local, plan_key, text)
}

// The saved text that couldn't be read. The slot sets it aside at the next save, which another tab
// may have made unheard.
pub fn unreadable_text() -> Text? {
  if Storage.get(:local, plan_key) is some(text) and Shop.read(text) is none { return text }
  Storage.get(:local, "{plan_key}.unread")
}
