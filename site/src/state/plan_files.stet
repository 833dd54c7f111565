// Replacing the whole plan, bringing back the last one, and keeping one in a file.
import browser
import json
import widgets/toasts
import ../rules/shop { Shop }
import ./dragging
import ./selection
import ./stored_text { unreadable_text }
import ./workshop

// A full plan takes about 20 KB.
const largest_file = 1_000_000

pub fn download() {
  Files.download(File([json.encode(workshop.saved)], "workshop.json"))
}

pub fn download_unreadable() {
  text =
    unreadable_text() else return toasts.show("This browser no longer has that plan.", kind: :error)
  Files.download(File([text], "unreadable-workshop.txt"))
}

pub action open(file: File) {
  queue if running

  text = if Files.size(file) <= largest_file { await Files.read_text(file) } else { none }
  shop = Shop.read(text else "") else return toasts.show(
    "{Files.name(file)} isn’t a workshop plan, so nothing was changed.",
    kind: :error,
  )

  start_with(shop, "Opened {Files.name(file)}.")
}

pub fn start_with(replacement: Shop, notice: Str) {
  switch_to(replacement, :replacement, "{notice} Undo brings back your last plan.")
}

pub fn bring_back() {
  plan = workshop.kept_plan() else return
  switch_to(plan, :bring_back, "Your last plan is back.")
}

fn switch_to(plan: Shop, step: workshop.Step, notice: Str) {
  dragging.let_go()
  selection.pick(none)
  if workshop.step_to(plan, step) { toasts.show(notice) }
}
