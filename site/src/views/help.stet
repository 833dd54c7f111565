// Explains how the page judges a board, and lists the keys.
import icons { Icon }
import widgets/dialog
import widgets/shortcuts
import ../rules/lane { headroom }
import ../state/commands
import ../state/settings

pub view HelpButton() {
  var is_open = false

  <button
    class="ghost icon"
    aria-label="How it works"
    data-tip="How it works"
    on.click={@is_open = true}
  >
    <Icon name={icons.circle_question_mark}/>
  </button>
  if @is_open {
    <dialog.Dialog class="help" aria-label="Help" on.close={@is_open = false}>
      <header class="row">
        <h2>"How it works"</h2>
        <button class="ghost icon end" aria-label="Close" on.click={@is_open = false}>
          <Icon name={icons.x}/>
        </button>
      </header>
      <Rules/>
      <h3>"Keys"</h3>
      <p>
        "Tab to anything on the plan, and move it with the arrow keys. Hold Shift for bigger steps. "
        "Enter goes to its measurements."
      </p>
      <shortcuts.Sheet commands={commands.all}/>
    </dialog.Dialog>
  }
}

view Rules() {
  <ul>
    <li>
      <b>"A board needs its own length on both sides of the cutter. "</b>
      "At a miter saw, that lets you cut anywhere along it."
    </li>
    <li>
      <b>"It travels at the height of the machine’s table. "</b>
      "It passes over anything level or lower, and under anything that hangs clear of it."
    </li>
    <li>
      <b>"A machine limits a board’s width, but not its thickness. "</b>
      "Check that yours takes a thick one."
    </li>
    <li>
      <b>"You always need somewhere to stand. "</b>
      "Nothing may be in the dashed square, from the floor up to {settings.units.long(headroom)}."
    </li>
    <li><b>"Only things with wheels get rolled aside. "</b>"Everything else sets the limit."</li>
    <li>
      <b>"What’s in the way is pushed straight across to the nearer wall. "</b>
      "A garage door or a window counts as wall. If that place is taken, or is in the way of the board, you or a side door, it goes to the opposite wall, or else to the nearest free place along a wall. "
      "It’s only left on the open floor if no wall has room."
    </li>
    <li>
      <b>"A machine with wheels can be rolled out to use it. "</b>
      "Its rolled-out length is for the best spot that’s clear of fixed things and side doors, facing any way, with you on the same side of it. "
      "Roll out shows a near spot for your board, and doesn’t change your plan. Check that you can wheel it there, since no route is looked for."
    </li>
    <li><b>"A door or a window counts "</b>"if it’s open, and you allow boards to use it."</li>
  </ul>
  <p class="muted">
    "The figures leave no slack, and say nothing of supporting a long board or of kickback. Your plan stays in this browser."
  </p>
}
