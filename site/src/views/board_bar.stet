// The controls for the sample board that's sent through every machine.
import browser
import icons { Icon }
import widgets/menus
import widgets/toasts
import ../rules/lane { Board, longest_sample, shortest_sample, thickest_sample, thinnest_sample }
import ../rules/matching { Measure }
import ../rules/samples { Sample }
import ../state/settings
import ../state/workshop
import ./length_field { Entry, LengthField }

pub view BoardBar() {
  board = settings.board
  step = settings.units.step

  <div class="board-bar" role="group" aria-label="Sample board">
    <select
      aria-label="Kind of board"
      on.pointerdown={take_typed()}
      value={Sample.like(board)}
      on.change={if value is some(sample) { settings.set_board(sample.board) }}
    >
      for sample in Sample.all { <option value={sample.name}>{sample.label}</option> }
      if Sample.like(board) is none { <option value="">"Your own board"</option> }
    </select>
    <input
      type="range"
      aria-label="Board length"
      aria-valuetext={settings.units.sample_length(board.length)}
      min={shortest_sample.ceil_div(step)}
      max={longest_sample / step}
      value={board.length / step}
      on.pointerdown={take_typed()}
      on.input={settings.set_board(Board {
        ..settings.board,
        length: (value * step).clamp(shortest_sample, longest_sample),
      })}
    />
    <b class="board-length">{settings.units.sample_length(board.length)}</b>
    <menus.Popover class="ghost" aria-label="Exact size" popup_label="The board’s exact size">
      view label() {
        <span class="wide-only">
          "{settings.units.number(settings.board.thickness)} × {settings.units.short(settings.board.width)}"
        </span>
        <Icon name={icons.ruler}/>
      }
      <ExactSize/>
    </menus.Popover>
  </div>
}

type Dimension = length | width | thickness

// What's been typed in the popup and not yet taken. It's kept here because a press outside the
// popup removes the fields, and a field that's removed reports no change.
var typed: (Dimension, Entry)? = none

view ExactSize() {
  <div class="stack exact-size" on.keydown.escape={@typed = none}>
    <LengthField
      label="Length of board"
      length={settings.board.length}
      measure={Measure.between(shortest_sample, longest_sample)}
      on.type={@typed = (:length, value)}
      on.set={resize(:length, value)}
    />
    <LengthField
      label="Width of board"
      length={settings.board.width}
      measure={Measure.board_width(workshop.saved)}
      on.type={@typed = (:width, value)}
      on.set={resize(:width, value)}
    />
    <LengthField
      label="Thickness of board"
      length={settings.board.thickness}
      measure={Measure.between(thinnest_sample, thickest_sample)}
      on.type={@typed = (:thickness, value)}
      on.set={resize(:thickness, value)}
    />
  </div>
}

fn resize(dimension: Dimension, size: Int) {
  @typed = none
  settings.set_board(match dimension {
    :length => Board { ..settings.board, length: size }
    :width => Board { ..settings.board, width: size }
    :thickness => Board { ..settings.board, thickness: size }
  })
}

fn take_typed() {
  (dimension, entry) = @typed.take() else return
  match entry {
    :length(size) => resize(dimension, size)
    :complaint(words) =>
      toasts.show("The board’s {dimension.name} is as it was. {words}", kind: :error)
  }
}

// A finger's click may come this long after it has lifted.
const click_delay = 400ms

// The size is taken just ahead of a click, and not at the press, since it may move what was
// pressed. The slider and the list act at the press, so they take it themselves.
task take_typed_on_leaving {
  run while @typed is not none

  window.on_click(event => take_if_elsewhere(event), capture: true)
  window.on_keyup(event => take_if_elsewhere(event))
  window.on_pointercancel(event => take_if_elsewhere(event))
  await Window.wait_for_press_outside(".exact-size")
  await Window.wait_for(["pointerup", "blur"])
  await sleep(click_delay)
  take_typed()
}

fn take_if_elsewhere(event: Event) {
  if event.target?.as<Element>()?.closest(".exact-size") is none { take_typed() }
}
