// The controls for the sample board that's sent through every machine.
import icons { Icon }
import widgets/menus
import ../rules/lane { Board, longest_sample, shortest_sample, thickest_sample, thinnest_sample }
import ../rules/samples { Sample }
import ../state/settings
import ../state/workshop
import ./length_field { ExtentField, LengthField }

pub view BoardBar() {
  board = settings.board
  step = settings.units.step

  <div class="board-bar" role="group" aria-label="Sample board">
    <select
      aria-label="Kind of board"
      value={Sample.like(board)}
      on.change={if value is some(sample) { settings.set_board(sample.board) }}
    >
      for sample in Sample.all { <option value={sample.name}>{sample.label}</option> }
      if Sample.like(board) is none { <option value="">"Your own board"</option> }
    </select>
    <input
      type="range"
      aria-label="Board length"
      aria-valuetext={settings.units.exact(board.length)}
      min={shortest_sample.ceil_div(step)}
      max={longest_sample / step}
      value={board.length / step}
      on.input={settings.set_board(Board {
        ..settings.board,
        length: (value * step).clamp(shortest_sample, longest_sample),
      })}
    />
    <b class="board-length">{settings.units.exact(board.length)}</b>
    <menus.Popover class="ghost" aria-label="Exact size" popup_label="The board’s exact size">
      view label() {
        <span class="wide-only">
          "{settings.units.number(settings.board.thickness)} × {settings.units.short(settings.board.width)}"
        </span>
        <Icon name={icons.ruler}/>
      }
      <ExactSize/>
    </menus.Popover>
  </div>
}

view ExactSize() {
  <div class="stack">
    <LengthField
      label="Length of board"
      length={settings.board.length}
      least={shortest_sample}
      most={longest_sample}
      on.set={settings.set_board(Board { ..settings.board, length: value })}
    />
    <ExtentField
      label="Width of board"
      length={settings.board.width}
      like={workshop.saved.machines().map(machine => Int(machine.widest_board))}
      on.set={settings.set_board(Board { ..settings.board, width: value })}
    />
    <LengthField
      label="Thickness of board"
      length={settings.board.thickness}
      least={thinnest_sample}
      most={thickest_sample}
      on.set={settings.set_board(Board { ..settings.board, thickness: value })}
    />
  </div>
}
