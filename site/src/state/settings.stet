// What belongs to the person and not to the plan: their units, and the board that they're trying.
import json { Json }
import storage
import ../rules/lane { Board }
import ../rules/length { Units }
import ../rules/samples { Sample }

data Settings { units: Units = :imperial, board: Board }
Settings is Json

live store = storage.slot("settings", Settings { board: Sample.plank.board })

pub live units = @store.value.units
pub live board = @store.value.board

pub fn set_units(units: Units) { @store.change(it => it.units = units) }

pub fn set_board(board: Board) { @store.change(it => it.board = board) }
