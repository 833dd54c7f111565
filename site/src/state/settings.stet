// What belongs to the person and not to the plan: their units, and the board that they're trying.
import json { Json }
import storage
import ../rules/example { first_board }
import ../rules/lane { Board }
import ../rules/length { Units }

data Settings { units: Units = :imperial, board: Board }
Settings is Json

live store = storage.slot("settings", Settings { board: first_board })

pub live units = @store.value.units
pub live board = @store.value.board
