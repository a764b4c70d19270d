// The state of the interface. There are no ports here, so the caller says what time it is.
import ./agency { Agency }
import ./board { Board }
import ./grid { Cursor }
import ./week

pub data App { board: Frozen<Board>, cursor: Cursor }

pub fn App.new(take board: Board) -> App {
  cursor = Cursor { day: week.day_of(board.agency.now()) }
  App { board: Frozen.of(board), cursor }
}

pub fn App.agency(self) -> read Agency { @board.agency }
