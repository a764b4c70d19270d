// The board as a grid, with a row for each walker and a column for each day, and a cursor on it.
import ./agency { Agency, StopId, WalkerId, day_plan }
import ./board { Pickup }
import ./week { Day }

// One line of a cell.
pub type Entry = stop(StopId) | dog(Pickup)

// `row` counts walkers in order of name, and `line` counts the entries in the cell.
pub data Cursor { row: Size = 0, day: Day, line: Size = 0 }

pub fn Entry.stop_id(self) -> StopId {
  match self {
    :stop(id) => id
    :dog(pickup) => pickup.stop
  }
}

// Each stop is followed by its dogs.
pub fn cell(agency: Agency, walker: WalkerId, day: Day) -> List<Entry> {
  var entries = List<Entry>()
  for stop in day_plan(agency.usual_day(day), walker) {
    entries.push(:stop(stop))
    for dog in agency.stops[stop].dogs { entries.push(:dog(Pickup { stop, dog })) }
  }

  entries
}

// The entry has to be on the board.
pub fn Cursor.on(agency: Agency, entry: Entry) -> Cursor {
  stop = agency.stops[entry.stop_id()]
  Cursor {
    row: agency.walkers_by_name().find(stop.walker) else panic("a stop has a walker"),
    day: stop.day,
    line: cell(agency, stop.walker, stop.day).find(entry) else panic("the entry is on the board"),
  }
}

// This is none if the agency has no walkers.
pub fn Cursor.walker(self, agency: Agency) -> WalkerId? { agency.walkers_by_name().get(@row) }

// This is none in an empty cell.
pub fn Cursor.entry(self, agency: Agency) -> Entry? { @entries(agency).get(@line) }

fn Cursor.entries(self, agency: Agency) -> List<Entry> {
  cell(agency, @walker(agency) else return [], @day)
}

fn Cursor.last_line(self, agency: Agency) -> Size { max(@entries(agency).size - 1, 0) }

// Brings the cursor back onto the grid, after what it was on has gone.
pub fn Cursor.settle(edit self, agency: Agency) {
  @row = min(@row, max(agency.walkers.size - 1, 0))
  @line = min(@line, @last_line(agency))
}

pub fn Cursor.move_up(edit self, agency: Agency) {
  if @line > 0 {
    @line -= 1
  } else if @row > 0 {
    @row -= 1
    @line = @last_line(agency)
  }
}

pub fn Cursor.move_down(edit self, agency: Agency) {
  if @line < @last_line(agency) { @line += 1 } else { @move_by_walkers(agency, 1) }
}

pub fn Cursor.move_by_walkers(edit self, agency: Agency, step: Int) {
  if 0 <= @row + step < agency.walkers.size { (@row, @line) = (@row + step, 0) }
}

pub fn Cursor.move_by_days(edit self, agency: Agency, step: Int) {
  @day = Day.all[(Int(@day) + step).floor_mod(7)]
  @settle(agency)
}
