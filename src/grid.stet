// The board as a grid, with a row for each walker and a column for each day, and a cursor on it.
import time { Date }
import ./agency { Agency, Stop, StopId, WalkerId, day_plan }
import ./board { Pickup }
import ./dates
import ./week { Day }

// One line of a cell.
pub type Entry = stop(StopId) | dog(Pickup)

// An entry that's being moved, and the date that it's from. There's none in "Every week".
pub data Carried { entry: Entry, date: Date? }

// The seven dates from today, or the seven after those.
pub type Page = Int where 0 <= it <= 1

// `row` counts walkers in order of name, and `line` counts the entries in the cell. There's no
// `page` in "Every week".
pub data Cursor { row: Size = 0, day: Day, line: Size = 0, page: Page? = none }

pub fn Entry.stop_id(self) -> StopId {
  match self {
    :stop(id) => id
    :dog(pickup) => pickup.stop
  }
}

// A walker's part of a column's stops. Each stop is followed by its dogs.
pub fn cell(stops: Map<StopId, Stop>, walker: WalkerId) -> List<Entry> {
  var entries = List<Entry>()
  for stop in day_plan(stops, walker) {
    entries.push(:stop(stop))
    for dog in stops[stop].dogs { entries.push(:dog(Pickup { stop, dog })) }
  }

  entries
}

// The entry has to be in the usual week, or else on that date, which has to be shown.
pub fn Cursor.on(agency: Agency, entry: Entry, date: Date? = none) -> Cursor {
  cursor = if date is some(known) {
    page = (known.day_number() - agency.as_of.date.day_number()) / 7
    Cursor { day: week.weekday(known), page }
  } else {
    Cursor { day: agency.stops[entry.stop_id()].day }
  }

  stops = cursor.stops(agency)
  walker = stops[entry.stop_id()].walker
  Cursor {
    ..cursor,
    row: agency.walkers_by_name().find(walker) else panic("a stop has a walker"),
    line: cell(stops, walker).find(entry) else panic("the entry is on the board"),
  }
}

// This is none in "Every week".
pub fn Cursor.date(self, agency: Agency) -> Date? {
  week.days_after(week.next_date(@day, agency.as_of.date), 7 * try @page)
}

// The stops in the cursor's column.
pub fn Cursor.stops(self, agency: Agency) -> Map<StopId, Stop> {
  dates.stops_on(agency, @date(agency) else return agency.usual_day(@day))
}

// This is none if the agency has no walkers.
pub fn Cursor.walker(self, agency: Agency) -> WalkerId? { agency.walkers_by_name().get(@row) }

// This is none in an empty cell.
pub fn Cursor.entry(self, agency: Agency) -> Entry? { @entries(agency).get(@line) }

fn Cursor.entries(self, agency: Agency) -> List<Entry> {
  cell(@stops(agency), @walker(agency) else return [])
}

fn Cursor.last_line(self, agency: Agency) -> Size { max(@entries(agency).size - 1, 0) }

// Brings the cursor back onto the grid, after what it was on has gone.
pub fn Cursor.settle(edit self, agency: Agency) {
  @row = min(@row, max(agency.walkers.size - 1, 0))
  @line = min(@line, @last_line(agency))
}

pub fn Cursor.move_up(edit self, agency: Agency) {
  if @line > 0 {
    @line -= 1
  } else if @row > 0 {
    @row -= 1
    @line = @last_line(agency)
  }
}

pub fn Cursor.move_down(edit self, agency: Agency) {
  if @line < @last_line(agency) { @line += 1 } else { @move_by_walkers(agency, 1) }
}

pub fn Cursor.move_by_walkers(edit self, agency: Agency, step: Int) {
  if 0 <= @row + step < agency.walkers.size { (@row, @line) = (@row + step, 0) }
}

pub fn Cursor.move_by_days(edit self, agency: Agency, step: Int) {
  @day = Day.all[(Int(@day) + step).floor_mod(7)]
  @settle(agency)
}

// The cursor stays on its entry if the same cell has it there too.
pub fn Cursor.turn_to(edit self, agency: Agency, page: Page?) {
  entry = @entry(agency)
  @page = page
  @line = @entries(agency).find_where(other => other == entry) else @line
  @settle(agency)
}
