// Draws seven days, with a band for each walker and a column for each day.
import time { Date }
import unicode
import extra/tui { Frame, Run, Style }
import /src/agency { Agency, Stop, StopId, WalkerId, is_away }
import /src/board { Board }
import /src/dates
import /src/grid { Carried, Cursor, Entry }
import /src/standing { Standing }
import /src/week { Day }
import ./styles

// A day with no stops only needs room for its name, or its name and number. Today's date has a dot
// too, so it counts as busy.
const quiet_day_width = 5
const quiet_date_width = 7

// It has no date in "Every week".
data Column { day: Day, date: Date?, stops: Map<StopId, Stop>, left: Int = 0, width: Int = 0 }

// The notes say what's missing on a date. They come last, and the cursor skips them.
data Cell { entries: List<Entry>, notes: List<Text> }

// A walker's name is on the row `top`, and their cells, one for each column, are below it.
data Band { name: Text, cells: List<Cell>, top: Int }

table style_of(state: Standing) -> Style {
  :in_hand                => styles.good
  :on_its_way             => styles.handover
  :no_key or :needs_cover => styles.bad
  :off_next_time or :over => styles.muted
}

pub fn draw(edit frame: Frame, board: Board, cursor: Cursor, carried: Carried?) {
  columns = lay_out_days(board.agency, cursor, frame.columns)
  (bands, height) = lay_out_walkers(board.agency, columns)

  // The grid scrolls just enough to keep a quarter of the frame below the cursor.
  cursor_row = bands[cursor.row].top + 1 + cursor.line
  overflow = max(height - frame.rows, 0)
  scroll = (cursor_row + 1 + frame.rows / 4 - frame.rows).clamp(0, overflow)

  for row, band in bands {
    top = band.top - scroll
    if top >= frame.rows { break }
    for at, column in columns {
      cell = band.cells[at]
      runs = cell.entries.map(entry => {
        run = entry_run(board, column, entry)
        is_carried = carried == Carried { entry, date: column.date }
        if is_carried { Run { text: "»{run.text}", style: styles.accent } } else { run }
      })

      notes = cell.notes.map(text => Run { text, style: styles.muted })
      has_cursor = row == cursor.row and column.day == cursor.day
      draw_cell(
        edit frame,
        runs + notes,
        column,
        top + 1,
        if has_cursor { cursor.line } else { none },
      )
    }

    // A name that has scrolled off the top stays pinned below the days.
    frame.put(0, max(top, 1), "─".repeat(frame.columns), styles.muted)
    frame.put(1, max(top, 1), " {band.name} ", styles.accent)
  }

  draw_days(edit frame, columns, board.agency.as_of.date)
  if scroll > 0 { frame.put(frame.columns - 1, 2, "↑", styles.accent) }
  if scroll < overflow {
    frame.put(frame.columns - 1, frame.rows - 1, "↓", styles.accent)
  }
}

// The usual week starts on Monday, and the dates from today's day.
fn lay_out_days(agency: Agency, cursor: Cursor, width: Int) -> List<Column> {
  var columns = Day.all.map(day => {
    there = Cursor { ..cursor, day }
    Column { day, date: there.date(agency), stops: there.stops(agency) }
  })

  columns.sort_by_int(column => column.date?.day_number() else 0)
  is_busy = columns.map(column => {
    column.date == agency.as_of.date
      or not column.stops.is_empty()
      or agency.stops.any((_, stop) => stop.day == column.day)
  })

  busy_days = is_busy.count(busy => busy)
  quiet_width = if cursor.page is none { quiet_day_width } else { quiet_date_width }
  spare = max(width - 7 * quiet_width, 0)
  var left = 0
  for at, edit column in columns {
    extra = if busy_days == 0 { spare / 7 } else if is_busy[at] { spare / busy_days } else { 0 }

    (column.left, column.width) = (left, quiet_width + extra)
    left += column.width
  }

  columns
}

// Also returns the height of the whole grid, whose first row has the days.
fn lay_out_walkers(agency: Agency, columns: [Column]) -> (List<Band>, Int) {
  var bands = List<Band>(), top = 1
  for walker in agency.walkers_by_name() {
    cells = columns.map(column => Cell {
      entries: grid.cell(column.stops, walker),
      notes: notes_on(agency, column, walker),
    })

    var lines = 1
    for cell in cells { lines = max(lines, cell.entries.size + cell.notes.size) }
    bands.push(Band { name: agency.walkers[walker].name, cells, top })
    top += 1 + lines
  }

  (bands, top)
}

fn notes_on(agency: Agency, column: Column, walker: WalkerId) -> List<Text> {
  date = column.date else return []
  var notes = standing.missing(agency, column.stops, walker, date).map(id => {
    "*{if agency.stops[id].site is :office { "visit" } else { "walk" }} off"
  })

  if is_away(agency.absences, :walker(walker), date) { notes.push("*Away") }
  notes
}

fn draw_days(edit frame: Frame, columns: [Column], today: Date) {
  frame.put(0, 0, " ".repeat(frame.columns), styles.plain)
  for column in columns {
    if (column.date else week.next_date(column.day, today)) == today {
      frame.put(column.left, 0, "{title(column)}•", styles.accent)
    } else {
      frame.put(column.left, 0, title(column), styles.heading)
    }
  }
}

fn title(column: Column) -> Text {
  date = column.date else return column.day.title
  full = week.date_text(date)
  if full.size < column.width { full } else { "{column.day.title} {date.day}" }
}

fn draw_cell(edit frame: Frame, take runs: List<Run>, column: Column, top: Int, selected: Size?) {
  if runs.is_empty() { runs.push(Run { text: "·", style: styles.muted }) }

  room = column.width - 1
  for line, run in runs {
    text = unicode.pad_end(unicode.truncate(run.text, room), room)
    frame.put(column.left, top + line, text, Style { ..run.style, reverse: selected == line })
  }
}

// By date, a star marks what differs from the usual week.
fn entry_run(board: Board, column: Column, entry: Entry) -> Run {
  agency = board.agency
  stop = column.stops[entry.stop_id()]
  match entry {
    :stop(id) => {
      star = if agency.stops.get(id) == stop { "" } else { "*" }
      place = if stop.site is :office { "Office" } else { agency.site_name(stop.site) }
      is_over = column.date is some(date) and dates.is_over(agency, stop, date)
      style = if is_over { styles.muted } else { styles.plain }
      Run { text: "{star}{week.clock_text(stop.start)} {place}", style }
    }
    :dog(pickup) => {
      star = if dates.is_usual(agency, pickup.stop, stop, pickup.dog) { " " } else { "*" }
      state = standing.of(board, pickup, column.date)
      Run { text: "{star}{state.mark} {agency.dogs[pickup.dog].name}", style: style_of(state) }
    }
  }
}
