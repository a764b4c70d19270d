// Draws the whole week, with a band for each walker and a column for each day.
import unicode
import extra/tui { Frame, Run, Style }
import /src/agency { Agency }
import /src/board { Board }
import /src/grid { Cursor, Entry }
import /src/week { Day }
import ./styles

// A day with no stops only needs room for its name.
const quiet_day_width = 5

data Column { day: Day, left: Int, width: Int }

// A walker's name is on the row `top`, and their cells, one for each day, are below it.
data Band { name: Text, cells: List<List<Entry>>, top: Int }

pub fn draw(edit frame: Frame, board: Board, cursor: Cursor, carried: Entry?) {
  columns = lay_out_days(board.agency, frame.columns)
  (bands, height) = lay_out_walkers(board.agency)

  // The grid scrolls just enough to keep a quarter of the frame below the cursor.
  cursor_row = bands[cursor.row].top + 1 + cursor.line
  overflow = max(height - frame.rows, 0)
  scroll = (cursor_row + 1 + frame.rows / 4 - frame.rows).clamp(0, overflow)

  for row, band in bands {
    top = band.top - scroll
    if top >= frame.rows { break }
    for column in columns {
      runs = band.cells[Int(column.day)].map(entry => {
        run = entry_run(board, entry)
        if carried == entry { Run { text: "»{run.text}", style: styles.accent } } else { run }
      })

      has_cursor = row == cursor.row and column.day == cursor.day
      draw_cell(edit frame, runs, column, top + 1, if has_cursor { cursor.line } else { none })
    }

    // A name that has scrolled off the top stays pinned below the days.
    frame.put(0, max(top, 1), "─".repeat(frame.columns), styles.muted)
    frame.put(1, max(top, 1), " {band.name} ", styles.accent)
  }

  draw_days(edit frame, columns, week.day_of(board.agency.now()))
  if scroll > 0 { frame.put(frame.columns - 1, 2, "↑", styles.accent) }
  if scroll < overflow {
    frame.put(frame.columns - 1, frame.rows - 1, "↓", styles.accent)
  }
}

fn lay_out_days(agency: Agency, width: Int) -> List<Column> {
  busy_days = Day.all.filter(day => agency.stops.any((_, stop) => stop.day == day))
  spare = max(width - 7 * quiet_day_width, 0)
  var columns = List<Column>(), left = 0
  for day in Day.all {
    extra = if busy_days.is_empty() {
      spare / 7
    } else if busy_days.has(day) {
      spare / busy_days.size
    } else {
      0
    }

    columns.push(Column { day, left, width: quiet_day_width + extra })
    left += quiet_day_width + extra
  }

  columns
}

// Also returns the height of the whole grid, whose first row has the days.
fn lay_out_walkers(agency: Agency) -> (List<Band>, Int) {
  var bands = List<Band>(), top = 1
  for walker in agency.walkers_by_name() {
    cells = Day.all.map(day => grid.cell(agency, walker, day))
    var lines = 1
    for cell in cells { lines = max(lines, cell.size) }
    bands.push(Band { name: agency.walkers[walker].name, cells, top })
    top += 1 + lines
  }

  (bands, top)
}

fn draw_days(edit frame: Frame, columns: [Column], today: Day) {
  frame.put(0, 0, " ".repeat(frame.columns), styles.plain)
  for column in columns {
    if column.day == today {
      frame.put(column.left, 0, "{column.day.title}•", styles.accent)
    } else {
      frame.put(column.left, 0, column.day.title, styles.heading)
    }
  }
}

fn draw_cell(edit frame: Frame, take runs: List<Run>, column: Column, top: Int, selected: Size?) {
  if runs.is_empty() { runs.push(Run { text: "·", style: styles.muted }) }

  room = column.width - 1
  for line, run in runs {
    text = unicode.pad_end(unicode.truncate(run.text, room), room)
    frame.put(column.left, top + line, text, Style { ..run.style, reverse: selected == line })
  }
}

fn entry_run(board: Board, entry: Entry) -> Run {
  agency = board.agency
  match entry {
    :stop(id) => {
      stop = agency.stops[id]
      place = if stop.site is :office { "Office" } else { agency.site_name(stop.site) }
      Run { text: "{week.clock_text(stop.start)} {place}" }
    }
    :dog(pickup) => {
      name = agency.dogs[pickup.dog].name
      route = board.route_to(pickup.next_time(agency))
        else return Run { text: " ✗ {name}", style: styles.bad }
      if route.is_empty() { return Run { text: " ✓ {name}", style: styles.good } }
      Run { text: " ⇄ {name}", style: styles.handover }
    }
  }
}
