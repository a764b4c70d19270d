// Keeps a new board to the sheets that the walkers may be carrying. Each board is first traced
// afresh, and a home is only held to its old plan if the two would differ on the sheets.
import ./agency { Agency, HomeId, KeyMove, Promise, Promises }
import ./board { Answers, Board }
import ./calendar { Calendar, end_of_sheets }
import ./routes { Network }
import ./tracing
import ./week { Instant }

// Returns `fresh`, kept to the sheets of `before`. `unchanged` is its agency without the change.
pub fn keep(fresh: Board, before: Board, unchanged: Agency, answers: Answers) -> Board {
  claim identical(result.agency, Agency { ..fresh.agency, promised: result.agency.promised })

  var promised = to_hold(fresh, on_sheets(before, fresh.agency, fresh.calendar), answers)

  // If the change bears on a home, the fresh plan stands when it's shorter or breaks no promise.
  kept = fresh.keeping_to(promised)
  promised.retain((home, promises) => {
    planned = made_by(fresh, fresh.calendar, home, promises.until).list
    is_fresh_better = handover_count(fresh, home) < handover_count(kept, home)
      or promises.list.all(promise => planned.has(promise))
    not (is_fresh_better and bears_on(home, unchanged, fresh))
  })

  if promised.size == kept.agency.promised.size { kept } else { fresh.keeping_to(promised) }
}

// The same for an undo, which goes back to the sheets that its change had `altered`.
pub fn restore(
  fresh: Board,
  before: Board,
  altered: Map<HomeId, Promises>,
  answers: Answers,
) -> Board {
  claim identical(result.agency, Agency { ..fresh.agency, promised: result.agency.promised })

  var sheets = on_sheets(before, fresh.agency, fresh.calendar)
  for home, promises in altered { sheets[home] = promises }
  fresh.keeping_to(to_hold(fresh, sheets, answers))
}

// What was left to do on the sheets of `before`, for each home where `after` says otherwise.
pub fn altered(before: Board, after: Board, answers: Answers) -> Map<HomeId, Promises> {
  unchanged = Agency { ..before.agency, as_of: after.agency.as_of }
  departures(after, on_sheets(before, unchanged, Calendar(unchanged)), answers)
}

// Whether the sheets of `later` say just what `board` had planned for those days.
pub fn are_kept(board: Board, later: Board) -> Bool {
  until = end_of_sheets(later.agency.now())
  later.agency.homes.all((home, _) => {
    made_by(board, later.calendar, home, until) == made_by(later, later.calendar, home, until)
  })
}

// What a board's sheets may have said about each of `agency`'s homes, by that agency's time.
fn on_sheets(board: Board, agency: Agency, calendar: Calendar) -> Map<HomeId, Promises> {
  until = printed_until(board, agency.now())
  Map.of(agency.homes.keys(), home => (home, made_by(board, calendar, home, until)))
}

// Printing saves nothing, so the board may have been printed at any time until a handover was
// overdue. Its whole plan counts as printed as it comes within a week, so that it needs no review.
fn printed_until(board: Board, now: Instant) -> Instant {
  overdue = board.trails.values().flat_map(trail => trail.handovers.map(step => step.until)).min()
  last_chance = max(end_of_sheets(board.agency.now()), overdue else now)
  end_of_sheets(now.clamp(board.agency.now(), last_chance))
}

// A board's handovers for a home before `until`, and the copies that it has for `calendar`'s walks.
fn made_by(board: Board, calendar: Calendar, home: HomeId, until: Instant) -> Promises {
  var list = List<Promise>()
  for key in board.agency.keys_of(home) {
    for handover in board.trails[key].handovers {
      list.push(Promise { key, task: :pass(handover) })
    }
  }

  for need in calendar.needs_of(home) {
    if board.key_for(home, need) is some(key) { list.push(Promise { key, task: :serve(need) }) }
  }

  list.retain(promise => promise.task.start() < until)
  Promises { list: list.sorted_by(promise => promise.task.start()), until }
}

// What's left to do on the sheets, for each home where `board` says otherwise.
fn departures(
  board: Board,
  sheets: Map<HomeId, Promises>,
  answers: Answers,
) -> Map<HomeId, Promises> {
  var found = Map<HomeId, Promises>()
  for home, promises in sheets {
    list = promises.list.filter(promise => match promise.task {
      :pass(handover) => answers.get(KeyMove { key: promise.key, handover }) != true
      :serve(need) => need.period.end > board.agency.now()
    })

    left = Promises { ..promises, list }
    if left != made_by(board, board.calendar, home, left.until) { found[home] = left }
  }

  found
}

// A home isn't held to its sheets once one of its handovers has been missed.
fn to_hold(fresh: Board, sheets: Map<HomeId, Promises>, answers: Answers) -> Map<HomeId, Promises> {
  var held = departures(fresh, sheets, answers)
  held.retain((_, promises) => not promises.list.any(promise => {
    promise.task is :pass(handover) and handover.until <= fresh.agency.now()
  }))

  held
}

fn handover_count(board: Board, home: HomeId) -> Int {
  board.agency.keys_of(home).sum(key => board.trails[key].handovers.size)
}

// Whether a change alters a home's keys or walks, or the fewest handovers that they can do with.
fn bears_on(home: HomeId, unchanged: Agency, fresh: Board) -> Bool {
  changed = fresh.agency
  calendar = Calendar(unchanged)
  copies = changed.keys_of(home)
  if copies != unchanged.keys_of(home)
      or copies.any(key => changed.keys[key].holder != unchanged.keys[key].holder)
      or fresh.calendar.needs_of(home) != calendar.needs_of(home) {
    return true
  }

  trails = tracing.trace_home(Network.new(unchanged, calendar), home)
  trails.values().sum(trail => trail.handovers.size) != handover_count(fresh, home)
}
