// The state of the interface. There are no ports here, so the caller says what time it is.
import time { Date }
import ./agency { Absentee, Agency, DogId, Outing, Stop, StopId }
import ./board { Board, Pickup }
import ./calendar
import ./changes { Change }
import ./check_in { CheckIn }
import ./date_changes
import ./dates
import ./desk { Desk, Proposal }
import ./forms { Form }
import ./grid { Carried, Cursor, Entry }
import ./rescue
import ./standing
import ./week { LocalTime }
import ./wording

pub table Tab | key: Char | title: Str {
  board       | '1'       | "Board"
  sheets      | '2'       | "Sheets"
  keys        | '3'       | "Keys"
  dogs        | '4'       | "Dogs"
  homes       | '5'       | "Homes"
  walkers     | '6'       | "Walkers"
  parks       | '7'       | "Parks"
}

// A message that lasts until the next key.
pub type Notice = news(Text) | problem(Text)

pub type Dialog =
  | closed
  | help
  | check_in(CheckIn)
  | form(Form)
  | add_dog(StopId)
  | feud(DogId)
  | absences(Absentee)

pub data App {
  desk: Desk,
  tab: Tab = :board,
  // The selection on a tab that lists records.
  roster_row: Size = 0,
  cursor: Cursor,
  // The dog or the stop that's being moved.
  carried: Carried? = none,
  dialog: Dialog = :closed,
  // The selection in a dialog that picks a dog or an absence.
  picked_row: Size = 0,
  notice: Notice? = none,
  // The day whose sheets are waiting to be written to a file.
  printout: Date? = none,
  // When the board last tried to catch up with the clock.
  last_tick: LocalTime,
}

// The cursor starts on today, however long ago the board was saved.
pub fn App.new(take board: Board, now: LocalTime) -> App {
  cursor = Cursor { day: week.weekday(now.date) }
  App { cursor, last_tick: board.agency.as_of, desk: Desk(board) }
}

pub fn App.board(self) -> read Board { @desk.board }

pub fn App.agency(self) -> read Agency { @desk.board.agency }

// The board is left alone while the manager is being asked about it.
pub fn App.tick(edit self, now: LocalTime) {
  // It's the plan for this very minute, or the manager is told that it isn't.
  claim if @dialog is :closed and @desk.stage is :idle {
    @agency().now() == now.instant() or @needs_check_in()
  }

  if now == @last_tick or @dialog is not :closed or @desk.stage is not :idle { return }
  @last_tick = now
  _ = @desk.keep_time(now)

  // At midnight, the cursor's column can turn into another date.
  @cursor.settle(@desk.board.agency)
}

// The board can be ahead of the clock too, if that was set back.
pub fn App.needs_check_in(self) -> Bool { @agency().as_of != @last_tick }

pub fn App.complain(edit self, message: Str) { @notice = :problem(message) }

pub fn App.propose(edit self, take change: Change, now: LocalTime) {
  @desk.propose(change, now) catch refusal { @complain(refusal.reason) }
}

// If keys have to be checked in first, this says so before anything is typed in vain.
pub fn App.open(edit self, take dialog: Dialog, now: LocalTime) {
  if @board().has_overdue(now.instant()) { return @complain(changes.check_in_first) }
  (@dialog, @picked_row) = (dialog, 0)
}

// An absence's form goes back to the list that it was opened from.
pub fn App.close_form(edit self) {
  @dialog = if @dialog is :form(:absence(form)) { :absences(form.who) } else { :closed }
}

pub fn App.submit(edit self, form: Form, now: LocalTime) {
  @desk.propose(form.change(), now) catch refusal { @complain(refusal.reason) }
}

pub fn App.suggest_visits(edit self, pickup: Pickup, now: LocalTime) {
  change = rescue.suggest(@board(), pickup, now, date: @cursor.date(@agency())) catch refusal {
    return @complain(refusal.reason)
  }

  @propose(change, now)
}

pub fn App.request_printout(edit self, date: Date) {
  if @needs_check_in() {
    return @complain("The sheets may be out of date. Check the keys in first.")
  }

  @printout = date
}

pub fn App.check_in(edit self, list: CheckIn, now: LocalTime) {
  @desk.check_in(list, now) catch refusal { @complain(refusal.reason) }
}

pub fn App.answer(edit self, now: LocalTime) {
  @desk.answer(now) catch refusal { @complain(refusal.reason) }
}

pub fn App.accept(edit self, now: LocalTime) {
  @desk.accept(now) catch refusal { @complain(refusal.reason) }
}

pub fn App.undo(edit self, now: LocalTime) {
  @desk.propose_undo(now) catch refusal { @complain(refusal.reason) }
}

// A stop keeps its time in its new cell. A dog takes the place of the one under the cursor, or is
// collected last if the cursor is on the walk itself.
pub fn App.put_down(edit self, carried: Carried, now: LocalTime) {
  agency = @agency()
  dates_concerned = (carried.date, @cursor.date(agency))
  change: Change = match carried.entry {
    :stop(id) => {
      walker = @cursor.walker(agency) else panic("a board with a stop has a walker")
      if dates_concerned is (some(from), some(to)) {
        stop = Stop { ..dates.stops_on(agency, from)[id], walker }
        :by_date(:edit_stop(Outing { date: from, stop: id }, to, stop))
      } else {
        :set_stop(id, Stop { ..agency.stops[id], walker, day: @cursor.day })
      }
    }
    :dog(pickup) => {
      (stop, position) =
        @place_for(pickup.dog) else return @complain("A dog has to be put down on a walk.")
      if dates_concerned is (some(from), some(to)) {
        :by_date(:move_dog(pickup.on(from), Outing { date: to, stop }, position))
      } else {
        :move_dog(pickup, stop, position)
      }
    }
  }

  @propose(change, now)
}

// The walk under the cursor, and where a dog would go among its dogs, counting any that are away.
fn App.place_for(self, dog: DogId) -> (StopId, Size)? {
  agency = @agency()
  entry = try @cursor.entry(agency)
  stops = if @cursor.date(agency) is some(date) {
    dates.planned_on(agency, date)
  } else {
    @cursor.stops(agency)
  }

  walk = stops[entry.stop_id()]
  if walk.site is :office { return none }
  position = match entry {
    :dog(other) => walk.dogs.find(other.dog) else panic("the dog is on its walk")
    :stop(_) => walk.dogs.count(other => other != dog)
  }

  (entry.stop_id(), position)
}

// In "By date", it's only removed for the cursor's date.
pub fn App.remove(edit self, entry: Entry, now: LocalTime) {
  change: Change = match (entry, @cursor.date(@agency())) {
    (:stop(id), none) => :remove_stop(id)
    (:dog(pickup), none) => :remove_pickup(pickup)
    (:stop(id), some(date)) => :by_date(:remove_stop(Outing { date, stop: id }))
    (:dog(pickup), some(date)) => :by_date(:remove_pickup(pickup.on(date)))
  }

  @propose(change, now)
}

pub fn App.finish_saving(edit self, proposal: Proposal) {
  message = saved_message(@board(), proposal)
  @desk.finish_saving()
  (@carried, @dialog) = (none, :closed)
  @notice = :news(message)
  @cursor.settle(@desk.board.agency)
  @select_changed(proposal.change)
}

fn saved_message(before: Board, proposal: Proposal) -> Text {
  agency = proposal.board.agency
  match proposal.change {
    :restore(_) => "Undone."
    :hand_in_keys(walker) if proposal.change.is_empty_hand_in(before, proposal.answers) =>
      "{wording.no_keys(agency, walker)} Your answers are saved."
    :by_date(:reset(date)) => {
      names = date_changes.postponed(agency, date).values().map(stop => agency.name_of(stop))
      match names {
        [] => "Saved."
        [name] => "Saved. {name} stays, as its usual time is over."
        else => "Saved. These stay, as their usual times are over: {names.join(", ")}."
      }
    }
    else => "Saved."
  }
}

fn App.select_changed(edit self, change: Change) {
  match change {
    :set_stop(id, _) => @point_at(:stop(id))
    :add_pickup(pickup) => @point_at(:dog(pickup))
    :move_dog(pickup, to, _) => @point_at(:dog(Pickup { ..pickup, stop: to }))
    :by_date(:add_stop(date, stop) | :edit_stop(_, date, stop)) => @point_at_stop(stop, date)
    :by_date(:add_pickup(pickup) | :add_visits(_, pickup)) =>
      @point_at(:dog(Pickup.of(pickup)), pickup.outing.date)
    :by_date(:move_dog(pickup, to, _)) =>
      @point_at(:dog(Pickup { stop: to.stop, dog: pickup.dog }), to.date)
    :add_absence(absence) | :remove_absence(absence) => {
      @dialog = :absences(absence.who)
      @picked_row = @agency().absences_of(absence.who).find(absence) else 0
    }
    :set_key(id, _, _) => @roster_row = row_of(@agency().keys_by_name(), id)
    :set_dog(id, _) => @roster_row = row_of(@agency().dogs_by_name(), id)
    :set_home(id, _) => @roster_row = row_of(@agency().homes_by_name(), id)
    :set_walker(id, _) => @roster_row = row_of(@agency().walkers_by_name(), id)
    :set_park(id, _) => @roster_row = row_of(@agency().parks_by_name(), id)
    else => {}
  }
}

fn row_of<Id: Equal>(ids: [Id], id: Id) -> Size { ids.find(id) else panic("it was just saved") }

// If the clock was set back, the date may no longer be shown.
pub fn App.point_at(edit self, entry: Entry, date: Date? = none) {
  if date is some(known) and not calendar.is_shown(@agency(), known) { return }
  @cursor = Cursor.on(@agency(), entry, date)
}

fn App.point_at_stop(edit self, stop: Stop, date: Date) {
  stops = dates.stops_on(@agency(), date)
  id = stops.keys()
      .first_where(id => stops[id].walker == stop.walker and stops[id].start == stop.start)
    else panic("it was just saved")
  @point_at(:stop(id), date)
}

// Goes to the next pickup that has no key or needs cover, by date if "Every week" doesn't show it.
pub fn App.point_at_next_to_mend(edit self) {
  board = copy @desk.board
  date = @cursor.date(board.agency)
  pickups = standing.to_mend(board, is_by_date: date is not none)
  if pickups.is_empty() { return }

  here = @cursor.entry(board.agency)
  at = pickups.find_where(pickup => {
    here == :dog(Pickup.of(pickup))
      and if date is none {
        standing.is_shown_weekly(board, pickup)
      } else {
        date == pickup.outing.date
      }
  })

  next = pickups[at.map(position => (position + 1) % pickups.size) else 0]
  if date is none and standing.is_shown_weekly(board, next) {
    return @point_at(:dog(Pickup.of(next)))
  }

  if date is none { @carried = none }
  @point_at(:dog(Pickup.of(next)), next.outing.date)
}
