// Plays out a week in which all the walkers do just what their printed pages say, in that order.
// Everything goes by its name on the page, and the office holds keys as a walker does.
import time { Date }
import ./agency { Agency }
import ./board { Board, Pickup }
import ./dates
import ./generated { any_board, any_dated_board }
import ./sheet
import ./week { clock_text, minutes_per_day }

const office: Text = "the office"

// A key is to pass between two holders, at a place.
data Pass { key: Text, from: Text, to: Text, site: Text }

// The dog is home again at `until`. There's no key if it isn't to be collected.
data Outing { dog: Text, key: Text?, until: Int = 0 }

type Task = pass(Pass) | collect(Outing)
data Step { at: Int, task: Task }

// `steps` are the ones that are still to be done.
data Page { walker: Text, starts_with: Set<Text>, ends_with: Set<Text>, steps: List<Step> = [] }

fn minute(clock: Str) -> Int { week.parse_minute(clock) else panic("{clock} isn't a time") }

fn end_minute(clock: Str) -> Int {
  if clock == "00:00" { minutes_per_day } else { minute(clock) }
}

// The keys in a sheet's "Start with" or "Finish with" line.
pub fn key_names(list: Str) -> Set<Text> {
  if list == "no keys" { Set() } else { Set.of(list.split_text(", ").map(name => "{name}")) }
}

fn read_page(text: Str) -> Page {
  (walker, lines) = (text.cut(',').0, text.lines())
  starts_with = key_names(lines[1].trim_prefix("Start with: "))
  var page = Page { walker, starts_with, ends_with: starts_with }
  var site = "", arrives = 0, leaves = 0, sets_out = 0, group = List<Outing>()
  for line in lines[2..] {
    match line.words().list() {
      [time, "Pickups"] => sets_out = minute(time)
      ["[", "]", "Collect", dog, home, .., owner, "key", number] => {
        expect home == "({owner},"
        group.push(Outing { dog, key: "{owner} key {number}" })
      }
      ["DO", "NOT", "COLLECT", dog, ..] => group.push(Outing { dog, key: none })
      [time, "At", name, .., "until", end] => {
        site = if name == "the" { office } else { "{name}" }
        (arrives, leaves) = (minute(time), end_minute(end))
        for outing in replace(edit group, []) {
          page.steps.push(Step { at: sets_out, task: :collect(outing) })
        }
      }
      ["[", "]", verb, owner, "key", number, _, name, .., "at", time] => {
        expect arrives <= minute(time) < leaves
        other = if name == "the" { office } else { "{name}" }
        (from, to) = if verb == "Give" { (page.walker, other) } else { (other, page.walker) }
        pass = Pass { key: "{owner} key {number}", from, to, site }
        page.steps.push(Step { at: minute(time), task: :pass(pass) })
      }
      [_, "Take", .., end] => for edit step in page.steps {
        if step.at == sets_out and edit step.task is :collect(outing) {
          outing.until = end_minute(end)
        }
      }
      ["Finish", ..] => page.ends_with = key_names(line.trim_prefix("Finish with: "))
      [] | ["No", "walks", ..] | ["Away"] => {}
      else => panic("a walker can't follow {line}")
    }
  }

  page
}

data World {
  // Who has each key.
  holders: Map<Text, Text>,
  // When each key's dogs are home again today.
  busy_until: Map<Text, Int> = Map(),
  // What the pages have said about each pickup.
  pickups: List<Text> = [],
}

fn World.pocket(self, walker: Text) -> Set<Text> {
  Set.of(@holders.keys().filter(key => @holders[key] == walker))
}

// Does a walker's next step if it's due, unless they have to wait for someone else.
fn World.try_next(edit self, edit pages: [Page], me: Size, at: Int) -> Bool {
  step = copy pages[me].steps.first() else return false
  if step.at != at { return false }
  walker = copy pages[me].walker
  match step.task {
    :collect(outing) => {
      @pickups.push(pickup_text(walker, outing.dog, at, outing.until, outing.key))
      if outing.key is some(key) {
        expect @holders[key] == walker
        @busy_until[key] = outing.until
      }
    }
    :pass(pass) => {
      expect (pass.site == office) == [pass.from, pass.to].has(office) and pass.from != pass.to
      if @holders[pass.key] != pass.from { return false }
      if pass.site != office {
        other = pages.find_where(
          page => page.walker != walker and [pass.from, pass.to].has(page.walker)
        ) else panic("the other walker has a page")
        if pages[other].steps.first() != step { return false }
        _ = pages[other].steps.remove(0)
      }

      expect (@busy_until.get(pass.key) else 0) <= at
      @holders[pass.key] = pass.to
    }
  }

  _ = pages[me].steps.remove(0)
  true
}

fn World.follow(edit self, printout: Str) {
  var pages = printout.split('\x0c').map(page => read_page(page))
  for page in pages { expect @pocket(page.walker) == page.starts_with }

  @busy_until.clear()
  for at in pages.flat_map(page => page.steps.map(step => step.at)).sorted() {
    var is_moving = true
    while is_moving {
      is_moving = false
      for me in 0..pages.size {
        if @try_next(edit pages, me, at) { is_moving = true }
      }
    }
  }

  for page in pages {
    expect page.steps == [] and @pocket(page.walker) == page.ends_with
  }
}

fn pickup_text(walker: Str, dog: Str, start: Int, end: Int, key: Text?) -> Text {
  "{walker} {dog} {clock_text(start)}-{clock_text(end)} {key else "not approved"}"
}

fn pickups_on(board: Board, date: Date) -> List<Text> {
  agency = board.agency
  var found = List<Text>()
  for id, stop in dates.planned_on(agency, date) {
    period = stop.period(date)
    walker = agency.walkers[stop.walker].name
    if period.end <= agency.now() or away_on(agency, date).has(walker) { continue }
    for dog in stop.dogs.filter(dog => not away_on(agency, date).has(agency.dogs[dog].name)) {
      key = board.approved.get(Pickup { stop: id, dog }.on(date)).map(key => agency.key_name(key))
      found.push(pickup_text(walker, agency.dogs[dog].name, period.start, period.end, key))
    }
  }

  found
}

fn away_on(agency: Agency, date: Date) -> List<Text> {
  agency.absences
    .filter(one => one.first <= date <= one.last)
    .map(one => "{agency.absentee_name(one.who)}")
}

fn holders_at(board: Board, at: Int) -> Map<Text, Text> {
  Map.of(board.agency.keys.keys(), id => {
    (board.agency.key_name(id), "{board.agency.holder_name(board.trails[id].holder_at(at))}")
  })
}

test "the pages can be followed together, and leave each key where the board says" (seed: u32) {
  set_time_limit(120s)
  follow_for_a_week(any_board(seed))
}

test "so can those of changed dates, which ask nothing of anyone who's away" (seed: u32) {
  set_time_limit(120s)
  board = any_dated_board(seed)
  follow_for_a_week(board)
  for date in sheet.dates(board.agency) {
    away = away_on(board.agency, date)
    for page in sheet.printout(board, date).split('\x0c') {
      is_away = away.has(page.cut(',').0)
      expect page.ends_with("\nAway\n") == is_away and not (is_away and page.contains("[ ]"))
      expect page.lines()[1..].all(line => away.all(name => not line.contains(name)))
    }
  }
}

fn follow_for_a_week(board: Board) {
  agency = board.agency
  var world = World {
    holders: Map.of(agency.keys.keys(), id => {
      (agency.key_name(id), "{agency.holder_name(agency.keys[id].holder)}")
    }),
  }

  for date in sheet.dates(agency) {
    world.follow(sheet.printout(board, date))
    morning = week.midnight(date)
    expect replace(edit world.pickups, []).sorted() == pickups_on(board, date).sorted()
    expect world.holders == holders_at(board, morning + minutes_per_day)
  }
}
