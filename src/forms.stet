// What's been typed into a form so far, and the change that it asks for. Each `_form` function
// starts from the record with that id, or starts a new record if the id is none.
import time { Date }
import unicode
import ./agency {
  Absence, Absentee, Agency, Count, Dog, DogId, Holder, Home, HomeId, KeyId, Name, Outing, Park,
  ParkId, Site, Stop, StopId, Walker, WalkerId, usual_visit_minutes,
}
import ./changes { Change, Refusal, first_free, new_stop_id }
import ./dates
import ./week { Day, Minute }

pub data WalkerForm { id: WalkerId, name: Text = "", max_dogs: Text = "4" }
pub data ParkForm { id: ParkId, name: Text = "" }
pub data HomeForm { id: HomeId, owner: Text = "", address: Text = "" }
pub data DogForm { id: DogId, name: Text = "", home: HomeId }
pub data KeyForm { id: KeyId, home: HomeId, holder: Holder = :office }

pub data AbsenceForm { who: Absentee, first: Text = "", last: Text = "" }

pub data StopForm {
  id: StopId,
  walker: WalkerId,
  day: Day,
  site: Site,
  start: Text = "",
  travel: Text = "30",
  stay: Text = "60",
  dogs: List<DogId> = [],
  // By date, this is chosen in place of `day`, and a stop that's being edited `was_on` one.
  date: Date? = none,
  was_on: Date? = none,
}

pub type Form =
  | walker(WalkerForm)
  | park(ParkForm)
  | home(HomeForm)
  | dog(DogForm)
  | key(KeyForm)
  | stop(StopForm)
  | absence(AbsenceForm)

pub fn walker_form(agency: Agency, existing: WalkerId?) -> Form {
  id = existing else WalkerId(first_free(n => agency.walkers.has(WalkerId(n))))
  walker = agency.walkers.get(id) else return :walker(WalkerForm { id })
  :walker(WalkerForm { id, name: walker.name, max_dogs: "{walker.max_dogs}" })
}

pub fn park_form(agency: Agency, existing: ParkId?) -> Form {
  id = existing else ParkId(first_free(n => agency.parks.has(ParkId(n))))
  park = agency.parks.get(id) else return :park(ParkForm { id })
  :park(ParkForm { id, name: park.name })
}

pub fn home_form(agency: Agency, existing: HomeId?) -> Form {
  id = existing else HomeId(first_free(n => agency.homes.has(HomeId(n))))
  home = agency.homes.get(id) else return :home(HomeForm { id })
  :home(HomeForm { id, owner: home.owner, address: home.address })
}

pub fn dog_form(agency: Agency, existing: DogId?) -> Form {
  id = existing else DogId(first_free(n => agency.dogs.has(DogId(n))))
  dog = agency.dogs.get(id) else return :dog(DogForm { id, home: newest_home(agency) })
  :dog(DogForm { id, name: dog.name, home: dog.home })
}

pub fn key_form(agency: Agency, existing: KeyId?) -> Form {
  id = existing else KeyId(first_free(n => agency.keys.has(KeyId(n))))
  key = agency.keys.get(id) else return :key(KeyForm { id, home: newest_home(agency) })
  :key(KeyForm { id, home: key.home, holder: key.holder })
}

fn newest_home(agency: Agency) -> HomeId {
  agency.homes.keys().last() else fail Refusal { reason: "Add a home first." }
}

pub fn new_walk(agency: Agency, walker: WalkerId, day: Day, date: Date? = none) -> Form {
  park = agency.parks_by_name().first() else fail Refusal { reason: "Add a park first." }
  :stop(StopForm { id: new_stop_id(agency), walker, day, site: :park(park), date })
}

pub fn new_visit(agency: Agency, walker: WalkerId, day: Day, date: Date? = none) -> Form {
  stay = "{usual_visit_minutes}"
  :stop(StopForm { id: new_stop_id(agency), walker, day, site: :office, travel: "0", stay, date })
}

pub fn edit_stop(agency: Agency, id: StopId, date: Date? = none) -> Form {
  stop = if date is some(known) {
    copy dates.stops_on(agency, known)[id]
  } else {
    copy agency.stops[id]
  }

  Stop { walker, day, start, travel, stay, site, dogs } = stop
  clock = week.clock_text(start)
  :stop(StopForm {
    id,
    walker,
    day,
    site,
    start: clock,
    travel: "{travel}",
    stay: "{stay}",
    dogs,
    date,
    was_on: date,
  })
}

pub fn Form.change(self) -> Change {
  match self {
    :walker(form) => {
      name = read_name(form.name)
      :set_walker(form.id, Walker { name, max_dogs: read_limit(form.max_dogs) })
    }
    :park(form) => :set_park(form.id, Park { name: read_name(form.name) })
    :home(form) => {
      :set_home(form.id, Home { owner: read_name(form.owner), address: unicode.trim(form.address) })
    }
    :dog(form) => :set_dog(form.id, Dog { name: read_name(form.name), home: form.home })
    :key(form) => :set_key(form.id, form.home, form.holder)
    :stop(form) => form.change()
    :absence(form) => {
      (first, last) = (read_date(form.first), read_date(form.last))
      if last < first { fail Refusal { reason: "It can't end before it starts." } }
      :add_absence(Absence { who: form.who, first, last })
    }
  }
}

fn StopForm.change(self) -> Change {
  date = @date else return :set_stop(@id, @stop())
  was_on = @was_on else return :by_date(:add_stop(date, @stop()))
  :by_date(:edit_stop(Outing { date: was_on, stop: @id }, date, @stop()))
}

fn StopForm.stop(self) -> Stop {
  start = week.parse_minute(@start)
    else fail Refusal { reason: "Write the start as 9:30 or 14:00." }
  travel = read_minutes(@travel)
  stay = read_minutes(@stay)
  if stay == 0 {
    fail Refusal { reason: "The stay has to last at least a minute." }
  }

  if start + 2 * travel + stay > week.minutes_per_day {
    fail Refusal { reason: "It has to end by midnight." }
  }

  Stop { walker: @walker, day: @day, start, travel, stay, site: @site, dogs: @dogs }
}

fn read_name(typed: Str) -> Name {
  name = unicode.trim(typed)
  if name.is_blank() { fail Refusal { reason: "It needs a name." } }
  name
}

fn read_date(typed: Str) -> Date {
  Date.parse(typed.trim())
    else fail Refusal { reason: "Each has to be a real date, written as 2027-01-11." }
}

fn read_limit(typed: Str) -> Count {
  if typed.trim().to_int() is some(count) and count >= 1 { return count }
  fail Refusal { reason: "The limit has to be a whole number, 1 or more." }
}

fn read_minutes(typed: Str) -> Minute {
  if typed.trim().to_int() is some(count) and Minute.of(count) is some(minutes) { return minutes }
  fail Refusal { reason: "Minutes have to be a whole number, and less than a day." }
}
