// The tabs that list the agency's keys, dogs, homes, walkers and parks.
import extra/term_ui as ui
import /src/agency { Absentee, Agency, KeyId }
import /src/app { App }
import /src/board { Board }
import /src/changes { Change, Refusal }
import /src/forms { Form }
import /src/week { LocalTime }
import /src/wording
import ./controls
import ./styles

pub fn keys(edit app: App, board: Board, now: LocalTime) {
  agency = board.agency
  selected = roster(
    edit app,
    ["Key", "Now with", "Handovers to come"],
    agency.keys_by_name(),
    id => {
      holder = agency.holder_name(agency.keys[id].holder)
      [agency.key_name(id), holder, "{board.handovers_of(id).size}"]
    },
  )
  record_keys(edit app, selected, now, id => forms.key_form(agency, id), id => :remove_key(id))
  if selected is some(key) { show_trail(board, key) }
}

fn show_trail(board: Board, key: KeyId) {
  handovers = board.handovers_of(key)
  ui.separator()
  ui.label("{board.agency.key_name(key)}, over the next seven days", style: styles.heading)
  ui.text(
    if handovers.is_empty() {
      "It stays where it is."
    } else {
      wording.route(board.agency, handovers)
    }
  )
  ui.separator()
}

pub fn dogs(edit app: App, agency: Agency, now: LocalTime) {
  selected = roster(edit app, ["Dog", "Home", "Never with"], agency.dogs_by_name(), id => {
    dog = agency.dogs[id]
    [dog.name, wording.home(agency, dog.home), wording.dogs(agency, agency.rivals_of(id))]
  })

  record_keys(edit app, selected, now, id => forms.dog_form(agency, id), id => :remove_dog(id))
  if selected is some(dog) and ui.is_pressed(:char('i'), help: "incompatible with") {
    app.open(:feud(dog), now)
  }

  if selected is some(dog) { absence_key(edit app, :dog(dog), now) }
}

pub fn homes(edit app: App, agency: Agency, now: LocalTime) {
  selected = roster(edit app, ["Home", "Dogs", "Copies of the key"], agency.homes_by_name(), id => {
    [
      wording.home(agency, id),
      wording.dogs(agency, agency.dogs_of(id)),
      "{agency.keys_of(id).size}",
    ]
  })

  record_keys(edit app, selected, now, id => forms.home_form(agency, id), id => :remove_home(id))
}

pub fn walkers(edit app: App, agency: Agency, now: LocalTime) {
  titles = ["Walker", "Most dogs on a walk", "Keys in hand"]
  selected = roster(edit app, titles, agency.walkers_by_name(), id => {
    held = agency.keys.count((_, key) => key.holder == :walker(id))
    [agency.walkers[id].name, "{agency.walkers[id].max_dogs}", "{held}"]
  })

  record_keys(
    edit app,
    selected,
    now,
    id => forms.walker_form(agency, id),
    id => :remove_walker(id),
  )
  walker = selected else return
  absence_key(edit app, :walker(walker), now)
  if ui.is_pressed(:char('b'), help: "keys back") { app.propose(:hand_in_keys(walker), now) }
}

fn absence_key(edit app: App, who: Absentee, now: LocalTime) {
  if ui.is_pressed(:char('v'), help: "away") { app.open(:absences(who), now) }
}

pub fn parks(edit app: App, agency: Agency, now: LocalTime) {
  selected = roster(edit app, ["Park", "Walks a week"], agency.parks_by_name(), id => {
    [agency.parks[id].name, "{agency.stops.count((_, stop) => stop.site == :park(id))}"]
  })

  record_keys(edit app, selected, now, id => forms.park_form(agency, id), id => :remove_park(id))
}

// Draws a table with a row for each id, and returns the one that's selected.
fn roster<Id: Plain>(edit app: App, titles: [Str], ids: [Id], cells: fn(Id) -> List<Text>) -> Id? {
  columns = titles.map(title => ui.TableColumn { title })
  app.roster_row = ui.table_list(titles[0], columns, ids.size, app.roster_row, (row, column) => {
    ui.label(cells(ids[row])[column])
  })

  controls.move_by_j_and_k(edit app.roster_row, ids.size)
  ids.get(app.roster_row)
}

fn record_keys<Id: Plain>(
  edit app: App,
  selected: Id?,
  now: LocalTime,
  form_for: fn(Id?) -> Form fails Refusal,
  removal: fn(Id) -> Change,
) {
  {
    if ui.is_pressed(:char('a'), help: "add") { app.open(:form(form_for(none)), now) }
    id = selected else return
    if ui.is_pressed(:char('e'), help: "edit") { app.open(:form(form_for(id)), now) }
    if ui.is_pressed(:char('x'), help: "remove") { app.propose(removal(id), now) }
  } catch refusal {
    app.complain(refusal.reason)
  }
}
