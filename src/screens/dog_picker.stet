// The dialog for choosing a dog, to join a walk or to be kept apart from another.
import extra/term_ui as ui
import /src/agency { DogId, Feud, StopId }
import /src/app { App }
import /src/board { Pickup }
import /src/week { LocalTime }
import ./controls
import ./styles

// The walk is in the cursor's column.
pub fn show_for_walk(edit app: App, stop: StopId, now: LocalTime) {
  (walk, date) = (copy app.cursor.stops(app.agency())[stop], app.cursor.date(app.agency()))
  when = date.map(known => " on {week.date_text(known)}") else ""
  title = "Add a dog to {app.agency().name_of(walk)}{when}"
  dogs = app.agency().dogs_by_name().filter(dog => not walk.dogs.has(dog))
  dog = pick(edit app, title, "add", dogs, marked: []) else return
  pickup = Pickup { stop, dog }
  app.propose(
    if date is some(known) { :by_date(:add_pickup(pickup.on(known))) } else { :add_pickup(pickup) },
    now,
  )
}

pub fn show_for_feud(edit app: App, dog: DogId, now: LocalTime) {
  title = "Who doesn't {app.agency().dogs[dog].name} get along with?"
  others = app.agency().dogs_by_name().filter(other => other != dog)
  rivals = app.agency().rivals_of(dog)
  if pick(edit app, title, "mark or unmark", others, marked: rivals) is some(rival) {
    app.propose(:toggle_feud(Feud { dog, rival }), now)
  }
}

// Returns a dog when it's chosen.
fn pick(edit app: App, title: Str, action: Str, dogs: [DogId], marked: [DogId]) -> DogId? {
  board = copy app.desk.board
  agency = board.agency
  var chosen: DogId? = none
  ui.dialog("pick a dog", title, width: styles.dialog_width, gap: 1, () => {
    if dogs.is_empty() {
      ui.text("There are no other dogs. Add them on the Dogs tab.")
    } else {
      app.picked_row = ui.list("dogs", dogs.size, app.picked_row, height: :at_most(12), i => {
        dog = agency.dogs[dogs[i]]
        mark = if marked.has(dogs[i]) { "✗" } else { " " }
        ui.label("{mark} {dog.name} ({agency.homes[dog.home].owner})")
      })

      app.picked_row =
        controls.jump_by_letter(app.picked_row, dogs.size, i => agency.dogs[dogs[i]].name)
      if ui.is_pressed(:enter, help: action) { chosen = dogs[app.picked_row] }
    }

    if ui.is_pressed(:escape, help: "cancel") { app.dialog = :closed }
    controls.problem_line(app.notice)
    ui.key_help()
  })

  chosen
}
