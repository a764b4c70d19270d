// The dialog for adding or editing a record.
import extra/term_ui as ui
import extra/tui { Style }
import /src/agency { Agency, Holder, HomeId, Site }
import /src/app { App }
import /src/calendar
import /src/forms { Form, StopForm }
import /src/week { Day, LocalTime }
import /src/wording
import ./controls
import ./styles

const label_width = ui.Length.fixed(24)

pub fn show(edit app: App, take form: Form, now: LocalTime) {
  heading = title(form, app.agency())
  ui.dialog("form", heading, width: styles.dialog_width, gap: 1, () => {
    ui.column(() => fields(edit form, app.agency()))
    app.dialog = :form(form)

    // Enter sends the form from any field, where a text input would otherwise take it.
    if app.desk.stage is :idle {
      ui.intercept_keys(event => {
        if event is not :key(:enter, _) { return false }
        app.submit(form, now)
        true
      })
    }

    if ui.is_pressed(:escape) { app.close_form() }
    controls.problem_line(app.notice)
    ui.text("tab next field  ←→ or a letter choose  enter save  escape cancel", style: styles.muted)
  })
}

fn title(form: Form, agency: Agency) -> Text {
  match form {
    :walker(_) => "Walker"
    :park(_) => "Park"
    :home(_) => "Home"
    :dog(_) => "Dog"
    :key(_) => "Key"
    :stop(stop) => if stop.site is :office { "Office visit" } else { "Walk" }
    :absence(absence) => "{agency.absentee_name(absence.who)} is away"
  }
}

fn fields(edit form: Form, agency: Agency) {
  match edit form {
    :walker(walker) => {
      text_field("Name", edit walker.name)
      text_field("Most dogs on a walk", edit walker.max_dogs)
    }
    :park(park) => text_field("Name", edit park.name)
    :home(home) => {
      text_field("Owner", edit home.owner)
      text_field("Address", edit home.address)
    }
    :dog(dog) => {
      text_field("Name", edit dog.name)
      home_field(edit dog.home, agency)
    }
    :key(key) => {
      choice_field(
        "Now with",
        edit key.holder,
        agency.holders(),
        holder => agency.holder_name(holder),
      )
      home_field(edit key.home, agency)
    }
    :stop(stop) => stop_fields(edit stop, agency)
    :absence(absence) => {
      text_field("First date (YYYY-MM-DD)", edit absence.first)
      text_field("Last date (YYYY-MM-DD)", edit absence.last)
    }
  }
}

fn stop_fields(edit stop: StopForm, agency: Agency) {
  text_field("Starts at (HH:MM)", edit stop.start)
  if stop.site is :office {
    text_field("Minutes there", edit stop.stay)
  } else {
    parks = agency.parks_by_name().map(id => Site.park(id))
    choice_field("Park", edit stop.site, parks, site => agency.site_name(site))
    text_field("Minutes in the park", edit stop.stay)
    text_field("Minutes each way", edit stop.travel)
  }

  choice_field("Walker", edit stop.walker, agency.walkers_by_name(), id => agency.walkers[id].name)
  if edit stop.date is some(date) {
    choice_field("Date", edit date, calendar.shown_dates(agency), option => week.date_text(option))
  } else {
    choice_field("Day", edit stop.day, Day.all, day => day.title)
  }
}

fn home_field(edit home: HomeId, agency: Agency) {
  choice_field("Home", edit home, agency.homes_by_name(), id => wording.home(agency, id))
}

fn text_field(label: Str, edit value: Text) {
  ui.row(() => {
    ui.label(label, width: label_width)
    _ = ui.text_input(label, edit value)
  })
}

fn choice_field<T: Copy + Equal + Owned>(
  label: Str,
  edit value: T,
  options: [T],
  name: fn(T) -> Text,
) {
  ui.row(() => {
    ui.label(label, width: label_width)
    ui.control(label, has_focus => {
      ui.label("‹ {name(value)} ›", style: Style { reverse: has_focus })
      var at = options.find(value) else panic("a form starts with one of its options")
      if ui.is_pressed(:left) { at = (at - 1).floor_mod(options.size) }
      if ui.is_pressed(:right) { at = (at + 1) % options.size }
      value = options[controls.jump_by_letter(at, options.size, i => name(options[i]))]
    })
  })
}
