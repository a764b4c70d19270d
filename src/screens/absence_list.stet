// The dialog that lists a dog's or a walker's absences.
import extra/term_ui as ui
import /src/agency { Absentee }
import /src/app { App }
import /src/forms { AbsenceForm }
import /src/week { LocalTime, date_text }
import ./controls
import ./styles

pub fn show(edit app: App, who: Absentee, now: LocalTime) {
  absences = app.agency().absences_of(who)
  title = "When is {app.agency().absentee_name(who)} away?"
  ui.dialog("absences", title, width: styles.dialog_width, gap: 1, () => {
    if ui.is_pressed(:char('a'), help: "add") {
      app.open(:form(:absence(AbsenceForm { who })), now)
    }

    if absences.is_empty() {
      ui.text("There are no absences.")
    } else {
      app.picked_row = ui.list(
        "absences",
        absences.size,
        app.picked_row,
        height: :at_most(12),
        i => {
          (first, last) = (absences[i].first, absences[i].last)
          ui.label("{first} to {last}  ({date_text(first)} to {date_text(last)})")
        },
      )

      controls.move_by_j_and_k(edit app.picked_row, absences.size)
      if ui.is_pressed(:char('x'), help: "remove") {
        app.propose(:remove_absence(absences[app.picked_row]), now)
      }
    }

    if ui.is_pressed(:escape, help: "close") { app.dialog = :closed }
    controls.problem_line(app.notice)
    ui.key_help()
  })
}
