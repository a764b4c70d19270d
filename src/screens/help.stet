// The dialog that lists the board's marks and keys.
import extra/term_ui as ui
import /src/app { App }
import ./styles

const help = """
  ✓ key in hand     ⇄ key on its way     ✗ no key, so not approved
  ! needs cover     – off or elsewhere next time     * not as usual

  arrows, hjkl   move around (Page Up and Down jump between walkers)
  d              switch between "Every week" and "By date"
  ], [           by date, go to the next seven dates and back
  space          pick up a dog, walk or visit, and put it down again
  w, o           add a walk, or an office visit, on this day
  a              add a dog to this walk
  e, x           edit or remove what's under the cursor
  r              by date, put this date back to the usual week
  n              go to the next pickup that has no key or needs cover
  f              find office visits that would get its key there

  1 to 7         switch tabs
  v              list, add and remove a dog's or a walker's absences
  b              keys back: hand in all of a walker's keys (tab 6)
  c              check in the handovers that were due
  u              undo
  q              quit (every change is already saved)

  By date, space, w, o, a, e, x and f change only the dates concerned, and the change lapses by itself. A dog or a stop may be moved to another date. A stop that's over can't be changed. r leaves absences and other dates as they are, and any stop whose usual time is over.

  A weekly change reaches changed dates too, but what you set for a date stands, and the review names that date. A change that would break a rule on any date is refused.

  An absence has a first and a last date, typed as 2027-01-11, and includes both. A dog that's away is off its walks. A walker who's away meets nobody and keeps their keys unless you hand them in, and their dogs need cover until you move them by date.

  On the Walkers tab, b records that the walker has just handed in every key that they have. It needs no office visit. The keys are traced on from the office, so the walker may get some back.
  """

pub fn show(edit app: App) {
  ui.dialog("help", "The board", width: styles.dialog_width, height: :fill, () => {
    ui.scroll("help", () => ui.text(help))
    if ui.is_pressed(:escape) or ui.is_pressed(:char('?')) { app.dialog = :closed }
    ui.label("↑↓ or Page Down for more  escape close", style: styles.muted)
  })
}
