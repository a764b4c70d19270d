// The keys and lines that several screens share.
import unicode
import extra/term_ui as ui
import /src/app { Notice }
import ./styles

// Moves a list's selection as the arrows do.
pub fn move_by_j_and_k(edit selected: Size, count: Size) {
  if selected > 0 and ui.is_pressed(:char('k')) { selected -= 1 }
  if selected + 1 < count and ui.is_pressed(:char('j')) { selected += 1 }
}

// Returns the position of the next name that starts with the letter just typed, or else `current`.
pub fn jump_by_letter(current: Size, count: Size, name: fn(Size) -> Text) -> Size {
  var chosen = current
  ui.on_event(event => {
    :key(:char(letter), :plain) = event else return false
    initial = unicode.lower("{letter}")
    for step in 1..=count {
      candidate = (current + step) % count
      if unicode.lower(name(candidate)).starts_with(initial) {
        chosen = candidate
        return true
      }
    }

    false
  })

  chosen
}

// A dialog has its own line for a problem, since it may cover the status line.
pub fn problem_line(notice: Notice?) {
  if notice is some(:problem(message)) { ui.text(message, style: styles.bad) }
}
