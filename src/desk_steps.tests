// Takes a change through the desk's stages, for the tests that have no screen.
import ./agency { KeyMove }
import ./check_in { CheckIn }
import ./desk { Desk }
import ./week { LocalTime }

pub fn with_ticks(take list: CheckIn, has_happened: fn(KeyMove) -> Bool) -> CheckIn {
  for edit due in list.moves { due.has_happened = has_happened(due.move) }
  list
}

pub fn answer_with(edit desk: Desk, now: LocalTime, has_happened: fn(KeyMove) -> Bool) {
  :asking(question) = copy desk.stage else panic("nothing was asked")
  desk.fill_in(with_ticks(question.list, has_happened))
  desk.answer(now)
}

// Goes ahead with any review, and saves. If the desk `may_ask`, its own ticks are the answers.
// Otherwise a question fails the test.
pub fn save(edit desk: Desk, now: LocalTime, may_ask: Bool = false) {
  if may_ask and desk.stage is :asking(_) { desk.answer(now) }
  if desk.stage is :reviewing(_) { desk.accept(now) }
  desk.finish_saving()
}
