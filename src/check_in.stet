// The list on which the manager says which of the handovers that were due really happened.
import ./agency { KeyId, KeyMove }
import ./board { Answers, Board }
import ./week { LocalTime }

pub data DueMove { move: KeyMove, has_happened: Bool }

// The check-in is dated `as_of` however long it takes, so that a handover which falls due while
// it's open is asked about next time, and isn't taken as missed.
pub data CheckIn { as_of: LocalTime, moves: List<DueMove>, selected: Size = 0 }

// A handover starts off with its earlier answer. Without one, it's ticked if its meeting is over,
// unless the key has missed a step, or it was too far off to be on the board's sheets.
pub fn CheckIn.new(board: Board, now: LocalTime, earlier: Answers = Map()) -> CheckIn {
  missed = Set.of(earlier.keys().filter(move => not earlier[move]).map(move => move.key))
  moves = board.passed(now.instant()).map(move => {
    is_likely = move.handover.until <= now.instant()
      and move.handover.at < board.agency.now() + week.minutes_per_week
      and not missed.has(move.key)
    DueMove { move, has_happened: earlier.get(move) else is_likely }
  })

  CheckIn { as_of: now, moves }
}

// A key can't skip a step, so a tick also ticks its earlier handovers, and a miss misses the later
// ones.
pub fn CheckIn.toggle(edit self) {
  DueMove { move, has_happened } = @moves[@selected]
  for i, edit due in @moves {
    is_affected = if has_happened { i >= @selected } else { i <= @selected }
    if is_affected and due.move.key == move.key { due.has_happened = not has_happened }
  }
}

// A tick vouches for the key's earlier handovers, which start unticked if their meeting is still
// on.
pub fn CheckIn.answers(self) -> Answers {
  var last_ticked = Map<KeyId, Size>()
  for i, due in @moves {
    if due.has_happened { last_ticked[due.move.key] = i }
  }

  var answers = Map<KeyMove, Bool>()
  for i, due in @moves {
    answers[due.move] = last_ticked.get(due.move.key) is some(last) and i <= last
  }

  answers
}
