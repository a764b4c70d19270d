// The list on which the manager says which of the handovers that were due really happened.
import ./agency { KeyId, KeyMove }
import ./board { Answers, Board }
import ./week { LocalTime }

pub data DueMove { move: KeyMove, has_happened: Bool }

// The check-in is dated `as_of` however long it takes, so that a handover which falls due while
// it's open is asked about next time, and isn't taken as missed.
pub data CheckIn { as_of: LocalTime, moves: List<DueMove>, selected: Size = 0 }

// It has every handover whose time has passed, and no other.
pub spec fn CheckIn.lists_passed(self, board: Board) -> Bool {
  lists_all = every key, trail in board.trails {
    every handover in trail.handovers {
      if handover.at < @as_of.instant() {
        any due in @moves { due.move == KeyMove { key, handover } }
      }
    }
  }

  lists_all and every due in @moves {
    due.move.handover.at < @as_of.instant()
      and board.trails.get(due.move.key) is some(trail)
      and trail.handovers.has(due.move.handover)
  }
}

// There's an answer about each handover that's listed, and about no other. It's yes if that one is
// ticked, or one further down for the same key.
pub spec fn CheckIn.is_answered_by(self, answers: Answers) -> Bool {
  answers_all = every i, due in @moves {
    answers.has(due.move) and if @has_tick_from(i, due.move.key) { answers.get(due.move) == true }
  }

  answers_all and every move, has_happened in answers {
    any i, due in @moves {
      due.move == move and has_happened == @has_tick_from(i, move.key)
    }
  }
}

spec fn CheckIn.has_tick_from(self, first: Int, key: KeyId) -> Bool {
  any i, due in @moves { i >= first and due.move.key == key and due.has_happened }
}

// A handover starts off with its earlier answer. Without one, it's ticked if its meeting is over,
// unless the key has missed a step, or nobody was told of this step or an earlier one.
pub fn CheckIn.new(board: Board, now: LocalTime, earlier: Answers = Map()) -> CheckIn {
  claim result.as_of == now and result.lists_passed(board)
  claim every i in 1..result.moves.size {
    result.moves[i - 1].move.handover.at <= result.moves[i].move.handover.at
  }

  // Only the manager's own tick can say that a handover which nobody was told of was made.
  claim every i, due in result.moves {
    if board.agency.untold.has(due.move) and not earlier.has(due.move) {
      every later in i..result.moves.size {
        if result.moves[later].move.key == due.move.key and result.moves[later].has_happened {
          earlier.get(result.moves[later].move) == true
        }
      }
    }
  }

  var in_doubt = Set.of(earlier.keys().filter(move => not earlier[move]).map(move => move.key))
  var moves = List<DueMove>()
  for move in board.passed(now.instant()) {
    invariant every i, due in moves {
      if board.agency.untold.has(due.move) and not earlier.has(due.move) {
        in_doubt.has(due.move.key) and every later in i..moves.size {
          if moves[later].move.key == due.move.key and moves[later].has_happened {
            earlier.get(moves[later].move) == true
          }
        }
      }
    }

    if not earlier.has(move) and not board.has_told_of(move) { in_doubt.add(move.key) }
    is_likely = move.handover.until <= now.instant() and not in_doubt.has(move.key)
    moves.push(DueMove { move, has_happened: earlier.get(move) else is_likely })
  }

  CheckIn { as_of: now, moves }
}

// A key can't skip a step, so a tick also ticks its earlier handovers, and a miss misses the later
// ones.
pub fn CheckIn.toggle(edit self) {
  DueMove { move, has_happened } = @moves[@selected]
  for i, edit due in @moves {
    is_affected = if has_happened { i >= @selected } else { i <= @selected }
    if is_affected and due.move.key == move.key { due.has_happened = not has_happened }
  }
}

// A tick vouches for the key's earlier handovers, which start unticked if their meeting is still
// on.
pub fn CheckIn.answers(self) -> Answers {
  claim @is_answered_by(result)

  var answers = Map<KeyMove, Bool>(), ticked = Set<KeyId>()
  for at, due in reverse @moves {
    invariant every key: KeyId { ticked.has(key) == @has_tick_from(at, key) }
    invariant every i in at..@moves.size {
      answers.has(@moves[i].move)
        and if @has_tick_from(i, @moves[i].move.key) { answers.get(@moves[i].move) == true }
    }

    // No answer is made up: each one comes from a row.
    invariant every move, has_happened in answers {
      any i, listed in @moves {
        listed.move == move and has_happened == @has_tick_from(i, move.key)
      }
    }

    if due.has_happened { ticked.add(due.move.key) }
    answers[due.move] = ticked.has(due.move.key)
  }

  answers
}
