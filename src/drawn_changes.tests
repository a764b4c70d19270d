// Draws changes and takes them through the desk, for the tests that compare what a change costs
// with what its review names.
import random { Rng }
import ./agency { Agency, Stop }
import ./board { Board, Pickup }
import ./changes { Change, Refusal }
import ./check_in { CheckIn }
import ./desk { Desk, Proposal }
import ./desk_steps { answer_with, save, with_ticks }
import ./generated { any_absence, any_date_change, any_dated_board, minutes_after, pick }
import ./week { Day, LocalTime, minutes_per_day }

// Takes what was proposed as far as its review, or its save if it has none.
pub fn answered(edit desk: Desk, now: LocalTime, edit rng: Rng) -> Frozen<Proposal> {
  while desk.stage is :asking(_) { answer_with(edit desk, now, _ => rng.below(2) == 0) }
  :reviewing(made) | :saving(made) = desk.stage else panic("it wasn't refused")
  made
}

// It's about what's on the board, but may well be refused. The stops stay within the rushes.
fn any_change(edit rng: Rng, agency: Agency) -> Change {
  ids = agency.stops.keys()
  with_dogs = ids.filter(id => not agency.stops[id].dogs.is_empty())
  id = pick(edit rng, if with_dogs.is_empty() or rng.below(3) == 0 { ids } else { with_dogs })
  (stop, other, key) = (agency.stops[id], pick(edit rng, ids), pick(edit rng, agency.keys.keys()))
  match rng.below(12) {
    0 => :remove_stop(other)
    1 => :set_stop(id, Stop { ..stop, day: pick(edit rng, Day.all) })
    2 | 3 => :set_stop(id, Stop { ..stop, start: min(agency.stops[other].start, 23 * 60 + 20) })
    4 | 5 if stop.dogs.first() is some(dog) => :move_dog(Pickup { stop: id, dog }, other, 0)
    6 => :set_key(key, agency.keys[key].home, pick(edit rng, agency.holders()))
    7 => :hand_in_keys(pick(edit rng, agency.walkers.keys()))
    8 => :add_absence(any_absence(edit rng, agency))
    else => :by_date(any_date_change(edit rng, agency))
  }
}

// Makes changes, undoes them and checks keys in as time passes, and shows each to `inspect` with
// the board before it and whether it's reviewed. Any handover may be missed.
pub fn play(seed: u32, inspect: fn(Board, Proposal, Bool)) {
  var rng = random.new(seed), desk = Desk(any_dated_board(seed)), now = desk.board.agency.as_of
  for _ in 0..12 {
    now = minutes_after(now, pick(edit rng, [0, 0, 0, 2, 5, 15, 3 * minutes_per_day]))
    if rng.below(2) == 0 { _ = desk.keep_time(now) }
    {
      if desk.board.has_overdue(now.instant()) {
        desk.check_in(with_ticks(CheckIn(desk.board, now), _ => rng.below(2) == 0), now)
      } else if rng.below(5) == 0 {
        desk.propose_undo(now)
      } else {
        desk.propose(any_change(edit rng, desk.board.agency), now)
      }

      made = answered(edit desk, now, edit rng)
      inspect(desk.board, made, desk.stage is :reviewing(_))
      save(edit desk, now)
    } catch Refusal(_) {}
  }
}
