// Plays out a morning at the desk. Walkers do most of what their sheets say, and the manager
// changes things at any minute, and tells the truth when asked.
import json
import random
import ./agency { Agency, DoorKey, Holder, KeyId, KeyMove, Stop, WalkerId }
import ./board { Board, Pickup }
import ./changes { Change }
import ./check_in { CheckIn }
import ./desk { Desk, Proposal }
import ./desk_steps { answer_with, with_ticks }
import ./fixtures {
  agency_with, ana, approved, ben, cleo, common, heath, milo, okafor, on, pip, rex, stranded, visit,
  walk,
}
import ./week { LocalTime }

data Morning {
  desk: Desk,
  file: Text,
  now: LocalTime,
  rng: random.Rng,
  // Where each key really is.
  pockets: Map<KeyId, Holder>,
  // The handovers whose time has passed, as the sheets had them, and whether each one happened.
  // One leaves this list when the manager's answer about it is saved.
  unanswered: Map<KeyMove, Bool> = Map(),
}

// The visits and the first walks overlap, so that keys pass along chains.
fn Morning.new(seed: u32) -> Morning {
  var rng = random.new(seed), stops = List<Stop>()
  for walker in [ana, ben, cleo] {
    stops.push(Stop { ..visit(walker, :monday, "7:05"), stay: 10 + rng.below(30) })
    stops.push(Stop { ..walk(walker, :monday, "7:50", heath, []), travel: 5 + rng.below(20) })
    stops.push(walk(walker, :monday, "11:00", common, []))
  }

  for i, dog in [rex, pip, milo] { stops[3 * i + 1 + rng.below(2)].dogs.push(dog) }
  var agency = agency_with(stops)
  if rng.below(2) == 0 {
    agency.keys[KeyId(3)] = DoorKey { home: okafor, number: 2, holder: :office }
  }

  for _, edit key in agency.keys { key.holder = agency_with([]).holders()[rng.below(4)] }
  pockets = Map.of(agency.keys.keys(), id => (id, agency.keys[id].holder))
  Morning { desk: Desk(Board(agency)), file: json.encode(agency), now: agency.as_of, rng, pockets }
}

fn Morning.wait(edit self, minutes: Int) {
  for _ in 0..minutes {
    for move in @desk.board.key_moves().filter(move => move.handover.at == @now.instant()) {
      happens = @pockets[move.key] == move.handover.from and @rng.below(4) > 0
      if happens { @pockets[move.key] = move.handover.to }
      @unanswered[move] = happens
    }

    @now.minute += 1
    if @desk.stage is :idle and @rng.below(3) == 0 { _ = @desk.keep_time(@now) }
  }
}

fn Morning.any_change(edit self) -> Change {
  stops = @desk.board.agency.stops
  id = stops.keys()[@rng.below(stops.size)]
  pickups = approved(@desk.board).keys() + stranded(@desk.board)
  match @rng.below(6) {
    0 => :set_stop(id, Stop { ..stops[id], stay: 5 + @rng.below(70) })
    // This one arrives later, but leaves when it did.
    1 if stops[id].stay > 20 => {
      :set_stop(id, Stop { ..stops[id], start: stops[id].start + 20, stay: stops[id].stay - 20 })
    }
    2 => :add_pickup(Pickup { stop: id, dog: [rex, pip, milo][@rng.below(3)] })
    else => :move_dog(pickups[@rng.below(pickups.size)], id, 0)
  }
}

fn Morning.answer_truthfully(edit self) {
  answer_with(edit @desk, @now, move => @unanswered.get(move) == true)
}

fn Morning.save(edit self, proposal: Proposal) {
  @file = json.encode(proposal.board.agency)
  @desk.finish_saving()
  @unanswered.retain((move, _) => not proposal.answers.has(move))
}

fn Morning.restart(edit self) { @desk = Desk(Board(json.decode_saved<Agency>(@file))) }

fn Morning.take_a_step(edit self) {
  if @rng.below(2) == 0 { return @wait(1 + @rng.below(8)) }
  match (copy @desk.stage, @rng.below(10)) {
    (:idle, 0) => @restart()
    (:idle, 1) => {
      list = with_ticks(CheckIn(@desk.board, @now), move => @unanswered.get(move) == true)
      @desk.check_in(list, @now)
    }
    (:idle, 2) => @desk.propose_undo(@now) catch _ {}
    (:idle, _) => @desk.propose(@any_change(), @now) catch _ {}
    (:asking(_), 1..=9) => @answer_truthfully() catch _ {}
    (:reviewing(_), 1..=9) => @desk.accept(@now) catch _ {}
    else => @desk.discard()
  }

  if copy @desk.stage is :saving(proposal) { @save(proposal) }
}

fn Morning.expect_keys_accounted_for(self) {
  listed = CheckIn(@desk.board, @now).moves.map(due => due.move)
  expect @unanswered.all((move, _) => listed.has(move))

  for id, key in @desk.board.agency.keys {
    last = listed.last_where(move => move.key == id and @unanswered.get(move) == true)
    expect @pockets[id] == (last?.handover.to else key.holder)
  }
}

test "a key is where the board says, or has left by handovers that the check-in lists" (seed: u32) {
  set_time_limit(120s)
  var morning = Morning(seed)
  while morning.now.minute < on(:monday, "9:30").minute {
    morning.take_a_step()
    morning.expect_keys_accounted_for()
  }
}

// The walker's pockets are emptied as the hand-in is saved. Minutes pass at each dialog.
fn Morning.hand_in(edit self, walker: WalkerId) {
  @desk.propose(:hand_in_keys(walker), @now)
  while @desk.stage is not :saving(_) {
    @wait(@rng.below(4))
    if @desk.stage is :asking(_) { @answer_truthfully() } else { @desk.accept(@now) }
  }

  :saving(proposal) = copy @desk.stage else panic("the loop has ended")
  expect Set.of(proposal.impact.handed_in) == Set.of(@keys_of(walker))
  for key in @keys_of(walker) { @pockets[key] = :office }
  @save(proposal)
}

fn Morning.keys_of(self, walker: WalkerId) -> List<KeyId> {
  @pockets.keys().filter(key => @pockets[key] == :walker(walker))
}

test "a hand-in takes just the keys that are really in the walker's pocket" (seed: u32) {
  set_time_limit(120s)
  var morning = Morning(seed)
  while morning.now.minute < on(:monday, "9:30").minute {
    morning.take_a_step()
    if morning.desk.stage is not :idle or morning.rng.below(4) > 0 { continue }

    walker = [ana, ben, cleo][morning.rng.below(3)]
    morning.hand_in(walker) catch refusal {
      if refusal.reason == changes.check_in_first { continue }

      // She's only said to have no keys if the board shows none either.
      expect morning.keys_of(walker).is_empty()
      expect morning.desk.board.agency.keys.all((_, key) => key.holder != :walker(walker))
      continue
    }

    expect morning.desk.board.agency.keys.all((_, key) => key.holder != :walker(walker))
    morning.expect_keys_accounted_for()

    // A restart rules out an undo, which would put no key back in a real pocket.
    morning.restart()
  }
}
