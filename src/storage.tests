import random
import sim
import system { FakeDisk }
import ./agency { DogId, DoorKey, Handover, KeyId, KeyMove, Need, Promise, Promises, StopId }
import ./fixtures {
  agency_with, ana, ben, common, heath, lind, milo, okafor, okafor_key, on, pip, rex, stranded,
  walk,
}
import ./generated { any_board, any_dated_board, homes }
import ./week { Period }

with Fs, Disk, FileInfo, FileControl = FakeDisk.new()

const with_ana = agency_with([walk(ana, :monday, "9:00", heath, [rex])])
const with_ben = agency_with([walk(ben, :monday, "9:00", heath, [rex])])

fn saved() -> Agency? { open("board.json").1?.agency }

fn open_and_save(agency: Agency) {
  var file = open("board.json").0
  file.save(Board(agency))
}

test "a board reads back as it was last saved" {
  expect saved() is none
  var file = open("board.json").0
  file.save(Board(with_ana))
  file.save(Board(with_ben))
  expect saved() == with_ben
}

test "any board reads back with the same handovers and approvals" (seed: u32) {
  board = each(any_board(seed), any_dated_board(seed))
  open_and_save(board.agency)
  reopened = open("board.json").1 else panic("it was saved")
  expect reopened.agency == board.agency and reopened.approved == board.approved
  expect reopened.key_moves() == board.key_moves()
}

test "a save doesn't overwrite someone else's" {
  var first = open("board.json").0, second = open("board.json").0
  first.save(Board(with_ana))
  expect second.save(Board(with_ben)) fails io.Error { reason: :changed, .. }
  expect saved() == with_ana
}

test "a file that was edited to break a rule isn't read" {
  io.save("board.json", json.encode(agency_with([walk(ana, :monday, "9:00", heath, [rex, milo])])))
  expect saved() fails Unreadable {
    reason: "Rex and Milo don't get along, so they can't both be on Ana's Mon 09:00 walk.",
  }
}

test "a file that was edited to name a dog that isn't there says which stop to mend" {
  var agency = copy with_ana
  agency.stops[StopId(1)].dogs.push(DogId(9))
  io.save("board.json", json.encode(agency))
  expect saved() fails Unreadable {
    reason: "Stop 1 names a walker, a park or a dog that isn't on the board, or is an office visit with dogs.",
  }
}

test "a file that was edited to give two copies one tag isn't read" {
  var agency = copy with_ana
  agency.keys[KeyId(3)] = DoorKey { home: okafor, number: 1, holder: :walker(ben) }
  io.save("board.json", json.encode(agency))
  expect saved() fails Unreadable {
    reason: "Two copies are tagged Okafor key 1. Give each a number of its own.",
  }
}

test "a file that was edited to use a name twice isn't read" {
  // A name may be used once for each kind of thing.
  var agency = copy with_ana
  agency.parks[heath].name = "Ana"
  agency.homes[okafor].owner = "Ana"
  agency.dogs[rex].name = "Ana"
  open_and_save(agency)

  name = each("Ana", " ANA")
  match each(0..4) {
    0 => agency.walkers[ben].name = name
    1 => agency.parks[common].name = name
    2 => agency.homes[lind].owner = name
    else => agency.dogs[pip].name = name
  }

  io.save("board.json", json.encode(agency))
  expect saved() fails Unreadable {
    reason: "The name {name} is taken. Add something to tell the two apart.",
  }
}

test "a file that was edited to list one key with two holders isn't read" {
  io.save("board.json", json.encode(with_ana).replace(`[2,{"home":2,`, `[1,{"home":2,`))
  expect saved() fails Unreadable { .. }
}

test "a file from before handovers were remembered is read" {
  io.save("board.json", `{"as_of":{"date":"2027-01-04","minute":420},"keys":[],"stops":[]}`)
  expect saved() == Agency { as_of: on(:monday, "7:00") }
}

test "a remembered handover is ignored if it was edited to a time outside its meeting" {
  var agency = agency_with([
    walk(ana, :monday, "9:00", heath, []),
    walk(ben, :monday, "9:00", heath, []),
    walk(ben, :tuesday, "9:00", heath, [rex]),
  ])
  agency.as_of = on(:monday, "10:15")
  planned = Board(agency).key_moves()
  now = agency.now()
  at = each(now - 46, now + 1, now - week.minutes_per_week, Int.min_value(), Int.max_value())
  agency.unconfirmed = [
    KeyMove { key: okafor_key, handover: Handover { ..planned[0].handover, at } },
  ]
  io.save("board.json", json.encode(agency))
  expect open("board.json").1.map(board => board.key_moves()) == planned
}

test "a file that's cut short isn't read" {
  io.save("board.json", json.encode(with_ana).first_bytes(each(0, 1, 200)))
  expect saved() fails Unreadable { .. }
}

test "a save that succeeds survives a power cut, and one that doesn't leaves a whole board" {
  open_and_save(with_ana)
  has_succeeded = simulate(() => sim.with_crashes(() => {
    open_and_save(with_ben) catch _ { return false }
    true
  }))

  Disk.restart(Sim.below(9))
  expect saved() == with_ben or (saved() == with_ana and not has_succeeded)
}

test "whichever name in a file is misspelled, the message shows it safely, and says where" (
  seed: u32,
) {
  var rng = random.new(seed)
  agency = each(any_board(seed), any_dated_board(seed)).agency

  // Each name ends where one of these pieces does.
  var pieces = json.encode(agency).split_text(`":`).map(piece => "{piece}")
  at = rng.below(pieces.size - 1)
  name = pieces[at].cut_last('"').1 else panic("a name is in quotes")
  (slip, shown) = [
    ("x", "x"),
    (" é.[0]", " é.[0]"),
    (`\u001b[2J\n`, `\u001b[2J\n`),
    ("\u{9b}2J\u{7f}\u{202e}", "\u{fffd}2J\u{fffd}\u{fffd}"),
  ][rng.below(4)]
  misspelled = "{name}{shown}"
  pieces[at].add(slip)
  edited = pieces.join(`":`)
  io.save("board.json", edited)
  reason = {
    _ = saved()
    ""
  } catch Unreadable(refusal) {
    refusal.reason
  }

  expect reason.contains("{misspelled}\"") and not reason.chars.any(c => c.is_unsafe_to_print())

  doc = json.parse(edited)
  for (table, kind) in [("stops", "Stop"), ("keys", "Key"), ("dogs", "Dog"), ("homes", "Home")] {
    for entry in doc.at(table).as_list() else continue {
      is_at_fault = not json.encode(agency).contains(entry.json())
      expect reason.starts_with("{kind} {entry.item(0).int()}, ") == is_at_fault
    }
  }
}

test "promises that were edited by hand can't cost a pickup its key" (
  seed: u32,
  at: Int,
  until: Int,
) {
  var rng = random.new(seed)
  board = any_board(seed)
  var agency = copy board.agency, list = List<Promise>()
  for move in board.key_moves() {
    key = if rng.below(8) == 0 { KeyId(rng.below(8)) } else { move.key }
    handover = if rng.below(8) == 0 { Handover { ..move.handover, at } } else { move.handover }
    if rng.below(8) > 0 { list.push(Promise { key, task: :pass(handover) }) }
  }

  need = Need { holder: :walker(ana), period: Period { start: at, end: until } }
  if rng.below(4) == 0 { list.push(Promise { key: KeyId(0), task: :serve(need) }) }
  for home in homes {
    own = list.filter(promise => (agency.keys.get(promise.key)?.home else home) == home)
    agency.promised[home] = Promises { list: own, until }
  }

  io.save("board.json", json.encode(agency))
  reopened = open("board.json").1 else panic("it was saved")
  expect stranded(reopened) == stranded(board)
  expect stranded(reopened, weeks_ahead: 1) == stranded(board, weeks_ahead: 1)
}
