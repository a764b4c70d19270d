import sim
import system { FakeDisk }
import ./agency { Handover, KeyMove }
import ./fixtures { agency_with, ana, ben, heath, milo, okafor_key, on, rex, walk }
import ./week

with Fs, Disk, FileInfo, FileControl = FakeDisk.new()

const with_ana = agency_with([walk(ana, :monday, "9:00", heath, [rex])])
const with_ben = agency_with([walk(ben, :monday, "9:00", heath, [rex])])

fn saved() -> Agency? { open("board.json").1?.agency }

fn open_and_save(agency: Agency) {
  var file = open("board.json").0
  file.save(Board(agency))
}

test "a board reads back as it was last saved" {
  expect saved() is none
  var file = open("board.json").0
  file.save(Board(with_ana))
  file.save(Board(with_ben))
  expect saved() == with_ben
}

test "a save doesn't overwrite someone else's" {
  var first = open("board.json").0, second = open("board.json").0
  first.save(Board(with_ana))
  expect second.save(Board(with_ben)) fails io.Error { reason: :changed, .. }
  expect saved() == with_ana
}

test "a file that was edited to break a rule isn't read" {
  io.save("board.json", json.encode(agency_with([walk(ana, :monday, "9:00", heath, [rex, milo])])))
  expect saved() fails Unreadable {
    reason: "Rex and Milo don't get along, so they can't both be on Ana's Mon 09:00 walk.",
  }
}

test "a file from before handovers were remembered is read" {
  io.save("board.json", `{"as_of":{"date":"2027-01-04","minute":420},"keys":[],"stops":[]}`)
  expect saved() == Agency { as_of: on(:monday, "7:00") }
}

test "a remembered handover is ignored if it was edited to a time outside its meeting" {
  var agency = agency_with([
    walk(ana, :monday, "9:00", heath, []),
    walk(ben, :monday, "9:00", heath, []),
    walk(ben, :tuesday, "9:00", heath, [rex]),
  ])
  agency.as_of = on(:monday, "10:15")
  planned = Board(agency).key_moves()
  now = agency.now()
  at = each(now - 46, now + 1, now - week.minutes_per_week, Int.min_value(), Int.max_value())
  agency.unconfirmed = [
    KeyMove { key: okafor_key, handover: Handover { ..planned[0].handover, at } },
  ]
  io.save("board.json", json.encode(agency))
  expect open("board.json").1.map(board => board.key_moves()) == planned
}

test "a file that's cut short isn't read" {
  io.save("board.json", json.encode(with_ana).first_bytes(each(0, 1, 200)))
  expect saved() fails Unreadable { .. }
}

test "a save that succeeds survives a power cut, and one that doesn't leaves a whole board" {
  open_and_save(with_ana)
  has_succeeded = simulate(() => sim.with_crashes(() => {
    open_and_save(with_ben) catch _ { return false }
    true
  }))

  Disk.restart(Sim.below(9))
  expect saved() == with_ben or (saved() == with_ana and not has_succeeded)
}
