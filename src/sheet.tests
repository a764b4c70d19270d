import ./agency { Stop }
import ./changes { Change }
import ./fixtures {
  agency_with, ana, approved, ben, heath, milo, on, pip, rex, stranded, visit, walk,
}
import ./following_sheets { key_names }
import ./sample
import ./week { Day }

const busy_monday = agency_with([
  visit(ana, :monday, "8:00"),
  walk(ana, :monday, "9:00", heath, [rex]),
  walk(ben, :monday, "9:15", heath, [milo]),
  walk(ben, :tuesday, "9:00", heath, [milo]),
])

fn text_of(agency: Agency, walker: WalkerId) -> Text {
  lines(Board(agency), walker, agency.as_of.date).map(line => line.text[..]).join("\n")
}

test "a sheet lists the day's pickups and handovers in order" {
  expect text_of(busy_monday, ana) == """
    Ana, Mon 4 Jan, from 07:00
    Start with: Okafor key 1

    08:00  At the office until 08:15
           [ ] Get Lind key 1 from the office at 08:00

    09:00  Pickups
           [ ] Collect Rex (Okafor, 12 Elm Row) with Okafor key 1
    09:30  At Heath until 10:30
           [ ] Give Lind key 1 to Ben at 09:45
           Keep Rex away from Milo, in Ben's group
    10:30  Take the dogs home by 11:00

    Finish with: Okafor key 1
    """
}

test "a pickup that isn't approved is ruled out on the sheet" {
  expect text_of(busy_monday, ben).contains("DO NOT COLLECT Milo (Lind, 3 Quay Street): no key")
}

test "today's sheet doesn't show next week's stops" {
  evening = Agency { ..busy_monday, as_of: on(:monday, "18:00") }
  expect text_of(evening, ana).ends_with("No walks or office visits.")
}

// Does what a printed page says, knowing nothing else. `passed` counts each handover up for its
// giver and down for its receiver.
fn follow_page(page: Str, edit pockets: Map<Text, Set<Text>>, edit passed: Map<Text, Int>) {
  me = page.cut(',').0
  starting = key_names(page.lines()[1].trim_prefix("Start with: "))
  edit pocket = pockets.get_or_insert(me, starting)
  expect pocket == starting

  var in_use = List<Text>()
  for line in page.lines() {
    match line.words().list() {
      ["[", "]", "Give", owner, "key", number, "to", other, .., time] => {
        expect pocket.has("{owner} key {number}") and not in_use.has("{owner} key {number}")
        pocket.swap_remove("{owner} key {number}")
        if other != "the" {
          passed.get_or_insert("{owner} {number} {me} {other} {time}", 0) += 1
        }
      }
      ["[", "]", "Get", owner, "key", number, "from", other, .., time] => {
        expect pocket.add("{owner} key {number}")
        if other != "the" {
          passed.get_or_insert("{owner} {number} {other} {me} {time}", 0) -= 1
        }
      }
      ["[", "]", "Collect", _, home, .., owner, "key", number] => {
        expect home == "({owner}," and pocket.has("{owner} key {number}")
        in_use.push("{owner} key {number}")
      }
      [_, "Take", ..] => in_use.clear()
      ["Finish", ..] => expect pocket == key_names(line.trim_prefix("Finish with: "))
      else => {}
    }
  }
}

test "walkers who follow their sheets always have the keys that they need" (
  today: Day,
  moves: [(u8, u8); 8],
) {
  now = on(today, "9:50")
  var board = sample.board_at(now)
  for (from, to) in moves {
    pickups = approved(board).keys() + stranded(board)
    stops = board.agency.stops.keys()
    change = Change.move_dog(pickups[from % pickups.size], stops[to % stops.size], 0)
    board = changes.applied(board, change, now) catch _ { continue }
  }

  var pockets = Map<Text, Set<Text>>(), passed = Map<Text, Int>()
  for date in dates(board.agency) {
    for page in printout(board, date).split('\x0c') { follow_page(page, edit pockets, edit passed) }
    expect passed.all((_, balance) => balance == 0)
    carried = pockets.values().flat_map(pocket => pocket.keys())
    expect Set.of(carried).size == carried.size
  }
}

test "a walk that's under way still warns of a rival whose own walk is over" {
  agency = agency_with([
    Stop { ..walk(ana, :monday, "9:00", heath, [rex]), stay: 120 },
    walk(ben, :monday, "9:00", heath, [milo]),
  ])
  expect text_of(Agency { ..agency, as_of: on(:monday, "11:00") }, ana).contains("Keep Rex away")
}
