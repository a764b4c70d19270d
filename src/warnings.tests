// What a review has to warn of. Each board is saved early on Friday 8 January, unless it says so.
import ./agency { Stop }
import ./app { Tab }
import ./fixtures { ana, ben, common, heath, rex, two_homes, walk }
import ./manager { Manager, escape, start }
import ./week { Day }

// Ana and Ben are at the Heath from 13:30, with no dogs.
fn meeting(day: Day) -> List<Stop> {
  [ana, ben].map(walker => walk(walker, day, "13:00", heath, []))
}

// Marks the first walker away, who is Ana, or the last dog, who is Rex.
fn Manager.mark_away(edit self, tab: Tab, first: Int, last: Int) -> ignorable Text {
  row = if tab is :dogs { "jj" } else { "" }
  @press("{tab.key}{row}va2027-01-{first.zero_pad(2)}\t2027-01-{last.zero_pad(2)}\r")
}

test "an absence that calls off the only handover for a dog's first walk back names that walk" {
  var manager = start(two_homes([walk(ben, :monday, "9:00", common, [rex])] + meeting(:friday)))
  expect manager.mark_away(:walkers, 9, 31).contains("Saved.")
  manager.press(escape)
  manager.mark_away(:dogs, 9, 22)
  expect manager.review() == [
    "No key gets back for the usual walk afterward",
    "Mon 25 Jan  Rex on Ben's Mon 09:00 walk",
    "Handovers called off",
    "Fri 8 Jan 13:30  Okafor key 1: Ana → Ben at Heath",
    "enter go ahead  escape go back",
  ]
}
