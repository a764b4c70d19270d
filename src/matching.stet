// Gives each taker a source of its own, at the least total cost. Takers join one at a time, and
// are numbered from 0. One who has joined may be moved to another source, but never loses out.

pub type Matching {
  // For each taker, what each source costs, or none if they can't use it.
  costs: List<List<Int?>> = [],
  // For each source, who has it.
  takers: List<Size?> = [],
}

// The cheapest known way to shuffle the takers so that a source comes into use. `moved_from` is the
// source whose taker would move to it, or none if the newcomer would take it.
data Shuffle { cost: Int, moved_from: Size? }

pub fn Matching.new() -> Matching { Matching {} }

pub fn Matching.taker_of(self, source: Size) -> Size? { try @takers.get(source) }

// Adds a taker, or returns false if there's no way to serve them along with all the others. `costs`
// may end with new sources, which earlier takers can't use.
pub fn Matching.admit(edit self, take costs: List<Int?>) -> Bool {
  require costs.size >= @takers.size

  @takers.grow_to(costs.size, none)
  shuffles = @cheapest_shuffles(costs)
  var best: (Size, Int)? = none
  for source, found in shuffles {
    shuffle = found else continue
    if @takers[source] is not none { continue }
    if best is some((_, cost)) and cost <= shuffle.cost { continue }
    best = (source, shuffle.cost)
  }

  var vacant = best?.0 else return false
  while shuffles[vacant]?.moved_from is some(previous) {
    @takers[vacant] = @takers[previous]
    vacant = previous
  }

  @takers[vacant] = @costs.size
  @costs.push(costs)
  true
}

// This is Bellman-Ford. It ends because the matching is already the cheapest, so no cycle of moves
// saves anything.
fn Matching.cheapest_shuffles(self, costs: [Int?]) -> List<Shuffle?> {
  var shuffles = costs.map(direct => direct.map(cost => Shuffle { cost, moved_from: none }))
  var has_improved = true
  while has_improved {
    has_improved = false
    for source, holder in @takers {
      taker = holder else continue
      so_far = shuffles[source]?.cost else continue
      refund = @costs[taker][source] else panic("a taker can use their own source")
      for other, price in @costs[taker] {
        cost = so_far - refund + (price else continue)
        if shuffles[other] is some(known) and known.cost <= cost { continue }
        shuffles[other] = Shuffle { cost, moved_from: source }
        has_improved = true
      }
    }
  }

  shuffles
}

test "an earlier taker moves over to make room, but never drops out" {
  var matching = Matching.new()
  expect matching.admit([0, 5])
  expect matching.taker_of(0) == 0
  expect matching.admit([1, none])
  expect not matching.admit([0, 0])
  expect matching.taker_of(0) == 1 and matching.taker_of(1) == 0
}

test "an earlier taker moves if that's cheaper overall" {
  var matching = Matching.new()
  expect matching.admit([0, 1])
  expect matching.admit([0, 3, 2])
  expect matching.taker_of(0) == 1 and matching.taker_of(1) == 0 and matching.taker_of(2) is none
}
