// The usual pickups of the third week that a change for some dates leaves with no key. A board only
// traces two weeks, so this looks at the board that there would be in seven days.
import ./agency { Agency }
import ./board { Board }
import ./calendar { DatedPickup, weeks_traced }
import ./week { LocalTime }

// No handover is planned for these pickups yet, so they only count on those that the next seven
// days' sheets have anyway.
pub fn newly_stranded(before: Board, after: Board) -> List<DatedPickup> {
  now = after.agency.as_of
  week_on = LocalTime { ..now, date: week.days_after(now.date, 7) }
  with_change = board.stranded_in_last(after.followed_until(week_on), weeks_traced)
    .filter(pickup => after.agency.stops.has(pickup.outing.stop))
  either_way = stranded_among(with_change, before.followed_until(week_on), weeks_traced)

  // The change isn't to blame for those that have no key either way, unless it ends their chance.
  excused = Set.of(either_way).difference(Set.of(losing_last_chance(either_way, before, after)))
  with_change.filter(pickup => not excused.has(pickup))
}

// Those of `pickups` that a handover could still have been added for, but for the change. That only
// goes for the first of a weekly walk's pickups to have no key.
fn losing_last_chance(pickups: [DatedPickup], before: Board, after: Board) -> List<DatedPickup> {
  stranded_sooner = Set.of(after.stranded())
  first_without_key = pickups.filter(pickup => not stranded_sooner.has(pickup.days_later(-7)))

  // With no sheets to keep to, and all three weeks traced, any handover that would help is found.
  changed = Agency { ..after.agency, promised: Map() }
  unchanged = Agency { ..changed, dated: before.agency.dated, absences: before.agency.absences }
  unreachable = stranded_among(first_without_key, changed, weeks_traced + 1)
  unreachable_either_way = Set.of(stranded_among(unreachable, unchanged, weeks_traced + 1))
  unreachable.filter(pickup => not unreachable_either_way.has(pickup))
}

// Those of `pickups` that no key would reach in the last of these weeks. Only their keys are
// traced.
fn stranded_among(pickups: [DatedPickup], take agency: Agency, weeks: Int) -> List<DatedPickup> {
  if pickups.is_empty() { return [] }
  homes = Set.of(pickups.map(pickup => agency.dogs[pickup.dog].home))
  agency.keys.retain((_, key) => homes.has(key.home))
  stranded = Set.of(board.stranded_in_last(agency, weeks))
  pickups.filter(pickup => stranded.has(pickup))
}
