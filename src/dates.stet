// What the agency has planned for each date.
import time { Date }
import ./agency { Agency, Outing, Stop, StopId, is_away }
import ./week

// A date's stops, including those that are over. A dog that's away is on none of them, but a walker
// who's away still has theirs.
pub fn stops_on(agency: Agency, date: Date) -> Map<StopId, Stop> {
  var stops = agency.usual_day(week.weekday(date))
  for _, edit stop in stops {
    stop.dogs.retain(dog => not is_away(agency.absences, :dog(dog), date))
  }

  stops
}

// When a weekly stop next happens. It may be under way.
pub fn next_outing(agency: Agency, id: StopId) -> Outing {
  usual = agency.stops[id]
  date = week.next_date(usual.day, agency.as_of.date)
  is_over = usual.period(date).end <= agency.now()
  Outing { date: if is_over { week.days_after(date, 7) } else { date }, stop: id }
}
