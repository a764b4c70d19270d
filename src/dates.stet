// What the agency has planned for each date.
import time { Date }
import ./agency { Agency, Outing, Stop, StopId }
import ./week

// A date's stops, including those that are over.
pub fn stops_on(agency: Agency, date: Date) -> Map<StopId, Stop> {
  agency.usual_day(week.weekday(date))
}

// When a weekly stop next happens. It may be under way.
pub fn next_outing(agency: Agency, id: StopId) -> Outing {
  usual = agency.stops[id]
  date = week.next_date(usual.day, agency.as_of.date)
  is_over = usual.period(date).end <= agency.now()
  Outing { date: if is_over { week.days_after(date, 7) } else { date }, stop: id }
}
