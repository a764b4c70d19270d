// Times on a board that repeats every week. They're all read off the local wall clock, in whole
// minutes.
import json { Json }
import time { Date }

pub const minutes_per_day = 24 * 60
pub const minutes_per_week = 7 * minutes_per_day

// Dates count from a Thursday, and an Instant from the Monday before it.
const days_from_monday = 3

pub table Day | title: Str {
  monday      | "Mon"
  tuesday     | "Tue"
  wednesday   | "Wed"
  thursday    | "Thu"
  friday      | "Fri"
  saturday    | "Sat"
  sunday      | "Sun"
}

pub Day is Json

// Minutes since midnight.
pub type Minute = Int where 0 <= it < minutes_per_day

// Minutes since the start of Monday 29 December 1969.
pub type Instant = Int

// The week that follows a LocalTime has to have dates too.
pub data LocalTime { date: Date, minute: Minute } where date.year < 9999

pub LocalTime is Json

// A part of every week, in minutes since the start of Monday. It doesn't include `end`.
pub data Slot { start: Int, end: Int } where 0 <= start < end <= minutes_per_week

// A stretch of time, such as one week's occurrence of a Slot. It doesn't include `end`.
pub data Period { start: Instant, end: Instant }

pub fn LocalTime.instant(self) -> Instant { midnight(@date) + @minute }

pub fn midnight(date: Date) -> Instant { (date.day_number() + days_from_monday) * minutes_per_day }

pub fn date_of(at: Instant) -> Date {
  Date.from_day_number(at.floor_div(minutes_per_day) - days_from_monday)
}

pub fn day_of(at: Instant) -> Day { Day.all[at.floor_mod(minutes_per_week) / minutes_per_day] }

pub fn weekday(date: Date) -> Day { day_of(midnight(date)) }

pub fn days_after(date: Date, days: Int) -> Date { Date.from_day_number(date.day_number() + days) }

// The first date from `today` on that's this day of the week.
pub fn next_date(day: Day, today: Date) -> Date {
  days_after(today, (Int(day) - Int(weekday(today))).floor_mod(7))
}

pub fn Slot.covers(self, at: Instant) -> Bool { @start <= at.floor_mod(minutes_per_week) < @end }

pub fn Slot.overlaps(self, other: Slot) -> Bool {
  claim result == any at: Instant { @covers(at) and other.covers(at) }

  @start < other.end and other.start < @end
}

// Returns the occurrence that's under way at `now`, or else the next one.
pub fn Slot.next(self, now: Instant) -> Period {
  claim now < result.end <= now + minutes_per_week
  claim result.end - result.start == @end - @start
  claim result.start.floor_mod(minutes_per_week) == @start

  into_week = now.floor_mod(minutes_per_week)
  monday = now - into_week + if into_week < @end { 0 } else { minutes_per_week }
  Period { start: monday + @start, end: monday + @end }
}

pub fn Period.covers(self, at: Instant) -> Bool { @start <= at < @end }

// Reads a time on the 24-hour clock, such as "9:30" or "14:00".
pub fn parse_minute(text: Str) -> Minute? {
  (hour_digits, some(minute_digits)) = text.trim().cut(':') else return none
  hour = try hour_digits.parse_digits(10)
  minute = try minute_digits.parse_digits(10)
  if hour >= 24 or minute >= 60 or minute_digits.size != 2 { return none }
  Minute.of(hour * 60 + minute)
}

// As in "09:30".
pub fn clock_text(at: Instant) -> Text {
  minute = at.floor_mod(minutes_per_day)
  "{(minute / 60).zero_pad(2)}:{(minute % 60).zero_pad(2)}"
}

// As in "Fri 8 Jan".
pub fn date_text(date: Date) -> Text {
  "{weekday(date).title} {date.day} {time.month_names[date.month - 1].first_bytes(3)}"
}

// As in "Fri 8 Jan 09:30".
pub fn instant_text(at: Instant) -> Text { "{date_text(date_of(at))} {clock_text(at)}" }
