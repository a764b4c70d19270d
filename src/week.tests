const friday = midnight(Date { year: 2027, month: 1, day: 8 })

test "an instant is shown with its weekday and date" {
  expect instant_text(friday + 570) == "Fri 8 Jan 09:30"
  expect instant_text(friday - 1) == "Thu 7 Jan 23:59"
  expect instant_text(-1) == "Sun 28 Dec 23:59"
}

test "a slot is this week's until it ends, and then next week's" {
  slot = Slot { start: 4 * minutes_per_day + 540, end: 4 * minutes_per_day + 600 }
  expect instant_text(slot.next(friday + each(0, 540, 599)).start) == "Fri 8 Jan 09:00"
  expect instant_text(slot.next(friday + 600).start) == "Fri 15 Jan 09:00"
}

test "a time reads back as it was shown" (minute: Minute) {
  expect parse_minute(clock_text(minute)) == minute
}

test "only a time on the 24-hour clock is read" {
  expect parse_minute(" 9:05 ") == 545
  expect parse_minute(each("", "9", "9:5", "24:00", "9:60", "-1:00", "9:00pm", ":30")) is none
}
