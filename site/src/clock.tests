fn time_in(text: Str) -> Time? { read_stamp(text)?.time }

test "a night runs from five in the evening until the next noon" {
  expect time_in("17:00") == 17 * hour and time_in("23:59:59") == day - 1
  expect time_in("0:00") == day and time_in("11:59:59") == day + 12 * hour - 1
  expect time_in(each("12:00", "4:59 pm", "16:59:59")) is none
}

test "twelve-hour times are read, with midnight as 12 am" {
  expect time_in("9:05 pm") == time_in("21:05") and time_in("3:00A.M.") == time_in("03:00")
  expect time_in("12:10 AM") == time_in("00:10")
  expect read_time_of_day("12:10 pm") == 12 * hour + 10 * minute
}

test "a date fixes the day" {
  stamp = read_stamp("2026-11-04 18:30") else panic("that's a time")
  expect stamp.has_date and day_of(stamp.time) == "4 Nov" and time_of_day(stamp.time) == "18:30"
  expect time_in("2026-11-03T18:30") == stamp.time - day
  expect time_in("2026-11-04\u{a0}6:30\u{202f}PM") == stamp.time
}

test "anything else is refused" {
  text = each("", "3", "24:00", "3:5", "3:60", "-1:00", "13:00 pm", "0:30 am", "2026-02-30 1:00")
  expect read_stamp(text) is none
}

test "a time reads back as it's shown" (time: i32) {
  expect read_time_of_day(time_of_day(time)) == Int(time).floor_mod(day)
}
