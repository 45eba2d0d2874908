import ../paste/reader { read_count }
import ../pasting { count_in, pasted }

fn written(hour: Int, has_twelve_hours: Bool) -> Text {
  "{if has_twelve_hours { (hour + 11) % 12 + 1 } else { hour % 24 }}:05"
}

// The hours are counted from the midnight that begins election day.
test "times from the polls' opening to the next dawn are on their true day, or are pointed out" {
  (estimated, first, last) = (each(6..30), each(17..24), each(24..30))
  has_twelve_hours = each(false, true)
  times = [estimated, first, last].map(hour => written(hour, has_twelve_hours))
  reading = read_count(
    pasted(
      "Time,Batch,Ward,A,B\n{times[1]},1,N,5,0\n{times[2]},2,N,0,9",
      expected: "Ward,Expected,Time\nN,20,{times[0]}",
    )
  )

  expect (reading is :flawed(_))
    == times.any(time => "12:00" <= time.pad_start(5, fill: '0') < "17:00")
  :sound(count) = reading else return
  read = [count.districts[0].estimates[0].since, count.reports[0].time, count.reports[1].time]
  is_true = read.map(time => time / clock.hour) == [estimated, first, last]
  expect doubts_about(count).is_empty() == is_true
}

test "a count with dates leaves no doubt about the day" {
  count = count_in(
    pasted(
      "Time,Batch,Ward,A,B\n2026-11-04 9:05,1,N,5,0",
      expected: "Ward,Expected,Time\nN,20,2026-11-03 16:00",
    )
  )

  expect doubts_about(count).is_empty()
}

test "the summary counts a district that only one of the tables names" {
  count = count_in(
    pasted(
      "Time,Batch,Ward,A,B\n21:00,1,North,5,0\n21:00,2,NORTH,5,0",
      "Time,Batch,Ward,A,B\n22:00,1,East,5,0",
      "Ward,Expected\nWest,20",
    )
  )

  expect describe(count).contains(" The tables name 3 districts. ")
}

test "a district that finishes in the morning isn't told to leave out its time" {
  count = count_in(
    pasted(
      "Time,Batch,Ward,A,B\n21:00,1,North,5,0",
      expected: "Ward,Left,Time\nNorth,finished,06:30",
    )
  )

  expect doubts_about(count).is_empty()
}
