import ./pasting { night_of, pasted }

test "a time is shown with no date, whenever the count was pasted with none" {
  times: List<Text> = ["17:00", "17:00:01", "23:59", "00:00", "11:45", "11:59:59"]
  (one, other, revised) = (times[each(0..6)], times[each(0..6)], times[each(0..6)])
  night = night_of(
    pasted(
      "Time,Batch,Ward,A,B\n{one},1,N,5,0\n{other},2,N,0,9",
      expected: "Ward,Expected,Time\nN,20,{revised}",
    )
  )

  expect Set.of(night.moments[1..].map(it => when(night, it.time))) == Set.of([one, other, revised])
}
