import ./trains { at_time, night_owl, on_day }

fn hours_from_ten_to_seven(morning: Str) -> Int {
  clock = TrainClock(TrainDetails { ..night_owl(), morning: on_day(morning) })
  seven = clock.minute_at(:breakfast_day, at_time("07:00"))
  expect clock.show(seven).label == "07:00"
  (seven - clock.minute_at(:day_before, at_time("22:00"))) / 60
}

test "a night is an hour shorter or longer when the clocks change" {
  expect hours_from_ten_to_seven("2027-03-01") == 9
  expect hours_from_ten_to_seven("2027-03-14") == 8
  expect hours_from_ten_to_seven("2027-11-07") == 10
  expect hours_from_ten_to_seven("9999-12-31") == 9
}
