import ./trains { at_time, night_owl, on_day }

fn hours_from_ten_to_seven(morning: Str) -> Int {
  clock = TrainClock(TrainDetails { ..night_owl(), morning: on_day(morning) })
  seven = clock.minute_at(:breakfast_day, at_time("07:00"))
  expect clock.show(seven).label == "07:00"
  (seven - clock.minute_at(:day_before, at_time("22:00"))) / 60
}

test "a night is an hour shorter or longer when the clocks change" {
  expect hours_from_ten_to_seven("2027-03-01") == 9
  expect hours_from_ten_to_seven("2027-03-14") == 8
  expect hours_from_ten_to_seven("2027-11-07") == 10
  expect hours_from_ten_to_seven("9999-12-31") == 9
}

test "a later time on the clock is never an earlier minute, even when the clocks change" {
  (name, morning) = each(
    ("America/New_York", "2027-03-14"),
    ("America/New_York", "2027-11-07"),
    ("America/Santiago", "2027-09-05"),     // at midnight
    ("Australia/Lord_Howe", "2027-10-03"),  // by half an hour
  )
  clock = TrainClock(TrainDetails { ..night_owl(), zone: name, morning: on_day(morning) })
  minutes = Day.all.flat_map(day => List.filled_by(24 * 60, it => {
    clock.minute_at(day, at_time("{(it / 60).zero_pad(2)}:{(it % 60).zero_pad(2)}"))
  }))

  expect minutes == minutes.sorted()
}

test "the page's labels are the server's in every zone, on each side of a year's changes" {
  set_time_limit(2m)
  for name in tzdata.names() {
    clock = TrainClock(TrainDetails { ..night_owl(), zone: name })
    from = clock.minute_at(:breakfast_day, at_time("05:00"))
    offsets = clock.offsets(from, from + 366 * 24 * 60)
    weekly = List.filled_by(53, week => from + week * (7 * 24 * 60 - 7))
    for minute in weekly + offsets.changes.flat_map(((at, _)) => [at - 1, at]) {
      expect offsets.label(minute) == clock.show(minute).label
    }
  }
}
