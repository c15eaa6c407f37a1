const opens_at_100 = 100

fn arriving(arrival: Minute, stage: Stage = :waiting, length: TripLength = 6) -> Timing {
  Timing { arrival, lead: 30, length, stage }
}

fn summary(orders: [Timing], now: Minute) -> List<Text> {
  outlooks(orders, opens_at_100, now).map(it => if it.knock is some(knock) {
    "{it.status.name} {knock}"
  } else {
    Text(it.status.name)
  })
}

test "as time passes, an order that isn't started is late, and then out of time" {
  expect summary([arriving(200)], 164) == ["on_time 170"]
  expect summary([arriving(200)], 165) == ["late 171"]
  expect summary([arriving(200)], 184) == ["late 190"]
  expect summary([arriving(200)], 185) == ["out_of_time"]
}

test "nothing is started before the kitchen opens" {
  expect summary([arriving(115), arriving(116)], 0) == ["out_of_time", "late 106"]
}

test "a waiting order can't move earlier than the one in hand allows" {
  expect summary([arriving(200), arriving(200)], 150) == ["on_time 170", "early 164"]
  expect summary([arriving(200, :started(170)), arriving(200)], 164) == ["started 170", "late 176"]
}

test "a started order keeps its time, and is flagged if that leaves too little to eat" {
  expect summary([arriving(each(180, 900), :started(170))], 165) == ["started 170"]
  expect summary([arriving(179, :started(170))], 165) == ["rushed 170"]
  expect summary([arriving(180, :started(170))], 171) == ["rushed 170"]
}

test "finished orders take up no time" {
  orders = [arriving(200, :served(140)), arriving(200, :called_off), arriving(200)]
  expect summary(orders, 150) == ["served 140", "called_off", "on_time 170"]
}

test "a longer trip is late sooner, and out of time sooner" {
  expect summary([arriving(200, length: 12)], 158) == ["on_time 170"]
  expect summary([arriving(200, length: 12)], 159) == ["late 171"]
  expect summary([arriving(200, length: 12)], 178) == ["late 190"]
  expect summary([arriving(200, length: 12)], 179) == ["out_of_time"]
  expect summary([arriving(200, :started(170)), arriving(200, length: 12)], 164)
    == ["started 170", "late 182"]
}
