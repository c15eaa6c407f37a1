const from_100 = Attendant { first: 100, pace: 6 }

fn asking(wanted: Minute, deadline: Minute = 999) -> Request { Request { wanted, deadline } }

test "trays that don't clash come when they're wanted" {
  expect plan([], from_100).is_empty()
  expect plan([asking(200), asking(100), asking(194)], from_100) == [200, 100, 194]
}

test "of two that clash, the one that's wanted sooner moves, or else the one that was ordered later" {
  expect plan([asking(198), asking(200)], from_100) == [194, 200]
  expect plan([asking(200), asking(200, deadline: each(210, 1500))], from_100) == [200, 194]
  expect plan([asking(190), asking(200), asking(200), asking(170)], from_100)
    == [188, 200, 194, 170]
}

test "trays are late when there's no room to move them earlier" {
  expect plan([asking(104), asking(103), asking(150)], from_100) == [106, 100, 150]
  expect plan([asking(100), asking(100), asking(100)], from_100) == [112, 106, 100]
  expect plan([asking(106), asking(106), asking(106)], from_100) == [112, 106, 100]
}

test "a tray goes ahead of one that's more overdue, if it would otherwise miss its stop" {
  expect plan([asking(80), asking(95, deadline: 100)], from_100) == [106, 100]
}

test "a tray that can't make its deadline takes nobody's turn" {
  expect plan([asking(90, deadline: 99), asking(100)], from_100) == [none, 100]
  expect plan([asking(100, deadline: 105), asking(95, deadline: 100)], from_100) == [100, none]
}

// ## Generated mornings
// The times are close together, so that most of the trays clash.

type Soon = Int where 90 <= it <= 130
type Slack = Int where 0 <= it <= 15
type Morning = List<(Soon, Slack)> where it.size <= 6

fn requests_of(morning: Morning) -> List<Request> {
  morning.map(((wanted, slack)) => asking(wanted, deadline: wanted + slack))
}

// Tries every order of serving.
fn most_that_fit(requests: [Request], turn: Minute) -> Int {
  var most = 0
  for position, request in requests {
    if request.deadline < turn { continue }
    most = max(most, 1 + most_that_fit(requests[..position] + requests[position + 1..], turn + 6))
  }

  most
}

test "no order of serving would feed more people" (morning: Morning) {
  requests = requests_of(morning)
  expect plan(requests, from_100).count(it => it is not none) == most_that_fit(requests, 100)
}

test "nobody is moved while there's a free time nearer to the one that they want" (
  morning: Morning,
) {
  requests = requests_of(morning)
  knocks = plan(requests, from_100)
  for position, request in requests {
    knock = knocks[position] else continue
    others = knocks.filter_map(it => it).filter(it => it != knock)
    for minute in max(100, min(knock, request.wanted))..=max(knock, request.wanted) {
      expect minute == knock or others.any(it => (it - minute).abs() < 6)
    }
  }
}

test "a new order never costs an earlier one its breakfast" (morning: Morning, wanted: Soon) {
  requests = requests_of(morning)
  with_newcomer = plan(requests + [asking(wanted, deadline: wanted)], from_100)
  for position, knock in plan(requests, from_100) {
    expect (knock is none) == (with_newcomer[position] is none)
  }
}

test "falling behind doesn't reorder the queue, unless someone would miss their stop" (
  morning: Morning,
  slip: Slack,
) {
  requests = morning.map(((wanted, _)) => asking(wanted))
  behind = Attendant { first: 100 + slip, pace: 6 }
  expect ranks(plan(requests, behind)) == ranks(plan(requests, from_100))
}

fn ranks(knocks: [Minute?]) -> List<Size> {
  planned = knocks.filter_map(it => it)
  planned.map(knock => planned.count(it => it < knock))
}
