// A trip of the usual six minutes could first end at 100.
const from_94 = 94

fn asking(wanted: Minute, deadline: Minute = 999, length: TripLength = 6) -> Request {
  Request { wanted, deadline, length }
}

test "orders that don't clash come when they're wanted" {
  expect plan([], from_94).is_empty()
  expect plan([asking(200), asking(100), asking(194)], from_94) == [200, 100, 194]
}

test "of two that clash, the one that's wanted sooner moves, or else the one that was ordered later" {
  expect plan([asking(198), asking(200)], from_94) == [194, 200]
  expect plan([asking(200), asking(200, deadline: each(210, 1500))], from_94) == [200, 194]
  expect plan([asking(190), asking(200), asking(200), asking(170)], from_94) == [188, 200, 194, 170]
}

test "orders are late when there's no room to move them earlier" {
  expect plan([asking(104), asking(103), asking(150)], from_94) == [106, 100, 150]
  expect plan([asking(100), asking(100), asking(100)], from_94) == [112, 106, 100]
  expect plan([asking(106), asking(106), asking(106)], from_94) == [112, 106, 100]
}

test "an order goes ahead of one that's more overdue, if it would otherwise miss its stop" {
  expect plan([asking(80), asking(95, deadline: 100)], from_94) == [106, 100]
}

test "an order that can't make its deadline takes nobody's turn" {
  expect plan([asking(90, deadline: 99), asking(100)], from_94) == [none, 100]
  expect plan([asking(100, deadline: 105), asking(95, deadline: 100)], from_94) == [100, none]
}

test "a trip moves earlier by the length of the one after it" {
  expect plan([asking(200, length: 12), asking(200)], from_94) == [200, 188]
  expect plan([asking(200), asking(200, length: 12)], from_94) == [200, 194]
}

test "an order that doesn't wholly fit is left out, and a shorter one may have its time" {
  requests = [asking(104, 114, length: 10), asking(104, 114, length: 12), asking(104, 114)]
  expect plan(requests, from_94) == [110, none, 100]
}

test "an earlier order wins, even if two later ones would fit in its place" {
  requests = [asking(100, 106, length: 8), asking(100, 106), asking(100, 106)]
  expect plan(requests, from_94) == [102, none, none]
}

// ## Generated mornings
// The times are close together, so that most of the orders clash.

type Soon = Int where 90 <= it <= 130
type Slack = Int where 0 <= it <= 15
type Length = Int where 1 <= it <= 12
type Morning = List<(Soon, Slack, Length)> where it.size <= 6

fn requests_of(morning: Morning) -> List<Request> {
  morning.map(((wanted, slack, length)) => asking(wanted, wanted + slack, length))
}

// Tries every order of serving.
fn most_that_fit(requests: [Request], free: Minute) -> Int {
  var most = 0
  for position, request in requests {
    knock = free + request.length
    if request.deadline < knock { continue }
    most = max(most, 1 + most_that_fit(requests[..position] + requests[position + 1..], knock))
  }

  most
}

test "if the trips are all as long, no order of serving would feed more people" (morning: Morning) {
  requests = requests_of(morning).map(it => Request { ..it, length: 6 })
  expect plan(requests, from_94).count(it => it is not none) == most_that_fit(requests, from_94)
}

test "an order is only left out if no order of serving fits it in with the earlier ones" (
  morning: Morning,
) {
  requests = requests_of(morning)
  var served = List<Request>()
  for position, knock in plan(requests, from_94) {
    with_it = served + [requests[position]]
    expect (knock is not none) == (most_that_fit(with_it, from_94) == with_it.size)
    if knock is not none { served = with_it }
  }
}

test "nobody is moved while there's a free time nearer to the one that they want" (
  morning: Morning,
) {
  requests = requests_of(morning)
  knocks = plan(requests, from_94)
  for position, request in requests {
    knock = knocks[position] else continue
    for minute in max(from_94 + request.length, min(knock, request.wanted))..=max(
      knock, request.wanted,
    ) {
      expect minute == knock or any other, it in knocks {
        other != position
          and it is some(end)
          and minute - request.length < end
          and end - requests[other].length < minute
      }
    }
  }
}

test "a new order never costs an earlier one its breakfast" (morning: Morning, wanted: Soon) {
  requests = requests_of(morning)
  with_newcomer = plan(requests + [asking(wanted, deadline: wanted)], from_94)
  for position, knock in plan(requests, from_94) {
    expect (knock is none) == (with_newcomer[position] is none)
  }
}

test "falling behind doesn't reorder the queue, unless someone would miss their stop" (
  morning: Morning,
  slip: Slack,
) {
  requests = morning.map(((wanted, _, length)) => asking(wanted, length: length))
  expect ranks(plan(requests, from_94 + slip)) == ranks(plan(requests, from_94))
}

fn ranks(knocks: [Minute?]) -> List<Size> {
  planned = knocks.filter_map(it => it)
  planned.map(knock => planned.count(it => it < knock))
}
