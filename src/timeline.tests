// The drawing of the attendant's morning, measured in Chromium.
import test_tabs { BrowserTab, css }
import server/scenarios
import ./aboard { set_up_train, with_three_orders }
import ./main { play }
import ./timetable { Delay }

// The drawing runs for the 221 minutes from 05:04, when C's trip starts, to Buffalo at 08:45.
test "the timeline draws each trip and each stop to scale" with scenarios, test_tabs {
  play(() => {
    tab = with_three_orders().open_queue()
    track = tab.bounding_box(css(".track"))
    minute = track.width / 221.0
    (trips, stops) = (tab.bounding_boxes(css(".trip")), tab.bounding_boxes(css(".call")))
    expect tab.texts(css(".trip")) == ["C", "A", "B"]
    expect trips.map(it => ((it.x - track.x) / minute).round()) == [0.0, 94.0, 100.0]
    expect trips.all(it => (it.width / minute).round() == 6.0)
    expect tab.texts(css(".call")) == ["05:30 Cleveland", "07:20 Erie", "08:45 Buffalo"]
    expect stops.map(it => ((it.x + it.width / 2.0 - track.x) / minute).round())
      == [26.0, 136.0, 221.0]
  })
}

// The drawing runs for the 58 minutes from 06:22 to Erie.
test "the timeline draws each trip to its own length" with scenarios, test_tabs {
  play(() => {
    owl = set_up_train()
    for letters in ["CC", "CCO", "CCOO"] { _ = owl.order_trays(owl.steward, letters, "Erie", 28) }
    tab = owl.open_queue()
    (track, trips) = (tab.bounding_box(css(".track")), tab.bounding_boxes(css(".trip")))
    minute = track.width / 58.0
    expect trips.map(it => ((it.x - track.x) / minute).round()) == [0.0, 12.0, 22.0]
    expect trips.map(it => (it.width / minute).round()) == [12.0, 10.0, 8.0]
  })
}

test "at 1280 wide, every stop is inside the timeline's card" with scenarios, test_tabs {
  minutes: Delay = each(0, 20, 240)
  play(() => {
    owl = with_three_orders()
    owl.delay("Erie", minutes)
    tab = owl.open_queue()
    tab.resize(1280, 800)
    (card, stops) =
      (tab.bounding_box(css(".timeline")), tab.bounding_boxes(css(".call, .call > span")))
    expect stops.size == 6
    for it in stops {
      expect card.x < it.x and it.x + it.width < card.x + card.width
    }
  })
}

// How much of each trip's label is inside the trip, which hides the rest.
fn labels_shown(tab: BrowserTab) -> List<Text> {
  labels = tab.bounding_boxes(css(".trip > span"))
  var shown = List<Text>()
  for i, trip in tab.bounding_boxes(css(".trip")) {
    label = labels[i]
    is_inside = trip.x <= label.x
      and label.x + label.width <= trip.x + trip.width
      and label.y + label.height <= trip.y + trip.height
    is_below = label.y >= trip.y + trip.height - 1.0  // The last pixel is the trip's border.
    shown.push(if is_inside { "whole" } else if is_below { "none" } else { "part" })
  }

  shown
}

test "the timeline shows each compartment whole or not at all" with scenarios, test_tabs {
  set_time_limit(2m)
  (letters, minutes, width, shown) = each(
    ("C", 180, 1280, "none none"),
    ("CCCC", 0, 1280, "whole whole"),
    ("C", 180, 390, "whole none"),
  )
  play(() => {
    owl = set_up_train()
    _ = owl.order(owl.steward, "Cleveland", 20, "21")
    _ = owl.order_trays(owl.steward, letters, "Buffalo", 45, "132")
    owl.delay("Erie", Delay(minutes))
    tab = owl.open_queue()
    tab.resize(width, 800)
    expect labels_shown(tab).join(" ") == shown
  })
}
