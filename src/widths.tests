// The queue's buttons, on screens from a phone's width up.
import test_tabs { BrowserTab, css }
import server/scenarios { anonymous, checkpoint, wait }
import ./aboard { Aboard, set_up_train }
import ./account { joined, mailed_code, signed_in }
import ./main { play }
import ./menu
import ./order { Choice, Compartment }
import ./orders
import ./people
import ./reset
import ./stops { stop_at }
import ./train { TrayDetails }

// Whether each order's button in the box is wholly inside it, with nothing to scroll sideways.
fn shows_buttons_whole(tab: BrowserTab, box: Str, button_count: Int) -> Bool {
  (frame, buttons) =
    (tab.bounding_box(css(box)), tab.bounding_boxes(css("{box} :is(td, li, .next-buttons) button")))
  buttons.size == button_count
    and buttons.all(it => frame.x <= it.x and it.x + it.width <= frame.x + frame.width)
    and not tab.overflows_horizontally(css("html, {box}"))
}

test "each waiting order's Start and Call off show whole" with scenarios, test_tabs {
  set_time_limit(3m)
  compartment: Compartment = each("8", "Royal Suite 12", "WWWWWWWWWWWWWWWWWWWW")
  play(() => {
    owl = set_up_train()
    _ = owl.order(joined("ann"), "Erie", 30, compartment)
    _ = owl.order(owl.steward, "Erie", 30, "7")
    tab = owl.open_queue()
    expect tab.texts(css(".queue .badge")) == ["6 min early"]
    cut_off_at = [390, 768, 1000, 1024, 1100, 1280].filter(width => {
      tab.resize(width, 768)
      not shows_buttons_whole(tab, ".queue", 4)
    })

    expect cut_off_at == []
  })
}

// Each text is as long as it may be, and repeats `part`. One order is called off, one is flagged,
// and of the eight that wait, the first is over an hour early.
fn with_longest_texts(part: Str) -> Aboard {
  (owl, text) = (set_up_train(), part.repeat(200))
  (station, tray) = (text[..60], text[..60])
  owl.steward.send(Server.stops.add(owl.code, stop_at(station, "09:50")))
  owl.steward.send(Server.menu.add(owl.code, TrayDetails { name: tray }))
  since = checkpoint()
  owl.steward.send(Server.people.invite(text[..100], "sam@example.com", :steward))
  anonymous().send(Server.reset.set_password(mailed_code("sam", since), "a-password"))
  sam = signed_in("sam")
  choice = Choice {
    tray_ids: [owl.tray(tray)] + owl.trays("CCO"),
    stop_id: owl.stop(station),
    compartment: text[..20],
    note: text[..200],
  }

  ids = List.filled_by(9, _ => sam.send(Server.orders.place(owl.code, choice)))
  owl.call_off(ids[0])
  _ = sam.send(Server.orders.place(owl.code, Choice { ..choice, stop_id: owl.stop("Cleveland") }))
  wait(90m)
  owl
}

test "every order's buttons show whole at any width, however long its texts are"
    with scenarios, test_tabs {
  set_time_limit(5m)
  part = each("W", "Royal Suite ")
  play(() => {
    owl = with_longest_texts(part)
    tab = owl.open_queue()
    tab.click("Finished (1)")
    var cut_off = List<Text>()
    for width in 390..=1400 by 10 {
      tab.resize(width, 768)
      for (box, count) in [(".queue", 16), (".next-trip", 1), (".flagged", 2), (".finished", 1)] {
        if not shows_buttons_whole(tab, box, count) { cut_off.push("{box} at {width}") }
      }
    }

    expect cut_off == []
  })
}
