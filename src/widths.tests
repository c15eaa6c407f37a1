// The queue's buttons, on screens from a phone's width up.
import test_tabs { BrowserTab, css }
import server/scenarios
import ./aboard { set_up_train }
import ./account { joined }
import ./main { play }
import ./order { Compartment }

// Whether each button in the box is wholly inside it, with nothing to scroll sideways.
fn shows_buttons_whole(tab: BrowserTab, box: Str, button_count: Int) -> Bool {
  (frame, buttons) =
    (tab.bounding_box(css(box)), tab.bounding_boxes(css("{box} .row-buttons button")))
  buttons.size == button_count
    and buttons.all(it => frame.x <= it.x and it.x + it.width <= frame.x + frame.width)
    and not tab.overflows_horizontally(css("html, {box}, {box} .row-buttons button"))
}

test "each waiting order's Start and Call off show whole" with scenarios, test_tabs {
  set_time_limit(3m)
  compartment: Compartment = each("8", "Royal Suite 12", "WWWWWWWWWWWWWWWWWWWW")
  play(() => {
    owl = set_up_train()
    _ = owl.order(joined("ann"), "Erie", 30, compartment)
    _ = owl.order(owl.steward, "Erie", 30, "7")
    tab = owl.steward.open_tab("/trains/{owl.code}")
    expect tab.texts(css(".queue .badge")) == ["6 min early"]
    cut_off_at = [390, 768, 1000, 1024, 1100, 1280].filter(width => {
      tab.resize(width, 768)
      not shows_buttons_whole(tab, ".queue", 4)
    })

    expect cut_off_at == []
  })
}
