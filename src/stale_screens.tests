// What becomes of a steward's press when the queue changes before it, or while it's on its way.
import test_tabs { BrowserTab, css, wait }
import server/scenarios { TestClient }
import ./aboard { Aboard, set_up_train }
import ./account { joined }
import ./main { play }

fn open_queue(owl: Aboard) -> BrowserTab { owl.steward.open_tab("/trains/{owl.code}") }

fn says(tab: BrowserTab, words: Str) -> Bool { tab.has_text(css("#notices"), words) }

// Ann has ordered for Erie 30, in 7. Returns her order's id too.
fn with_anns_order() -> (Aboard, TestClient, Text) {
  (owl, ann) = (set_up_train(), joined("ann"))
  id = owl.order(ann, "Erie", 30, "7")
  (owl, ann, id)
}

// ## Delays

test "twenty minutes after a delay from another device, the first press works"
    with scenarios, test_tabs {
  set_time_limit(2m)
  (buttons, outcome): (List<Text>, Text) = each(
    (["Start this order"], "07:10 started"),
    (["Call off 7", "Call it off"], "never called_off"),
  )
  play(() => {
    (owl, ann, _) = with_anns_order()
    wait(163m)
    tab = open_queue(owl)
    wait(1m)
    owl.delay("Erie", 20)
    wait(20m)
    expect tab.texts(css(".next-tray dd")) == ["7", "07:10"]
    for button in buttons { tab.click(button) }
    expect owl.knocks(ann) == [outcome]
  })
}

test "a delay that comes while the attendant is being asked stops the start"
    with scenarios, test_tabs {
  play(() => {
    (owl, ann, _) = with_anns_order()
    wait(154m)
    tab = open_queue(owl)
    tab.click("Start this order")
    expect tab.has_text(css("dialog"), "Wake compartment 7 early?")
    owl.delay("Erie", 20)
    wait(5s)
    tab.click("Start it now")
    expect owl.knocks(ann) == ["07:10 on_time"] and says(tab, "changed")
  })
}
