import test_tabs { css }
import server/scenarios { TestClient }
import ./account { signed_in }
import ./journey
import ./main { play }
import ./trains { night_owl }

pub fn tray_id(person: TestClient, code: Str, name: Str) -> Text {
  trays = person.send(Server.journey.get(code)).menu
  trays.first_where(it => it.details.name == name)?.id else panic("no such tray")
}

test "a steward adds, edits, sells out and removes trays" with scenarios, test_tabs {
  play(() => {
    sam = signed_in("admin")
    code = sam.send(Server.trains.add(night_owl()))
    tab = sam.open_tab("/trains/{code}?section=menu")
    for name in ["Continental", "Omelet"] {
      tab.type("Name", name)
      tab.click("Add tray")
    }

    tab.click("Edit Omelet")
    tab.type("What's on it", "Three eggs")
    tab.click(css("dialog .pictures label:nth-of-type(2)"))
    tab.click("Save")
    tab.click("Mark sold out: Omelet")
    tab.click("Remove Continental")
    expect tab.texts(css(".trays strong")) == ["Omelet"] and tab.is_visible("Sold out")
    expect sam.send(Server.journey.get(code)).menu.map(it => it.details)
      == [TrayDetails { name: "Omelet", description: "Three eggs", picture: :eggs }]
  })
}
