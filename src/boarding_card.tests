import test_tabs { css }
import server/scenarios
import ./aboard { set_up_train }
import ./main { play }

test "the boarding card has the code, and its link leads to the menu" with scenarios, test_tabs {
  play(() => {
    owl = set_up_train()
    tab = owl.open_queue()
    tab.click("Boarding card")
    expect tab.texts(css(".boarding-code")) == [owl.code]
    tab.click("Copy link")
    expect tab.copied() is some(link)
      and link.starts_with("http")
      and link.ends_with("/ride/{owl.code}")
  })
}
