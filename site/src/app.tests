import test_tabs { css }
import server/scenarios
import ../../src/main { play }
import ../../src/people { added }
import ../../src/village { eventful_village }

test "every screen fits a small phone, with no figure cut off" with scenarios, test_tabs {
  set_time_limit(2m)
  play(() => {
    store = eventful_village()
    long_name = added("Mwanaisha-Makame-Vuai")
    store.deliver(long_name, 12_345.67)
    tab = store.juma.client.open_tab("/")
    tab.resize(360, 740)
    ashas: Text = "/growers/{store.asha.id}"
    for address in ["/desk", "/store", "/reweighings", "/reweighings/3", "/book", ashas] {
      tab.visit(address)
      expect not tab.overflows_horizontally(css("html"))
      if tab.count(css(".fits")) > 0 { expect not tab.overflows_horizontally(css(".fits")) }
    }
  })
}

test "no screen says anything in a tooltip alone, which a phone can't show"
    with scenarios, test_tabs {
  play(() => {
    tab = eventful_village().asha.client.open_tab("/")
    for address in ["/", "/desk", "/store", "/reweighings", "/reweighings/3", "/book", "/account"] {
      tab.visit(address)
      for folded in tab.texts(css("summary")) { tab.click(folded) }
      for i in 1..=tab.count(css("[title]")) {
        tooltip = tab.attribute(css(".chart-days > :nth-child({i})"), "title")
          else panic("a tooltip outside the chart has to be read here too")
        expect tab.is_visible(tooltip)
      }
    }
  })
}

test "the page and the server's refusals can be read in Swahili" with scenarios, test_tabs {
  play(() => {
    tab = eventful_village().juma.client.open_tab("/account")
    tab.click("Kiswahili")
    tab.click("Andika")
    tab.click("Mauzo")
    tab.type("Mkulima", "Asha")
    tab.type("Uzito kwa kilo", "58")
    tab.click("Andika mauzo")
    expect tab.has_text(css(".field-error"), "Mkulima huyu ana kilo 57.00 tu zisizozuiliwa.")
  })
}
