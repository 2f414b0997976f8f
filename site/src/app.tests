import test_tabs { BrowserTab, css }
import server/scenarios
import ../../src/main { play }
import ../../src/stores { eventful_village, with_all_of_ashas_sold }
import ../../src/village { line_was }
import ../../src/villagers { added }

test "every screen fits a small phone, with no figure cut off" with scenarios, test_tabs {
  set_time_limit(2m)
  play(() => {
    store = eventful_village()
    long_name = added("Mwanaisha-Makame-Vuai")
    store.deliver(long_name, 12_345.67)
    tab = store.juma.client.open_tab("/")
    tab.resize(360, 740)
    ashas: Text = "/growers/{store.asha.id}"
    for address in ["/desk", "/store", "/reweighings", "/reweighings/3", "/book", ashas] {
      tab.visit(address)
      expect not tab.overflows_horizontally(css("html"))
      if tab.count(css(".fits")) > 0 { expect not tab.overflows_horizontally(css(".fits")) }
    }
  })
}

test "no screen says anything in a tooltip alone, which a phone can't show"
    with scenarios, test_tabs {
  play(() => {
    tab = eventful_village().asha.client.open_tab("/")
    for address in ["/", "/desk", "/store", "/reweighings", "/reweighings/3", "/book", "/account"] {
      tab.visit(address)
      for folded in tab.texts(css("summary")) { tab.click(folded) }
      for i in 1..=tab.count(css("[title]")) {
        tooltip = tab.attribute(css(".chart-days > :nth-child({i})"), "title")
          else panic("a tooltip outside the chart has to be read here too")
        expect tab.is_visible(tooltip)
      }
    }
  })
}

test "the page and the server's refusals can be read in Swahili" with scenarios, test_tabs {
  play(() => {
    tab = eventful_village().juma.client.open_tab("/account")
    tab.click("Kiswahili")
    tab.click("Andika")
    tab.click("Mauzo")
    tab.type("Mkulima", "Asha")
    tab.type("Uzito kwa kilo", "58")
    tab.click("Andika mauzo")
    expect tab.has_text(css(".field-error"), "Mkulima huyu ana kilo 57.00 tu zisizozuiliwa.")
  })
}

test "an amendment fits a small phone, in either language" with scenarios, test_tabs {
  set_time_limit(2m)
  (language, amend, weight, reason, next) = each(
    ("en", "Amend line 1", "The right weight, in kg", "What was wrong?", "See its effect"),
    (
      "sw",
      "Rekebisha mstari 1",
      "Uzito sahihi, kwa kilo",
      "Kosa lilikuwa nini?",
      "Angalia matokeo",
    ),
  )
  play(() => {
    store = with_all_of_ashas_sold()
    store.find(210)
    store.amend(line_was(3, added("Mwanaisha-Makame-Vuai"), 12_345.67))
    tab = store.juma.client.open_tab("/?lang={language}")
    tab.resize(360, 740)
    ashas: Text = "/growers/{store.asha.id}"
    for address in [
      "/desk",
      "/store",
      "/amendments",
      "/amendments/1",
      "/reweighings",
      "/reweighings/2",
      ashas,
      "/book",
    ] {
      tab.visit(address)
      expect_to_fit(tab, "html")
    }

    tab.click(amend)
    tab.type(weight, "12345")
    tab.type(reason, "A slip")
    expect_to_fit(tab, "dialog")
    tab.click(next)
    expect tab.count(css("dialog table")) == 2
    expect_to_fit(tab, "dialog")
  })
}

fn expect_to_fit(tab: BrowserTab, outermost: Str) {
  expect not tab.overflows_horizontally(css(outermost))
  for table in [".affected .fits", ".to-settle .fits", ".reworked .fits", "main > .fits"] {
    if tab.count(css(table)) > 0 { expect not tab.overflows_horizontally(css(table)) }
  }
}
