import test_tabs { BrowserTab, css }
import server/scenarios
import ../../src/main { play }
import ../../src/stores { eventful_village }
import ../../src/village { village }

test "the store's screen shows the pile, and whose it is" with scenarios, test_tabs {
  play(() => {
    tab = eventful_village().zuhura.client.open_tab("/store")
    expect tab.texts(css(".hero-weight")) == ["400.00 kg"]
    expect tab.texts(css(".breakdown dd")) == ["470.00 kg", "−30.00 kg", "−40.00 kg", "400.00 kg"]
    expect tab.texts(css("tbody td"))[..9] == [
      "Bimkubwa", "67.5%", "270.00 kg", "Zuhura", "17.5%", "70.00 kg", "Asha", "15%", "60.00 kg",
    ]
    expect tab.is_visible("3 growers have 400.00 kg in all.")
    tab.click("Asha")
    expect tab.texts(css(".hero-weight")) == ["60.00 kg"]
  })
}

fn style(tab: BrowserTab, selector: Str) -> Text { tab.attribute(css(selector), "style") else "" }

test "the chart and the bar are drawn to scale" with scenarios, test_tabs {
  play(() => {
    store = eventful_village()
    tab = store.asha.client.open_tab("/")
    expect tab.texts(css(".chart-scale span, .chart-dates span"))
      == ["100", "50", "0", "Mar 1", "Mar 3"]
    for i, (kept, lost) in [(100, 0), (90, 10), (60, 0)] {
      day = ".chart-days > :nth-child({i + 1})"
      expect style(tab, "{day} .kind-delivery").contains(" {kept}%")
      expect style(tab, "{day} .kind-loss").contains(" {lost}%")
    }

    expect style(tab, ".bar .kind-sale").contains(" 3000")
    expect style(tab, ".bar .kind-loss").contains(" 1000")
    expect style(tab, ".bar .kind-delivery").contains(" 6000")
    tab.visit("/store")
    expect tab.attribute(css(".chart-days > :nth-child(2)"), "title") == "Mar 2, 2027: 430.00 kg"
  })
}

test "a day's weight can be read with no mouse" with scenarios, test_tabs {
  play(() => {
    tab = eventful_village().asha.client.open_tab("/store")
    tab.press_in("Each day in figures", "enter")
    expect tab.texts(css(".days li"))
      == ["Mar 3, 2027: 400.00 kg", "Mar 2, 2027: 430.00 kg", "Mar 1, 2027: 400.00 kg"]
  })
}

test "an empty store has no chart" with scenarios, test_tabs {
  play(() => {
    tab = village().asha.client.open_tab("/store")
    expect tab.is_visible("0 growers have 0.00 kg in all.") and tab.count(css(".chart")) == 0
  })
}

test "the least part of the fullest store fits a small phone, in either language"
    with scenarios, test_tabs {
  set_time_limit(2m)
  language = each("en", "sw")
  play(() => {
    store = village()
    store.deliver(store.asha, 0.01)
    store.deliver(store.bimkubwa, 9_900_000)
    tab = store.asha.client.open_tab("/store?lang={language}")
    tab.resize(360, 740)
    expect tab.texts(css("td .part"))[..3] == ["100%", "0.000000101%", "0%"]
    for outer in ["html", ".fits"] { expect not tab.overflows_horizontally(css(outer)) }
  })
}
