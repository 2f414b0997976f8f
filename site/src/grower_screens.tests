import test_tabs { BrowserTab, css, wait }
import server/scenarios
import ../../share/kilograms { Kg }
import ../../src/main { play }
import ../../src/village { Village, eventful_village, village }

test "a grower sees her weight, and how each reweighing changed it" with scenarios, test_tabs {
  play(() => {
    tab = eventful_village().asha.client.open_tab("/")
    expect tab.texts(css(".hero-weight")) == ["60.00 kg"]
    expect tab.is_visible(
      "3.00 kg is held back until a reweighing is witnessed. 57.00 kg can be sold."
    )
    expect tab.texts(css(".breakdown dd")) == ["100.00 kg", "−30.00 kg", "−10.00 kg", "60.00 kg"]
    expect tab.texts(css(".effects h3, .effects .badge"))
      == ["Reweighing 3", "Waiting for a witness", "Reweighing 1", "Witnessed"]
    expect tab.texts(css(".share dd"))
      == ["60.00 kg", "−3.00 kg", "57.00 kg", "100.00 kg", "−10.00 kg", "90.00 kg"]
    expect tab.is_visible("Mar 2, 2027. The whole pile lost 40.00 kg.")
    expect tab.texts(css("td .change"))
      == ["−30.00 kg", "+3.00 kg", "−3.00 kg", "−10.00 kg", "+100.00 kg"]
    expect tab.texts(css(".after")) == ["60.00 kg", "90.00 kg", "87.00 kg", "90.00 kg", "100.00 kg"]
    expect tab.is_visible("The sales that have a price come to TSh 24,000.")
  })
}

test "another grower sees her weights, but not her buyer or her price" with scenarios, test_tabs {
  play(() => {
    store = eventful_village()
    address = "/growers/{store.asha.id}"
    (zuhuras, keepers) =
      (store.zuhura.client.open_tab(address), store.juma.client.open_tab(address))
    expect zuhuras.texts(css(".hero h1, .hero-weight")) == ["Asha", "60.00 kg"]
    expect keepers.screen().contains("Zanea · TSh 800 a kg, TSh 24,000 in all")
    expect not zuhuras.screen().contains("Zanea") and not zuhuras.screen().contains("TSh")
  })
}

test "a new grower's screen fills in as her delivery is recorded" with scenarios, test_tabs {
  play(() => {
    store = village()
    tab = store.asha.client.open_tab("/")
    expect tab.has_text(css(".empty"), "Nothing has been delivered yet.")
    store.deliver(store.asha, 12.5)
    wait(5s)
    expect tab.texts(css(".hero-weight")) == ["12.50 kg"]
    expect tab.is_visible("No reweighing has touched this seaweed yet.")
    expect store.juma.client.open_tab("/").address() == "/desk"
  })
}

// ## On paper

// Every line in the book is Asha's. Each reweighing adds one.
fn with_a_long_statement(deliveries: Int, reweighings: Int) -> Village {
  store = village()
  for _ in 0..deliveries { store.deliver(store.asha, 20) }
  for done in 1..=reweighings {
    store.zuhura.witness(store.reweigh([Kg(20 * deliveries - done)]))
  }

  store
}

fn expect_whole_print(tab: BrowserTab, lines: Int, reweighings: Int) {
  tab.set_printing(true)
  expect tab.texts(css(".what small > span + span"))
    == List.filled_by(lines, i => "line {lines - i}")
  expect tab.texts(css(".effects h3"))
    == List.filled_by(reweighings, i => "Reweighing {reweighings - i}")
  expect tab.texts(css("button, .button, select, input, summary, nav")).is_empty()
  tab.set_printing(false)
}

test "a statement is printed whole from its second page" with scenarios, test_tabs {
  set_time_limit(2m)
  play(() => {
    store = with_a_long_statement(35, 5)
    tab = store.juma.client.open_tab("/growers/{store.asha.id}")
    tab.click("Next page")
    tab.click("Print")
    expect_whole_print(tab, 40, 5)
  })
}

test "a statement of any length is printed whole, whatever the screen shows"
    with scenarios, test_tabs {
  set_time_limit(5m)
  (deliveries, reweighings) = each((1, 0), (21, 4), (21, 5), (110, 9))
  play(() => {
    store = with_a_long_statement(deliveries, reweighings)
    lines = deliveries + reweighings
    (keepers, ashas) =
      (store.juma.client.open_tab("/growers/{store.asha.id}"), store.asha.client.open_tab("/"))
    ashas.resize(360, 740)
    for tab in [keepers, ashas] {
      expect_whole_print(tab, lines, reweighings)

      // The screen still has only the newest.
      expect tab.texts(css(".what")).size == min(lines, 25)
      expect tab.texts(css(".effects h3")).size == min(reweighings, 4)
      controls: List<Text> = ["Next page", "Show all {reweighings}"]
      for control in controls {
        if not tab.is_visible(control) { continue }
        tab.click(control)
        expect_whole_print(tab, lines, reweighings)
      }
    }
  })
}
