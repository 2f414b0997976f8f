import test_tabs { BrowserTab, css, role, wait }
import server/scenarios
import ../../src/main { play }
import ../../src/village { village }
import ../../src/villagers { added }

fn fill_in(tab: BrowserTab, grower: Str, weight: Str) {
  tab.type("Grower", grower)
  tab.click(role(:option, grower))
  tab.type("Weight in kg", weight)
}

test "the storekeeper records a delivery, and strikes out a slip" with scenarios, test_tabs {
  play(() => {
    store = village()
    tab = store.juma.client.open_tab("/desk")
    expect tab.is_visible("The book is still blank.")
    fill_in(tab, "Asha", "1250.5")
    tab.click("Record delivery")
    expect tab.is_visible("Asha delivered 1,250.50 kg.") and tab.value("Weight in kg") == ""
    fill_in(tab, "Zuhura", "400")
    tab.click("Record delivery")
    tab.click("Strike out line 2")
    tab.type("What was wrong?", "It was 40")
    tab.click("Strike it out")

    expect tab.texts(css(".entries .change")) == ["−400.00 kg", "+400.00 kg", "+1,250.50 kg"]
    expect tab.texts(css(".struck")) == ["+400.00 kg"]
    expect tab.is_visible("Strikes out line 2: It was 40")
    expect tab.texts(css(".hero-weight")) == ["1,250.50 kg"]
  })
}

test "a sale offers all that's free, and the next one keeps its buyer" with scenarios, test_tabs {
  play(() => {
    store = village()
    store.deliver(store.asha, 100)
    _ = store.reweigh([90])
    tab = store.juma.client.open_tab("/desk")
    tab.click("Sale")
    fill_in(tab, "Asha", "95")
    expect tab.is_visible("Has 100.00 kg in the store.")
    tab.type("Buyer (optional)", "Zanea")
    tab.type("TSh per kg (optional)", "700")
    tab.click("Record sale")
    expect tab.has_text(css(".field-error"), "only 90.00 kg that's free")
    tab.click("Sell all 90.00 kg")
    expect tab.is_visible("That comes to TSh 63,000.")
    tab.click("Record sale")
    expect tab.is_visible("Zanea · TSh 700 a kg, TSh 63,000 in all")
    expect tab.value("Buyer (optional)") == "Zanea" and tab.value("Grower") == ""
  })
}

test "a weight that isn't one, or no grower, is refused in words" with scenarios, test_tabs {
  play(() => {
    store = village()
    tab = store.juma.client.open_tab("/desk")
    tab.type("Weight in kg", "5")
    tab.click("Record delivery")
    expect tab.is_visible("Choose a grower.")
    for weight in ["0", "-3", "1.234", "12,5", "many"] {
      fill_in(tab, "Asha", weight)
      tab.click("Record delivery")
      expect tab.count(css(".field-error")) == 1
    }

    expect store.weights() == "0.00 + 0.00 + 0.00 = 0.00"
  })
}

test "a delivery whose reply is lost is recorded once" with scenarios, test_tabs {
  play(() => {
    store = village()
    tab = store.juma.client.open_tab("/desk")
    fill_in(tab, "Asha", "12")
    tab.set_network(:lost_reply(1))
    tab.click("Record delivery")
    wait(1m)
    expect store.weights() == "12.00 + 0.00 + 0.00 = 12.00" and tab.value("Weight in kg") == ""
  })
}

test "during a weighing, the storekeeper has to say that an entry is late"
    with scenarios, test_tabs {
  play(() => {
    store = village()
    store.deliver(store.asha, 100)
    store.weigh([])
    tab = store.juma.client.open_tab("/desk")
    fill_in(tab, "Zuhura", "12")
    tab.click("Record delivery")
    expect tab.has_text(css(".form-error"), "Keep this seaweed apart")
    tab.click("This happened before the weighing began")
    tab.click("Record delivery")
    expect store.weights() == "100.00 + 0.00 + 12.00 = 112.00"
  })
}

test "a delivery that's half entered is still there after a look at the sale form"
    with scenarios, test_tabs {
  play(() => {
    store = village()
    tab = store.juma.client.open_tab("/desk")
    fill_in(tab, "Asha", "77")
    tab.click("Sale")
    tab.click("Delivery")
    expect tab.value("Grower") == "Asha" and tab.value("Weight in kg") == "77"
    tab.click("Record delivery")
    expect store.weights() == "77.00 + 0.00 + 0.00 = 77.00"
  })
}

type Interruption = other_form | other_entry | correction | weighing

test "each form keeps its own typing, whatever else happens at the desk" with scenarios, test_tabs {
  interruption = each(Interruption.other_form, :other_entry, :correction, :weighing)
  (own, other) = each(("Delivery", "Sale"), ("Sale", "Delivery"))
  play(() => {
    store = village()
    store.deliver(store.zuhura, 100)
    tab = store.juma.client.open_tab("/desk")
    tab.click(own)
    fill_in(tab, "Asha", "77")
    if own == "Sale" { tab.type("Buyer (optional)", "Zanea") }
    match interruption {
      :other_form | :other_entry => {
        tab.click(other)
        expect tab.value("Weight in kg") == ""
        fill_in(tab, "Zuhura", "5")
        if interruption is :other_entry {
          tab.click("Record {other.lower_ascii()}")
          expect tab.count(css(".entries li")) == 2
        }

        tab.click(own)
      }
      :correction => {
        tab.click("Strike out line 1")
        tab.type("What was wrong?", "A slip")
        tab.click("Strike it out")
      }
      :weighing => store.weigh([])
    }

    wait(5s)
    expect tab.value("Grower") == "Asha" and tab.value("Weight in kg") == "77"
    if own == "Sale" { expect tab.value("Buyer (optional)") == "Zanea" }
  })
}

test "a space after a name doesn't give the delivery to someone else" with scenarios, test_tabs {
  typed = each("Asha ", " Asha")
  play(() => {
    store = village()
    _ = added("Asha Juma")
    tab = store.juma.client.open_tab("/desk")
    for (spaced, name) in [("Zuhura ", "Zuhura"), ("asha  juma", "Asha Juma")] {
      tab.type("Grower", spaced)
      expect tab.texts(role(:option)) == [name]
    }

    tab.type("Grower", typed)
    expect tab.texts(role(:option)) == ["Asha", "Asha Juma"]
    tab.press_in("Grower", "enter")
    tab.type("Weight in kg", "40")
    tab.click("Record delivery")
    expect store.weights() == "40.00 + 0.00 + 0.00 = 40.00"
  })
}
