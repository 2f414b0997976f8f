import test_tabs { BrowserTab, css, role }
import server/scenarios
import ../../src/main { play }
import ../../src/stores { with_the_wrong_name }

fn choose(tab: BrowserTab, grower: Str) {
  tab.type("Grower", grower)
  tab.click(role(:option, grower))
}

fn see_effect(tab: BrowserTab, weight: Str) {
  tab.type("The right weight, in kg", weight)
  tab.type("What was wrong?", "I misheard")
  tab.click("See its effect")
}

test "the storekeeper amends a line, and sees the effect before she confirms"
    with scenarios, test_tabs {
  play(() => {
    store = with_the_wrong_name()
    store.deliver(store.zuhura, 5)
    expect store.asha.client.open_tab("/book").count(css("td button")) == 0
    tab = store.juma.client.open_tab("/book")
    expect tab.count(css("td button")) == 4 and tab.is_visible("Strike out line 6")
    tab.click("Amend line 2")
    expect tab.value("Grower") == "Asha" and tab.value("The right weight, in kg") == "50.00"
    see_effect(tab, "50")
    expect tab.is_visible("That's what the book says already.")
    see_effect(tab, "29.99")
    expect tab.has_text(css("dialog"), "At reweighing 1 the book would have had 179.99 kg")
    see_effect(tab, "150")
    expect tab.texts(css("dialog td"))
      == ["Asha", "135.00", "150.00 +15.00", "Bimkubwa", "45.00", "30.00 −15.00"]
    expect store.held_back() == "0.00 0.00 0.00"

    tab.click("Back")
    choose(tab, "Bimkubwa")
    see_effect(tab, "50")
    expect tab.texts(css(".versions dd")) == ["Asha · 50.00 kg", "Bimkubwa · 50.00 kg"]
    tab.click("Propose it")
    expect tab.address() == "/amendments/1" and tab.is_visible("Reason: I misheard")
    expect store.held_back() == "45.00 0.00 0.00"
    tab.visit("/book")
    expect tab.count(css("td button")) == 0

    store.asha.witness_amendment(1)
    tab.visit("/desk")
    tab.click("Amend line 2")
    expect tab.value("Grower") == "Bimkubwa"
  })
}

test "the storekeeper adds a forgotten sale, and amends it again" with scenarios, test_tabs {
  play(() => {
    store = with_the_wrong_name()
    expect not store.asha.client.open_tab("/reweighings/1").is_visible("Add a forgotten entry")
    tab = store.juma.client.open_tab("/reweighings/1")
    tab.click("Add a forgotten entry")
    see_effect(tab, "20")
    expect tab.is_visible("Choose a grower.")
    tab.type("Entry", "Sale")
    choose(tab, "Bimkubwa")
    tab.type("Buyer (optional)", "Zanea")
    tab.type("TSh per kg (optional)", "800")
    see_effect(tab, "20")
    expect tab.is_visible("Zanea · TSh 800 a kg, TSh 16,000 in all")
    tab.click("Propose it")
    store.zuhura.witness_amendment(1)
    expect store.weights() == "150.00 + 30.00 + 0.00 = 180.00"
    expect store.bimkubwa.client.open_tab("/")
      .is_visible("The sales that have a price come to TSh 16,000.")

    tab.reload()
    tab.click("Amend it again")
    see_effect(tab, "0")
    tab.click("Propose it")
    expect tab.address() == "/amendments/2" and tab.count(css("dialog")) == 0
    store.zuhura.witness_amendment(2)
    expect store.weights() == "135.00 + 45.00 + 0.00 = 180.00"
  })
}

test "the storekeeper amends the scale's figure, and has to look again if the book has changed"
    with scenarios, test_tabs {
  play(() => {
    store = with_the_wrong_name()
    tab = store.juma.client.open_tab("/reweighings/1")
    tab.click("Amend the scale's figure")
    see_effect(tab, "100")
    store.deliver(store.asha, 10)
    tab.click("Propose it")
    expect tab.has_text(css("dialog"), "changed since you saw it")
    tab.click("Back")
    tab.click("See its effect")
    expect tab.texts(css("dialog td"))[..3] == ["Asha", "145.00", "85.00 −60.00"]
    tab.set_network(:lost_reply(1))
    tab.click("Propose it")
    test_tabs.wait(20s)
    expect tab.address() == "/amendments/1"
    expect tab.texts(css(".versions dd")) == ["180.00 kg", "100.00 kg"]
  })
}
