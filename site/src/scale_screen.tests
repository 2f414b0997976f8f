import test_tabs { BrowserTab, css, wait }
import server/scenarios
import ../../src/main { play }
import ../../src/village { village }

fn add_load(tab: BrowserTab, weight: Str) {
  tab.type("Next load, in kg", weight)
  tab.click("Add load")
}

test "the storekeeper weighs load by load, while a grower follows along" with scenarios, test_tabs {
  play(() => {
    store = village()
    store.deliver(store.asha, 100)
    (tab, ashas) = (store.juma.client.open_tab("/reweighings"), store.asha.client.open_tab("/"))
    expect tab.is_visible("The pile hasn't been reweighed yet.")
    tab.click("Reweigh the pile")
    for weight in ["50", "460", "46.5"] { add_load(tab, weight) }
    expect tab.texts(css(".figures dd")) == ["100.00 kg", "556.50 kg", "456.50 kg"]
    tab.click("Remove load 2")
    wait(5s)
    ashas.click("The pile is being weighed now.")
    expect ashas.texts(css(".tally .change")) == ["46.50 kg", "50.00 kg"]
    expect ashas.texts(css(".figures dd")) == ["100.00 kg", "96.50 kg", "3.50 kg"]
    expect not ashas.is_visible("Add load") and not ashas.is_visible("Remove load 1")

    tab.click("Finish weighing")
    expect tab.is_visible("Does the whole pile weigh 96.50 kg?")
    tab.click("Yes, finish")
    expect tab.address() == "/reweighings/1" and tab.is_visible("This doesn't count yet")
    ashas.visit("/")
    ashas.click("The pile was reweighed. Did you see it? It needs a witness.")
    expect ashas.is_visible("I witnessed this")
  })
}

test "finishing too soon brings a warning, and a weighing can be given up"
    with scenarios, test_tabs {
  play(() => {
    store = village()
    store.deliver(store.asha, 100)
    store.weigh([50])
    tab = store.juma.client.open_tab("/reweighings/now")
    tab.click("Finish weighing")
    expect tab.is_visible("That's a large loss. Check that no load was missed.")
    tab.click("Cancel")
    tab.click("Give up")
    tab.click("Yes, give up")
    expect tab.is_visible("Nothing is on the scale")
  })
}
