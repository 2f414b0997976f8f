import test_tabs { css, wait }
import server/scenarios
import ../../share/kilograms { Kg }
import ../../src/main { play }
import ../../src/village { eventful_village, village }

test "the book can be searched by grower, and narrowed by kind" with scenarios, test_tabs {
  play(() => {
    store = eventful_village()
    tab = store.asha.client.open_tab("/book")
    expect tab.count(css("tbody tr")) == 10
    tab.type("Search", "zuh")
    wait(2s)
    expect tab.texts(css("td .change")) == ["+70.00 kg", "−700.00 kg", "+700.00 kg"]
    tab.visit("/book?filter=kind:loss")
    expect tab.texts(css("td .change")).sorted() == ["−10.00 kg", "−30.00 kg"]
  })
}

test "only the storekeeper is offered a line to strike out, and only one that can be"
    with scenarios, test_tabs {
  play(() => {
    store = eventful_village()
    store.deliver(store.asha, 5)
    (keepers, ashas) = (store.juma.client.open_tab("/book"), store.asha.client.open_tab("/book"))
    expect keepers.count(css("td button")) == 1 and keepers.is_visible("Strike out line 11")
    expect ashas.count(css("td button")) == 0
  })
}

test "the second page starts where the first one ends" with scenarios, test_tabs {
  play(() => {
    store = village()
    for weight in 1..=27 { store.deliver(store.asha, Kg(weight)) }
    tab = store.asha.client.open_tab("/book?page=2")
    expect tab.texts(css("td .change")) == ["+2.00 kg", "+1.00 kg"]
  })
}
