import test_server
import test_tabs { BrowserTab, css, role, wait }
import server/scenarios
import ../../share/kilograms { Kg }
import ../../src/main { play }
import ../../src/stores {
  eventful_village, on_the_buyers_day, with_100_each, with_the_wrong_seller,
}
import ../../src/village { Village, line_was, version, village }

test "the book can be searched by grower, and narrowed by kind" with scenarios, test_tabs {
  play(() => {
    store = eventful_village()
    tab = store.asha.client.open_tab("/book")
    expect tab.count(css("tbody tr")) == 10
    tab.type("Search", "zuh")
    wait(2s)
    expect tab.texts(css("td .change")) == ["+70.00 kg", "−700.00 kg", "+700.00 kg"]
    tab.visit("/book?filter=kind:loss")
    expect tab.texts(css("td .change")).sorted() == ["−10.00 kg", "−30.00 kg"]
  })
}

test "only the storekeeper is offered a line to strike out, and only one that can be"
    with scenarios, test_tabs {
  play(() => {
    store = eventful_village()
    store.deliver(store.asha, 5)
    (keepers, ashas) = (store.juma.client.open_tab("/book"), store.asha.client.open_tab("/book"))
    expect keepers.count(css("td button")) == 1 and keepers.is_visible("Strike out line 11")
    expect ashas.count(css("td button")) == 0
  })
}

test "the book's second page starts where the first one ends" with scenarios, test_tabs {
  play(() => {
    store = village()
    for weight in 1..=27 { store.deliver(store.asha, Kg(weight)) }
    tab = store.asha.client.open_tab("/book?page=2")
    expect tab.texts(css("td .change")) == ["+2.00 kg", "+1.00 kg"]
  })
}

fn sum_shown(tab: BrowserTab) -> Text {
  tab.texts(css(".sales h2, .sales dd, .sales small")).join(" | ")
}

test "a search shows its sum, and today's ends at midnight" with scenarios, test_tabs {
  play(() => {
    store = on_the_buyers_day()
    wait(11h + 59m)
    tab = store.juma.client.open_tab("/book")
    expect tab.count(css(".sales")) == 0
    tab.type("Search", "zanea")
    wait(2s)
    expect tab.texts(css("td .change")) == ["−20.50 kg", "−30.00 kg"]
    expect sum_shown(tab)
      == "In all | 2 | 50.50 kg | TSh 39,375 | Today | 2 | 50.50 kg | TSh 39,375"
    wait(1m)
    expect sum_shown(tab) == "In all | 2 | 50.50 kg | TSh 39,375"
    store.sell(store.bimkubwa, 5, "Zanea")
    wait(5s)
    expect sum_shown(tab) == "In all | 3 | 55.50 kg | TSh 39,375 | Today | 1 | 5.00 kg | TSh 0"

    tab.visit("/book?search=asha&filter=kind:delivery")
    expect tab.texts(css("td .change")) == ["+100.00 kg"] and tab.count(css(".sales")) == 0
  })
}

test "each page of a search shows the sum of all the pages" with scenarios, test_tabs {
  play(() => {
    store = village()
    store.deliver(store.asha, 100)
    for _ in 0..60 { store.sell(store.asha, 1, "Zanea", 800) }
    tab = store.asha.client.open_tab("/book?search=zanea")
    for page, rows in [25, 25, 10] {
      if page > 0 { tab.click("Page {page + 1}") }
      expect tab.count(css("tbody tr")) == rows
      expect sum_shown(tab)
        == "In all | 60 | 60.00 kg | TSh 48,000 | Today | 60 | 60.00 kg | TSh 48,000"
    }
  })
}

test "the sum says how many sales were forgotten, and how many prices are private"
    with scenarios, test_tabs {
  play(() => {
    store = with_the_wrong_seller()
    store.amend(line_was(3, store.bimkubwa, 40))
    store.zuhura.witness_amendment(
      store.propose(:forgotten(1, :sale, version(store.asha, 10)), "Zanea", 700)
    )
    forgotten = "That includes 1 forgotten sale, which has no line."
    tab = store.juma.client.open_tab("/book?search=zanea")
    expect tab.count(css("tbody tr")) == 1
    expect sum_shown(tab)
      == "In all | 2 | 50.00 kg | TSh 39,000 | {forgotten} | Today | 1 | 40.00 kg | TSh 32,000"

    expect sum_shown(store.bimkubwa.client.open_tab("/book?search=asha"))
      == "In all | 1 | 10.00 kg | TSh 0 | {forgotten} | The proceeds leave out 1 sale that isn't yours, since prices are private."
    expect sum_shown(store.asha.client.open_tab("/book?search=zanea&lang=sw"))
      == "Kwa jumla | 1 | 10.00 kg | TSh 7,000 | Jumla hiyo ina uuzaji 1 uliosahaulika, ambao hauna mstari."
  })
}

test "a large sum fits a small phone, in either language" with scenarios, test_tabs {
  set_time_limit(2m)
  language = each("en", "sw")
  play(() => {
    store = village()
    store.deliver(store.asha, 10_000_000)
    store.sell(store.asha, 10_000_000, "Zanea", 1_000_000)
    tab = store.juma.client.open_tab("/book?search=zanea&lang={language}")
    tab.resize(360, 740)
    expect tab.count(css(".sales dd")) == 6
    for outer in ["html", ".sales > :first-child"] {
      expect not tab.overflows_horizontally(css(outer))
    }
  })
}

// Asha is owed TSh 8,000 by Zanea, and Bimkubwa 16,000.
fn with_two_to_pay() -> Village {
  store = with_100_each()
  store.sell(store.asha, 10, "Zanea", 800)
  store.sell(store.bimkubwa, 20, "Zanea", 800)
  store
}

type Network = ok | offline | silent | slow

fn Network.begin(self, tab: BrowserTab) {
  match self {
    :ok => tab.set_network(:ok)
    :offline => tab.set_network(:offline, optional: true)
    :silent =>
      tab.set_network(:lost_request(test_server.every_time), only: "/_calls/", optional: true)
    :slow => tab.set_network(:late_reply(5s), only: "browsing", optional: true)
  }
}

const awaited = "Waiting for the sum…"

test "the last search's sum doesn't stand under new words" with scenarios, test_tabs {
  outage = each(Network.offline, :silent)
  play(() => {
    tab = with_two_to_pay().juma.client.open_tab("/book")
    tab.type("Search", "asha zanea")
    wait(2s)
    expect sum_shown(tab).starts_with("In all | 1 | 10.00 kg | TSh 8,000")
    outage.begin(tab)
    tab.type("Search", "bi zanea")
    for _ in 0..2 {
      expect sum_shown(tab) == "" and tab.is_visible(awaited)
      wait(1m)
    }

    tab.set_network(:ok)
    wait(20s)
    expect sum_shown(tab).starts_with("In all | 1 | 20.00 kg | TSh 16,000")
    expect not tab.is_visible(awaited)
  })
}

table Search | words: Str   | sum: Str {
  blank      | ""           | ""
  ashas      | "asha zanea" | "1 | 10.00 kg | TSh 8,000"
  bis        | "bi zanea"   | "1 | 20.00 kg | TSh 16,000"
  both       | "zanea"      | "2 | 30.00 kg | TSh 24,000"
  nobodys    | "zuhura"     | ""
}

type Step = search(Search) | toggle_deliveries | network(Network) | pause | long_pause
type Steps = List<Step> where it.size <= 8

test "whatever the network does, a sum on the screen is that of the search on the screen" (
  steps: Steps,
) with scenarios, test_tabs {
  set_time_limit(5m)
  play(() => {
    tab = with_two_to_pay().juma.client.open_tab("/book?search=zanea")
    var search = Search.both, leaves_out_sales = false
    for done, step in steps + [Step.network(:ok), :long_pause] {
      match step {
        :search(next) => {
          search = next
          tab.type("Search", next.words)
        }
        :toggle_deliveries => {
          leaves_out_sales = not leaves_out_sales
          tab.click(css(".filters button"))
          tab.click(role(:checkbox, "Delivery"))
          tab.press("escape")
        }
        :network(network) => network.begin(tab)
        :pause => wait(3s)
        :long_pause => wait(40s)
      }

      has_no_sum = leaves_out_sales or search.sum.is_empty()
      right = if has_no_sum { "" } else { "In all | {search.sum} | Today | {search.sum}" }
      is_awaited = tab.is_visible(awaited)
      expect sum_shown(tab) == if is_awaited { "" } else { right }
      if done > steps.size or search is :blank { expect not is_awaited }
    }
  })
}

test "turning a page keeps the sum, even with no network" with scenarios, test_tabs {
  play(() => {
    store = with_two_to_pay()
    for _ in 0..30 { store.sell(store.asha, 1, "Zanea", 800) }
    tab = store.juma.client.open_tab("/book?search=zanea")
    tab.set_network(:offline)
    tab.click("Page 2")
    for _ in 0..2 {
      expect sum_shown(tab).starts_with("In all | 32 | 60.00 kg | TSh 48,000")
      wait(1m)
    }
  })
}
