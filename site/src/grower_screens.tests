import test_tabs { BrowserTab, css, wait }
import server/scenarios
import ../../share/kilograms { Kg }
import ../../src/main { play }
import ../../src/stores {
  eventful_village, with_100_each, with_a_zero_too_many, with_all_of_ashas_sold,
  with_the_wrong_seller,
}
import ../../src/village { Village, line_was, village }

test "a grower sees her weight, and how each reweighing changed it" with scenarios, test_tabs {
  play(() => {
    tab = eventful_village().asha.client.open_tab("/")
    expect tab.texts(css(".hero-weight")) == ["60.00 kg"]
    expect tab.is_visible(
      "3.00 kg is held back until a reweighing is witnessed. 57.00 kg can be sold."
    )
    expect tab.texts(css(".breakdown dd")) == ["100.00 kg", "−30.00 kg", "−10.00 kg", "60.00 kg"]
    expect tab.texts(css(".effects h3, .effects .badge"))
      == ["Reweighing 3", "Waiting for a witness", "Reweighing 1", "Witnessed"]
    expect tab.texts(css(".share dd"))
      == ["60.00 kg", "−3.00 kg", "57.00 kg", "100.00 kg", "−10.00 kg", "90.00 kg"]
    expect tab.is_visible("Mar 2, 2027. The whole pile lost 40.00 kg.")
    expect tab.texts(css("td .change"))
      == ["−30.00 kg", "+3.00 kg", "−3.00 kg", "−10.00 kg", "+100.00 kg"]
    expect tab.texts(css(".after")) == ["60.00 kg", "90.00 kg", "87.00 kg", "90.00 kg", "100.00 kg"]
    expect tab.is_visible("The sales that have a price come to TSh 24,000.")
  })
}

test "another grower sees her weights, but not her buyer or her price" with scenarios, test_tabs {
  play(() => {
    store = eventful_village()
    address = "/growers/{store.asha.id}"
    (zuhuras, keepers) =
      (store.zuhura.client.open_tab(address), store.juma.client.open_tab(address))
    expect zuhuras.texts(css(".hero h1, .hero-weight")) == ["Asha", "60.00 kg"]
    expect keepers.screen().contains("Zanea · TSh 800 a kg, TSh 24,000 in all")
    expect not zuhuras.screen().contains("Zanea") and not zuhuras.screen().contains("TSh")
  })
}

test "a new grower's screen fills in as her delivery is recorded" with scenarios, test_tabs {
  play(() => {
    store = village()
    tab = store.asha.client.open_tab("/")
    expect tab.has_text(css(".empty"), "Nothing has been delivered yet.")
    store.deliver(store.asha, 12.5)
    wait(5s)
    expect tab.texts(css(".hero-weight")) == ["12.50 kg"]
    expect tab.is_visible("No reweighing has touched this seaweed yet.")
    expect store.juma.client.open_tab("/").address() == "/desk"
  })
}

// ## On paper

// Every line in the book is Asha's. Each reweighing adds one.
fn with_a_long_statement(deliveries: Int, reweighings: Int) -> Village {
  store = village()
  for _ in 0..deliveries { store.deliver(store.asha, 20) }
  for done in 1..=reweighings {
    store.zuhura.witness(store.reweigh([Kg(20 * deliveries - done)]))
  }

  store
}

fn expect_whole_print(tab: BrowserTab, lines: Int, reweighings: Int) {
  tab.set_printing(true)
  expect tab.texts(css(".what small > span + span"))
    == List.filled_by(lines, i => "line {lines - i}")
  expect tab.texts(css(".effects h3"))
    == List.filled_by(reweighings, i => "Reweighing {reweighings - i}")
  expect tab.texts(css("button, .button, select, input, summary, nav")).is_empty()
  tab.set_printing(false)
}

test "a statement is printed whole from its second page" with scenarios, test_tabs {
  set_time_limit(2m)
  play(() => {
    store = with_a_long_statement(35, 5)
    tab = store.juma.client.open_tab("/growers/{store.asha.id}")
    tab.click("Next page")
    tab.click("Print")
    expect_whole_print(tab, 40, 5)
  })
}

test "a statement of any length is printed whole, whatever the screen shows"
    with scenarios, test_tabs {
  set_time_limit(5m)
  (deliveries, reweighings) = each((1, 0), (21, 4), (21, 5), (110, 9))
  play(() => {
    store = with_a_long_statement(deliveries, reweighings)
    lines = deliveries + reweighings
    (keepers, ashas) =
      (store.juma.client.open_tab("/growers/{store.asha.id}"), store.asha.client.open_tab("/"))
    ashas.resize(360, 740)
    for tab in [keepers, ashas] {
      expect_whole_print(tab, lines, reweighings)

      // The screen still has only the newest.
      expect tab.texts(css(".what")).size == min(lines, 25)
      expect tab.texts(css(".effects h3")).size == min(reweighings, 4)
      controls: List<Text> = ["Next page", "Show all {reweighings}"]
      for control in controls {
        if not tab.is_visible(control) { continue }
        tab.click(control)
        expect_whole_print(tab, lines, reweighings)
      }
    }
  })
}

// ## After an amendment

test "a statement has each share as first witnessed and as reworked, on paper too"
    with scenarios, test_tabs {
  set_time_limit(2m)
  play(() => {
    store = with_a_zero_too_many()
    number = store.propose(line_was(1, store.asha, 50))
    tab = store.asha.client.open_tab("/")
    expect tab.is_visible(
      "78.92 kg is held back until an amendment is witnessed. 38.00 kg can be sold."
    )
    store.zuhura.witness_amendment(number)
    wait(5s)
    for is_printing in [false, true] {
      tab.set_printing(is_printing)
      expect tab.texts(css(".breakdown dd")) == ["50.00 kg", "0.00 kg", "−12.00 kg", "38.00 kg"]
      expect tab.texts(css(".share .dried dd, .reworked-share .dried dd"))
        == ["−29.23 kg", "−9.50 kg", "−353.85 kg", "−2.50 kg"]
      expect tab.is_visible("Weight before: 116.92 kg. After: 38.00 kg.")
      expect tab.texts(css("td .change")) == ["−78.92 kg", "−29.23 kg", "−353.85 kg", "+500.00 kg"]
      expect tab.texts(css("td .mark")) == [
        "Reworked by amendment 1",
        "Reworked by amendment 1",
        "Amended by amendment 1: Asha · 50.00 kg",
      ]
    }

    tab.set_printing(false)
    tab.click("Amended by amendment 1: Asha · 50.00 kg")
    expect tab.address() == "/amendments/1"
  })
}

test "every amendment is printed, whatever the screen shows" with scenarios, test_tabs {
  set_time_limit(2m)
  play(() => {
    store = with_a_zero_too_many()
    for weight in 51..=55 { store.amend(line_was(1, store.asha, Kg(weight))) }
    tab = store.asha.client.open_tab("/")
    expect tab.texts(css(".amendments h3")).size == 4
    tab.set_printing(true)
    expect tab.texts(css(".amendments h3")).size == 5 and tab.texts(css("button")).is_empty()
    tab.set_printing(false)
    tab.click("Show all the amendments")
    expect tab.texts(css(".amendments h3")).size == 5
  })
}

test "a statement's amendments and reweighings are opened separately" with scenarios, test_tabs {
  play(() => {
    store = village()
    store.deliver(store.asha, 100)
    for found in reverse 95..=99 { store.find(Kg(found)) }
    for found in 90..=94 { store.amend(:scale(5, Kg(found))) }
    tab = store.asha.client.open_tab("/")
    expect tab.texts(css(".hero-weight")) == ["94.00 kg"]
    (cards, amendments, reweighings) = (
      css(".effects h3, .effects + button"),
      [5, 4, 3, 2].map(number => "Amendment {number}"),
      [5, 4, 3, 2].map(number => "Reweighing {number}"),
    )
    expect tab.texts(cards)
      == amendments + ["Show all the amendments"] + reweighings + ["Show all 5"]
    tab.click("Show all the amendments")
    expect tab.texts(cards) == amendments + ["Amendment 1"] + reweighings + ["Show all 5"]
  })
}

test "a statement adds up with what was oversold or borne" with scenarios, test_tabs {
  play(() => {
    store = with_all_of_ashas_sold()
    store.find(210)
    store.bimkubwa.witness_amendment(store.propose(line_was(3, store.zuhura, 200)))
    (ashas, bis) = (store.asha.client.open_tab("/"), store.bimkubwa.client.open_tab("/"))
    expect ashas.texts(css(".breakdown dd"))
      == ["100.00 kg", "−96.00 kg", "−16.00 kg", "+12.00 kg", "0.00 kg"]
    expect ashas.is_visible("Asha oversold 12.00 kg.")
    expect ashas.is_visible("12.00 kg had been oversold, so this weight was put at zero.")
    expect bis.texts(css(".breakdown dd"))
      == ["100.00 kg", "0.00 kg", "−26.00 kg", "−4.00 kg", "70.00 kg"]
    expect bis.is_visible("4.00 kg of this share is borne for others who had oversold.")
  })
}

test "a sale that's moved is shown with its buyer and price to its new grower alone"
    with scenarios, test_tabs {
  play(() => {
    store = with_the_wrong_seller()
    store.amend(line_was(3, store.bimkubwa, 50))
    (ashas, bis) = (store.asha.client.open_tab("/"), store.bimkubwa.client.open_tab("/"))
    expect not ashas.screen().contains("Zanea") and not ashas.screen().contains("TSh")
    expect bis.is_visible("Zanea · TSh 800 a kg, TSh 40,000 in all")
    expect bis.is_visible("The sales that have a price come to TSh 40,000.")
  })
}

test "a grower who has no line of her own still sees what an amendment gave her"
    with scenarios, test_tabs {
  play(() => {
    store = village()
    store.deliver(store.asha, 100)
    store.zuhura.witness(store.reweigh([]))
    store.amend(line_was(1, store.bimkubwa, 100))
    tab = store.bimkubwa.client.open_tab("/")
    expect tab.texts(css(".breakdown dd")) == ["100.00 kg", "0.00 kg", "−100.00 kg", "0.00 kg"]
  })
}

// What her statement says of her part in the latest reweighing.
fn part_told(tab: BrowserTab) -> Text { tab.texts(css(".share + p"))[0] }

test "a small share isn't called 0% of the loss" with scenarios, test_tabs {
  play(() => {
    store = village()
    store.deliver(store.asha, 9)
    store.deliver(store.zuhura, 29)
    store.deliver(store.bimkubwa, 19_962)
    store.find(18_000)
    for (grower, had, part, loss) in [
      (copy store.asha, "9.00", "0.045%", "−0.90 kg"),
      (copy store.zuhura, "29.00", "0.145%", "−2.90 kg"),
      (copy store.bimkubwa, "19,962.00", "about 99.8%", "−1,996.20 kg"),
    ] {
      tab = grower.client.open_tab("/")
      expect part_told(tab)
        == "{had} kg of 20,000.00 kg is {part} of the pile, so it bears {part} of the loss."
      expect tab.texts(css(".share .dried dd")) == [loss]
    }

    expect store.asha.client.open_tab("/store").texts(css("td .part"))[..3]
      == ["99.8%", "0.145%", "0.045%"]
    expect part_told(store.bimkubwa.client.open_tab("/?lang=sw"))
      .ends_with("ni takriban 99.8% ya rundo, kwa hiyo zinabeba takriban 99.8% ya upungufu.")
  })
}

test "a share that's exact isn't called about" with scenarios, test_tabs {
  play(() => {
    store = with_100_each()
    store.find(180)
    expect part_told(store.asha.client.open_tab("/"))
      == "100.00 kg of 200.00 kg is 50% of the pile, so it bears 50% of the loss."
  })
}

type Hundredths = Int where 1 <= it <= 500_000_000

test "any share is told to three figures, and is called about just when that isn't exact" (
  had: Hundredths,
  others: Hundredths,
) with scenarios, test_tabs {
  set_time_limit(3m)
  play(() => {
    store = village()
    store.deliver(store.asha, Kg.units(had))
    store.deliver(store.bimkubwa, Kg.units(others))
    store.find(0.01)
    told = part_told(store.asha.client.open_tab("/"))
    percent = told.words().list().last_where(it => it.ends_with("%")) else panic("it has one")
    (whole, decimals) = percent.replace("%", "").cut('.')
    expect decimals?.ends_with("0") != true

    // She's told `digits` in `scale`, where there are three digits.
    var digits = "{whole}{decimals else ""}".to_int() else panic("it's a number")
    var scale = 100 * 10.pow(decimals?.size else 0)
    expect 0 < digits < 1_000
    while digits < 100 { (digits, scale) = (digits * 10, scale * 10) }

    // Just below a power of ten, the third figure is a tenth as large.
    pile = i128(had + others)
    too_much = digits * pile - i128(had) * scale
    expect -pile < too_much * 2 and too_much * (if digits == 100 { 20 } else { 2 }) <= pile
    expect told.contains("about") == (too_much != 0)
  })
}
