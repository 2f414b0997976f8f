import test_tabs { css, wait }
import server/scenarios
import ../../src/main { play }
import ../../src/stores { with_all_of_ashas_sold, with_the_wrong_name }
import ../../src/village { line_was, version, village }

test "members are told of an amendment, see its effect, and one witnesses it"
    with scenarios, test_tabs {
  play(() => {
    store = with_the_wrong_name()
    _ = store.propose(line_was(2, store.bimkubwa, 50))
    (ashas, bis) =
      (store.asha.client.open_tab("/reweighings/1"), store.bimkubwa.client.open_tab("/"))
    ashas.click("The storekeeper wants to amend the book. Is it right? It needs a witness.")
    bis.click("An amendment is waiting for a witness.")
    for tab in [copy ashas, copy bis] {
      expect tab.is_visible("Proposed by Juma, Mar 1, 2027, 12:00 PM")
      expect tab.is_visible("Delivery on line 2") and tab.is_visible("Reason: A slip")
      expect tab.texts(css(".versions dd")) == ["Asha · 50.00 kg", "Bimkubwa · 50.00 kg"]
      expect tab.texts(css("tbody td"))
        == ["Asha", "135.00", "90.00 −45.00", "Bimkubwa", "45.00", "90.00 +45.00"]
      expect tab.count(css(".news, .to-settle")) == 0 and not tab.is_visible("Withdraw it")
    }

    expect not bis.is_visible("Witness this amendment")
    ashas.click("Witness this amendment")
    ashas.click("Yes, it's right")
    expect store.weights() == "90.00 + 90.00 + 0.00 = 180.00"
    wait(5s)
    expect bis.is_visible("Witnessed by Asha, Mar 1, 2027, 12:00 PM")
  })
}

test "a grower objects to an amendment, and the storekeeper withdraws it"
    with scenarios, test_tabs {
  play(() => {
    store = with_the_wrong_name()
    store.amend(:scale(1, 150))
    _ = store.propose(line_was(2, store.asha, 0))
    ashas = store.asha.client.open_tab("/amendments/2")
    expect ashas.texts(css(".versions dd")) == ["Asha · 50.00 kg", "It never happened"]
    ashas.click("Something is wrong")
    ashas.type("What was wrong?", "I brought it")
    ashas.click("Object")
    expect not ashas.is_visible("Something is wrong")

    keepers = store.juma.client.open_tab("/amendments/2")
    expect keepers.is_visible("Asha objected: I brought it")
    keepers.click("Withdraw it")
    keepers.type("What was wrong?", "So she did")
    keepers.click("Withdraw")
    expect keepers.is_visible("Withdrawn by Juma, Mar 1, 2027, 12:00 PM: So she did")
    expect store.held_back() == "0.00 0.00 0.00"
  })
}

test "a grower who is confirming an amendment as it's withdrawn is told that the page has changed"
    with scenarios, test_tabs {
  play(() => {
    store = with_the_wrong_name()
    tab = store.asha.client.open_tab("/amendments/{store.propose(:scale(1, 150))}")
    tab.click("Witness this amendment")
    store.withdraw_amendment(1)
    wait(5s)
    expect tab.count(css(".decision")) == 0
    expect tab.is_visible("This page changed before you could answer “Is this amendment right?”")
  })
}

test "someone who is credited or weighed the figure is told why she can't witness, and objects"
    with scenarios, test_tabs {
  has_weighed = each(false, true)
  play(() => {
    store = with_the_wrong_name()
    zuhuras = store.hand_over()
    (objector, name, why) = if has_weighed {
      _ = zuhuras.propose(:scale(1, 190))
      (
        copy store.juma,
        "Juma",
        "You worked the scale at that reweighing, so you can't witness an amendment of its figure.",
      )
    } else {
      _ = zuhuras.propose(line_was(2, store.bimkubwa, 50))
      (
        copy store.bimkubwa,
        "Bimkubwa",
        "This amendment credits you with more delivered or less sold, so you can't be its witness.",
      )
    }

    tab = objector.client.open_tab("/")
    tab.click("An amendment is waiting for a witness.")
    expect tab.is_visible(why) and tab.texts(css(".decision button")) == ["Something is wrong"]
    tab.click("Something is wrong")
    tab.type("What was wrong?", "It was right")
    tab.click("Object")
    expect tab.is_visible(why) and tab.count(css(".decision button")) == 0

    keepers = store.zuhura.client.open_tab("/amendments/1")
    expect keepers.is_visible("{name} objected: It was right")
    expect keepers.texts(css(".decision button")) == ["Withdraw it"]
  })
}

test "an amendment shows who oversold, and who bears it" with scenarios, test_tabs {
  play(() => {
    store = with_all_of_ashas_sold()
    store.bimkubwa.witness_amendment(store.propose(line_was(3, store.zuhura, 200)))
    tab = store.bimkubwa.client.open_tab("/amendments/1")
    expect tab.is_visible("Asha oversold 12.00 kg.")
    expect tab.texts(css(".affected td")) == [
      "Asha", "0.00", "0.00 0.00", "Bimkubwa", "96.00", "80.00 −16.00",
      "Zuhura", "144.00", "160.00 +16.00",
    ]
    expect tab.texts(css(".to-settle td"))
      == ["Asha", "12.00", "0.00", "Bimkubwa", "0.00", "4.00", "Zuhura", "0.00", "8.00"]

    store.amend(line_was(3, store.zuhura, 150))
    wait(5s)
    tab.click("This was amended again by amendment 2.")
    expect tab.is_visible("Asha oversold 0.00 kg in all. Before this amendment, that was 12.00 kg.")
  })
}

test "amendments are listed, and only a sale's grower sees its buyer" with scenarios, test_tabs {
  play(() => {
    store = with_the_wrong_name()
    store.withdraw_amendment(store.propose(:scale(1, 170)))
    _ = store.propose(:forgotten(1, :sale, version(store.bimkubwa, 10)), "Zanea", 800)
    (ashas, bis) =
      (store.asha.client.open_tab("/book"), store.bimkubwa.client.open_tab("/amendments/2"))
    ashas.click("Amendments")
    expect ashas.texts(css("li .topic, li .badge")) == [
      "Sale, forgotten just before reweighing 1",
      "Waiting for a witness",
      "The scale at reweighing 1",
      "Withdrawn",
    ]
    ashas.click("Amendment 2")
    expect ashas.texts(css(".versions dd")) == ["Nothing", "Bimkubwa · 10.00 kg"]
    expect not ashas.screen().contains("Zanea") and not ashas.screen().contains("TSh")
    expect bis.is_visible("Zanea · TSh 800 a kg, TSh 8,000 in all")
  })
}

test "a new store has no amendments" with scenarios, test_tabs {
  play(() => {
    expect village().asha.client.open_tab("/amendments").is_visible("Nothing has been amended.")
  })
}
