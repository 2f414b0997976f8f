import extra/data_table { Query }
import server/scenarios
import ./amendment_reports
import ./browsing
import ./main { play }
import ./pile
import ./stores {
  with_100_each, with_a_zero_too_many, with_all_of_ashas_sold, with_the_wrong_name,
  with_the_wrong_seller,
}
import ./village { Village, line_was, version }
import ./villagers { Member }

// Her share of each reweighing, oldest first, and then as it's been reworked.
fn Member.shares(self) -> List<Text> {
  @statement().effects.reversed().map(effect => match effect.reworked {
    some(reworked) => "{effect.share.loss} → {reworked.loss}"
    none => "{effect.share.loss}"
  })
}

fn as_a_sum(sums: Totals) -> Text {
  "{sums.delivered} - {sums.sold} - {sums.lost} + {sums.oversold} - {sums.borne}"
}

fn Member.sum(self) -> Text { "{as_a_sum(@statement().totals)} = {@statement().weight}" }

test "a statement has each share as first witnessed and as reworked" with scenarios {
  play(() => {
    store = with_a_zero_too_many()
    number = store.propose(line_was(1, store.asha, 50))
    expect store.asha.shares() == ["353.85", "29.23"]
    expect store.asha.sum() == "500.00 - 0.00 - 383.08 + 0.00 - 0.00 = 116.92"
    store.deliver(store.asha, 10)
    store.zuhura.witness_amendment(number)
    store.find(125)
    expect store.asha.shares() == ["353.85 → 2.50", "29.23 → 9.50", "24.00"]
    expect store.asha.sum() == "60.00 - 0.00 - 36.00 + 0.00 - 0.00 = 24.00"
  })
}

test "an old line keeps its figure, and is marked with the last amendment to change it"
    with scenarios {
  play(() => {
    store = with_the_wrong_name()
    store.find(90)
    store.amend(line_was(2, store.bimkubwa, 50))
    store.amend(:scale(2, 100))
    store.withdraw_amendment(store.propose(line_was(1, store.asha, 101)))
    [first, second, loss, next_loss, ..] =
      store.asha.statement().lines.reversed().map(it => copy it.entry) else panic("she has those")
    expect first.amended is none and second.grower == "Asha" and second.change == 50
    expect second.amended is some(right) and right.by == 1 and right.grower == "Bimkubwa"
    expect loss.change == -15 and loss.reworked_by == 1 and next_loss.reworked_by == 2

    [later, earlier] = store.asha.client.send(Server.reports.list()) else panic("there are two")
    expect earlier.reworked is some(it) and it.reworked_by == 1 and it.amended_by is none
    expect later.found == 90
      and later.reworked is some(it)
      and it.amended_by == 2
      and it.found == 100
  })
}

test "replies keep the names that an earlier page reads a reworked reweighing by" with scenarios {
  play(() => {
    store = with_the_wrong_name()
    store.amend(:scale(1, 190))
    asha = store.asha.client
    expect asha.post_call(Server.statements.own()).body.contains(`"revised":`)
    report = asha.post_call(Server.reports.one(1)).body
    for name in [`"revision":`, `"revised_shares":`, `"own_revised_share":`] {
      expect report.contains(name)
    }
  })
}

test "a grower may have a share only as first witnessed, or only as reworked" with scenarios {
  play(() => {
    store = with_the_wrong_name()
    store.amend(line_was(3, store.juma, 50))
    expect store.bimkubwa.shares() == ["5.00 → 0.00"] and store.juma.shares() == ["0.00 → 5.00"]
    expect store.zuhura.shares().is_empty()
    expect store.bimkubwa.sum() == "0.00 - 0.00 - 0.00 + 0.00 - 0.00 = 0.00"
  })
}

test "the totals add up with what was oversold and borne" with scenarios {
  play(() => {
    store = with_all_of_ashas_sold()
    store.bimkubwa.witness_amendment(store.propose(line_was(3, store.zuhura, 200)))
    expect store.asha.sum() == "100.00 - 96.00 - 16.00 + 12.00 - 0.00 = 0.00"
    expect store.bimkubwa.sum() == "100.00 - 0.00 - 16.00 + 0.00 - 4.00 = 80.00"
    expect as_a_sum(store.asha.client.send(Server.pile.past()).totals)
      == "400.00 - 96.00 - 64.00 + 12.00 - 12.00"

    // If the amendment was wrong, nobody oversold after all.
    store.amend(line_was(3, store.zuhura, 150))
    expect store.asha.sum() == "100.00 - 96.00 - 4.00 + 0.00 - 0.00 = 0.00"
  })
}

test "what was oversold by a reweighing is borne as part of its shares" with scenarios {
  play(() => {
    store = with_all_of_ashas_sold()
    store.find(210)
    store.bimkubwa.witness_amendment(
      store.propose(:forgotten(1, :delivery, version(store.zuhura, 50)))
    )
    expect store.asha.shares() == ["4.00 → 16.00", "0.00 → 0.00"]
    expect store.asha.statement().effects[0].reworked?.had == -12
    expect store.bimkubwa.shares() == ["4.00 → 16.00", "12.00 → 14.00"]
    expect store.bimkubwa.sum() == "100.00 - 0.00 - 26.00 + 0.00 - 4.00 = 70.00"
  })
}

// ## Buyers and prices

// Each buyer and price that she's shown, in the book or on an amendment.
fn Member.deals_seen(self) -> Set<Text> {
  var seen = Set<Text>()
  for entry in @client.send(Server.browsing.find(Query {})).rows {
    _ = seen.add("{entry.buyer} {entry.price else 0}")
  }

  for summary in @client.send(Server.amendment_reports.list()) {
    expect @client.send(Server.amendment_reports.one(summary.number)).summary == summary
    if summary.subject is :entry(entry) { _ = seen.add("{entry.buyer} {entry.price else 0}") }
  }

  _ = seen.swap_remove(" 0")
  seen
}

fn who_knows_the_deal(store: Village) -> List<Text> {
  everyone = [copy store.asha, copy store.bimkubwa, copy store.zuhura, copy store.juma]
  expect everyone.all(it => it.deals_seen().all(seen => seen == "Zanea 800"))
  everyone.filter(it => it.deals_seen().size > 0).map(it => it.statement().name)
}

test "a forgotten sale is added with its buyer and price, and amended again" with scenarios {
  play(() => {
    store = with_100_each()
    bi = store.bimkubwa
    store.find(135)
    _ = store.propose(:forgotten(1, :sale, version(bi, 50)), "Zanea", 800)
    expect who_knows_the_deal(store) == ["Bimkubwa", "Juma"] and bi.statement().proceeds == 0
    store.zuhura.witness_amendment(1)
    expect store.weights() == "90.00 + 45.00 + 0.00 = 135.00"
    expect bi.sum() == "100.00 - 50.00 - 5.00 + 0.00 - 0.00 = 45.00"
    expect who_knows_the_deal(store) == ["Bimkubwa", "Juma"] and bi.statement().proceeds == 40_000
    expect store.asha.client.send(Server.statements.of(bi.id)).proceeds == 0

    _ = store.propose(:entry(:added(1, 1), version(bi, 20)))
    expect bi.witness_amendment(2) fails e and e.message.contains("credits you")
    store.zuhura.witness_amendment(2)
    expect store.weights() == "75.00 + 60.00 + 0.00 = 135.00"
    expect bi.statement().proceeds == 16_000

    store.amend(:entry(:added(1, 1), version(store.asha, 20)))
    expect who_knows_the_deal(store) == ["Asha", "Juma"]
    expect bi.statement().proceeds == 0 and store.asha.statement().proceeds == 16_000
  })
}

test "a sale that's moved takes its buyer and price with it, once that's witnessed" with scenarios {
  play(() => {
    store = with_the_wrong_seller()
    _ = store.propose(line_was(3, store.bimkubwa, 50))
    expect who_knows_the_deal(store) == ["Asha", "Juma"]
    expect store.asha.statement().proceeds == 40_000
    expect store.asha.witness_amendment(1) fails e and e.message.contains("credits you")
    store.bimkubwa.witness_amendment(1)
    expect store.weights() == "90.00 + 45.00 + 0.00 = 135.00"
    expect who_knows_the_deal(store) == ["Bimkubwa", "Juma"]
    expect store.asha.statement().proceeds == 0 and store.bimkubwa.statement().proceeds == 40_000
    expect store.juma.client.send(Server.statements.of(store.asha.id)).proceeds == 0

    // A sale that never happened stays where it was, whoever is named.
    store.amend(line_was(3, store.asha, 0))
    expect who_knows_the_deal(store) == ["Bimkubwa", "Juma"]
    expect store.bimkubwa.statement().proceeds == 0
    expect store.propose(line_was(3, store.zuhura, 0)) fails e
      and e.message.contains("says already")
  })
}
