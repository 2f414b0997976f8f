import server/scenarios
import ./main { play }
import ./people { Member }
import ./pile
import ./village {
  line_was, version, with_a_zero_too_many, with_all_of_ashas_sold, with_the_wrong_name,
}

fn Member.statement(self) -> Statement { @client.send(Server.statements.own()) }

// Her share of each reweighing, oldest first, and then as it's been reworked.
fn Member.shares(self) -> List<Text> {
  @statement().effects.reversed().map(effect => match effect.revised {
    some(revised) => "{effect.share.loss} → {revised.loss}"
    none => "{effect.share.loss}"
  })
}

fn as_a_sum(sums: Totals) -> Text {
  "{sums.delivered} - {sums.sold} - {sums.lost} + {sums.oversold} - {sums.borne}"
}

fn Member.sum(self) -> Text { "{as_a_sum(@statement().totals)} = {@statement().weight}" }

test "a statement has each share as first witnessed and as reworked" with scenarios {
  play(() => {
    store = with_a_zero_too_many()
    number = store.propose(line_was(1, store.asha, 50))
    expect store.asha.shares() == ["353.85", "29.23"]
    expect store.asha.sum() == "500.00 - 0.00 - 383.08 + 0.00 - 0.00 = 116.92"
    store.deliver(store.asha, 10)
    store.zuhura.witness_amendment(number)
    store.find(125)
    expect store.asha.shares() == ["353.85 → 2.50", "29.23 → 9.50", "24.00"]
    expect store.asha.sum() == "60.00 - 0.00 - 36.00 + 0.00 - 0.00 = 24.00"
  })
}

test "an old line keeps its figure, and is marked with the last amendment to change it"
    with scenarios {
  play(() => {
    store = with_the_wrong_name()
    store.find(90)
    store.amend(line_was(2, store.bimkubwa, 50))
    store.amend(:scale(2, 100))
    store.withdraw_amendment(store.propose(line_was(1, store.asha, 101)))
    [first, second, loss, next_loss, ..] =
      store.asha.statement().lines.reversed().map(it => copy it.entry) else panic("she has those")
    expect first.amended is none and second.grower == "Asha" and second.change == 50
    expect second.amended is some(right) and right.by == 1 and right.grower == "Bimkubwa"
    expect loss.change == -15 and loss.reworked_by == 1 and next_loss.reworked_by == 2

    [later, earlier] = store.asha.client.send(Server.reports.list()) else panic("there are two")
    expect earlier.revision is some(it) and it.reworked_by == 1 and it.amended_by is none
    expect later.found == 90
      and later.revision is some(it)
      and it.amended_by == 2
      and it.found == 100
  })
}

test "a grower may have a share only as first witnessed, or only as reworked" with scenarios {
  play(() => {
    store = with_the_wrong_name()
    store.amend(line_was(3, store.juma, 50))
    expect store.bimkubwa.shares() == ["5.00 → 0.00"] and store.juma.shares() == ["0.00 → 5.00"]
    expect store.zuhura.shares().is_empty()
    expect store.bimkubwa.sum() == "0.00 - 0.00 - 0.00 + 0.00 - 0.00 = 0.00"
  })
}

test "the totals add up with what was oversold and borne" with scenarios {
  play(() => {
    store = with_all_of_ashas_sold()
    store.bimkubwa.witness_amendment(store.propose(line_was(3, store.zuhura, 200)))
    expect store.asha.sum() == "100.00 - 96.00 - 16.00 + 12.00 - 0.00 = 0.00"
    expect store.bimkubwa.sum() == "100.00 - 0.00 - 16.00 + 0.00 - 4.00 = 80.00"
    expect as_a_sum(store.asha.client.send(Server.pile.past()).totals)
      == "400.00 - 96.00 - 64.00 + 12.00 - 12.00"

    // If the amendment was wrong, nobody oversold after all.
    store.amend(line_was(3, store.zuhura, 150))
    expect store.asha.sum() == "100.00 - 96.00 - 4.00 + 0.00 - 0.00 = 0.00"
  })
}

test "what was oversold by a reweighing is borne as part of its shares" with scenarios {
  play(() => {
    store = with_all_of_ashas_sold()
    store.find(210)
    store.bimkubwa.witness_amendment(
      store.propose(:forgotten(1, :delivery, version(store.zuhura, 50)))
    )
    expect store.asha.shares() == ["4.00 → 16.00", "0.00 → 0.00"]
    expect store.asha.statement().effects[0].revised?.had == -12
    expect store.bimkubwa.shares() == ["4.00 → 16.00", "12.00 → 14.00"]
    expect store.bimkubwa.sum() == "100.00 - 0.00 - 26.00 + 0.00 - 4.00 = 70.00"
  })
}
