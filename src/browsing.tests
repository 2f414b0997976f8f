import server/scenarios { anonymous, wait }
import ./main { play }
import ./sales { Sum }
import ./statements
import ./stores {
  with_100_each, eventful_village, on_the_buyers_day, with_the_wrong_name, with_the_wrong_seller,
}
import ./village { line_was, version, village }
import ./villagers { Member, member }

fn Member.lines_found(self, search: Str, filter: Str = "") -> List<Int> {
  @client.send(Server.browsing.find(Query { search, filter })).rows.map(entry => entry.number)
}

test "each word is looked for in the grower's name or the buyer's" with scenarios {
  play(() => {
    store = on_the_buyers_day()
    juma = store.juma
    expect juma.lines_found("zanea") == [4, 3] and member("chair").lines_found("zanea") == [4, 3]
    expect juma.lines_found("asha ZANEA") == [3]
    expect juma.lines_found("asha") == [5, 3, 1]
    expect juma.lines_found("") == [5, 4, 3, 2, 1]
    expect juma.lines_found("zanea pwani").is_empty()
    expect juma.lines_found("wéed zan") == [4]
    expect juma.lines_found("asha", "kind:delivery") == [1]
    expect juma.lines_found("zanea", "kind:delivery").is_empty()

    store.strike_out(5)
    expect juma.lines_found("pwani") == [5] and juma.lines_found("asha") == [6, 5, 3, 1]
  })
}

test "a buyer's name only finds a grower her own sales" with scenarios {
  play(() => {
    store = on_the_buyers_day()
    expect store.asha.lines_found("zanea") == [3] and store.bimkubwa.lines_found("zanea") == [4]
    expect store.asha.lines_found("bi zanea").is_empty() and store.asha.lines_found("bi") == [4, 2]
    expect store.zuhura.lines_found("zanea").is_empty()
  })
}

test "a sale that's moved is found under both growers, and by its buyer only by the right one"
    with scenarios {
  play(() => {
    store = with_the_wrong_seller()
    (juma, asha, bi) = (store.juma, store.asha, store.bimkubwa)
    _ = store.propose(line_was(3, bi, 40))
    expect juma.lines_found("bi zanea").is_empty() and juma.lines_found("asha zanea") == [3]
    expect asha.lines_found("zanea") == [3] and bi.lines_found("zanea").is_empty()
    store.zuhura.witness_amendment(1)
    expect juma.lines_found("bi zanea") == [3] and juma.lines_found("asha zanea") == [3]
    expect juma.lines_found("asha bi").is_empty()
    expect asha.lines_found("zanea").is_empty() and bi.lines_found("zanea") == [3]
    expect asha.lines_found("asha", "kind:sale") == [3]

    store.zuhura.witness_amendment(
      store.propose(:forgotten(1, :sale, version(asha, 10)), "Zanea", 700)
    )
    expect juma.lines_found("zanea") == [3]
  })
}

test "a delivery is found under the grower whom its last witnessed amendment names" with scenarios {
  play(() => {
    store = with_the_wrong_name()
    (asha, filter) = (store.asha, "kind:delivery")
    store.amend(line_was(2, store.bimkubwa, 50))
    store.withdraw_amendment(store.propose(line_was(2, store.juma, 50)))
    expect asha.lines_found("bi", filter) == [3, 2] and asha.lines_found("juma", filter).is_empty()
    store.amend(line_was(2, store.juma, 50))
    expect asha.lines_found("bi", filter) == [3] and asha.lines_found("juma", filter) == [2]
    expect asha.lines_found("asha", filter) == [2, 1]
  })
}

// ## The sum

// It reads "in all / today".
fn Member.sum_found(self, search: Str, filter: Str = "") -> Text {
  sums = @client.send(Server.browsing.sum(Query { search, filter })) else return "no sum"
  "{in_words(sums.in_all)} / {sums.today.map(in_words) else "none"}"
}

fn in_words(sum: Sum) -> Text {
  var text = "{sum.count} {sum.weight} {sum.proceeds}"
  if sum.forgotten > 0 { text.add(", {sum.forgotten} forgotten") }
  if sum.hidden > 0 { text.add(", {sum.hidden} hidden") }
  text
}

test "the sales that match are added up, if something is typed" with scenarios {
  play(() => {
    juma = on_the_buyers_day().juma
    for reader in [copy juma, member("chair")] {
      expect reader.sum_found("zanea") == "2 50.50 39375 / 2 50.50 39375"
    }

    expect juma.sum_found("asha ZANEA") == "1 30.00 24000 / 1 30.00 24000"
    for filter in ["", "kind:sale"] {
      expect juma.sum_found("asha", filter) == "2 40.00 33000 / 2 40.00 33000"
    }

    for search in ["", "  ", "zanea pwani", "zuhura"] { expect juma.sum_found(search) == "no sum" }
  })
}

test "a search's sum goes by Zanzibar's day, and leaves out a sale that's struck out"
    with scenarios {
  play(() => {
    store = on_the_buyers_day()
    juma = store.juma
    wait(11h + 30m)  // It was noon.
    expect juma.sum_found("zanea") == "2 50.50 39375 / 2 50.50 39375"
    wait(1h)
    expect juma.sum_found("zanea") == "2 50.50 39375 / none"
    store.sell(store.bimkubwa, 5, "Zanea")
    store.sell(store.asha, 1.01, "Zanea", 850)
    expect juma.sum_found("zanea") == "4 56.51 40234 / 2 6.01 859"
    store.strike_out(7)
    expect juma.lines_found("zanea") == [7, 6, 4, 3]
    expect juma.sum_found("zanea") == "3 55.50 39375 / 1 5.00 0"
    expect juma.lines_found("asha", "kind:delivery") == [1]
    expect juma.sum_found("asha", "kind:delivery") == "no sum"
  })
}

test "a search's sum rounds each sale by itself, as a statement does" with scenarios {
  play(() => {
    store = village()
    store.deliver(store.asha, 10)
    for _ in 0..2 { store.sell(store.asha, 1.01, "Zanea", 850) }
    expect store.asha.sum_found("zanea") == "2 2.02 1718 / 2 2.02 1718"
  })
}

test "a grower's sum has no other grower's buyer or price in it" with scenarios {
  play(() => {
    store = on_the_buyers_day()
    expect store.asha.sum_found("zanea") == "1 30.00 24000 / 1 30.00 24000"
    expect store.asha.sum_found("bi") == "1 20.50 0, 1 hidden / 1 20.50 0, 1 hidden"
    expect store.asha.sum_found("a") == "3 60.50 33000, 1 hidden / 3 60.50 33000, 1 hidden"
    expect store.asha.sum_found("bi zanea") == "no sum"
    expect store.zuhura.sum_found("zanea") == "no sum"
  })
}

test "a search's sum follows the amended book" with scenarios {
  play(() => {
    store = with_the_wrong_seller()
    (juma, asha, bi) = (store.juma, store.asha, store.bimkubwa)
    _ = store.propose(line_was(3, bi, 40))
    expect juma.sum_found("bi zanea") == "no sum"
    expect juma.sum_found("asha zanea") == "1 50.00 40000 / 1 50.00 40000"
    store.zuhura.witness_amendment(1)
    expect juma.sum_found("bi zanea") == "1 40.00 32000 / 1 40.00 32000"
    expect juma.sum_found("asha zanea") == "no sum"
    expect asha.sum_found("zanea") == "no sum"

    _ = store.propose(:forgotten(1, :sale, version(asha, 10)), "Zanea", 700)
    expect juma.sum_found("zanea") == "1 40.00 32000 / 1 40.00 32000"
    store.zuhura.witness_amendment(2)
    expect juma.sum_found("zanea") == "2 50.00 39000, 1 forgotten / 1 40.00 32000"
    expect asha.sum_found("zanea") == "1 10.00 7000, 1 forgotten / none"

    // An amendment that's witnessed today doesn't make its sale today's.
    wait(24h)
    store.amend(:entry(:added(2, 1), version(bi, 5)))
    store.amend(line_was(3, bi, 30))
    expect bi.sum_found("zanea") == "2 35.00 27500, 1 forgotten / none"
    store.amend(line_was(3, bi, 0))
    expect juma.sum_found("zanea") == "1 5.00 3500, 1 forgotten / none"
    store.amend(:entry(:added(2, 1), version(bi, 0)))
    expect juma.sum_found("zanea") == "no sum" and juma.lines_found("zanea") == [3]
  })
}

test "a sale that's amended twice counts as its last witnessed amendment has it" with scenarios {
  is_withdrawn = each(false, true)
  play(() => {
    store = with_100_each()
    (juma, asha, bi) = (store.juma, store.asha, store.bimkubwa)
    store.sell(asha, 50, "Zanea", 801)
    store.find(135)
    store.amend(line_was(3, bi, 40))
    store.amend(line_was(3, bi, 12.5))
    third = store.propose(line_was(3, asha, 20))
    if is_withdrawn { store.withdraw_amendment(third) }
    expect store.weights() == "72.00 + 63.00 + 0.00 = 135.00"
    for (reader, proceeds, sum) in [
      (copy juma, 10_013, "1 12.50 10013"),
      (copy bi, 10_013, "1 12.50 10013"),
      (copy asha, 0, "1 12.50 0, 1 hidden"),
    ] {
      expect reader.client.send(Server.statements.of(bi.id)).proceeds == proceeds
      expect reader.client.send(Server.statements.of(asha.id)).proceeds == 0
      expect reader.sum_found("bi") == "{sum} / {sum}"
      expect reader.lines_found("asha").has(3) and reader.sum_found("asha") == "no sum"
    }
  })
}

// ## The download

test "a member downloads the book, without its buyers or prices" with scenarios {
  play(() => {
    rows = eventful_village().zuhura.client.get("/book.csv").body.lines()
    expect rows.size == 11
    expect rows[1].trim() == "1,2027-03-01,Asha,Delivery,100.00,Juma"

    // The writer quotes a row that has a minus sign.
    expect rows[6].trim()
      == `"6","2027-03-02","Zuhura","Strikes out line 5: It was 70","-700.00","Juma"`
    expect rows[10].trim() == `"10","2027-03-03","Asha","Sale","-30.00","Juma"`
    expect anonymous().get("/book.csv").status() == 401
  })
}
