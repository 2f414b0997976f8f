import server/scenarios { anonymous }
import ./main { play }
import ./people { Member, member }
import ./village {
  eventful_village, line_was, on_the_buyers_day, version, with_the_wrong_name,
  with_the_wrong_seller,
}

fn Member.lines_found(self, search: Str, filter: Str = "") -> List<Int> {
  @client.send(Server.browsing.find(Query { search, filter })).rows.map(entry => entry.number)
}

test "each word is looked for in the grower's name or the buyer's" with scenarios {
  play(() => {
    store = on_the_buyers_day()
    juma = store.juma
    expect juma.lines_found("zanea") == [4, 3] and member("chair").lines_found("zanea") == [4, 3]
    expect juma.lines_found("asha ZANEA") == [3]
    expect juma.lines_found("asha") == [5, 3, 1]
    expect juma.lines_found("") == [5, 4, 3, 2, 1]
    expect juma.lines_found("zanea pwani").is_empty()
    expect juma.lines_found("wéed zan") == [4]
    expect juma.lines_found("asha", "kind:delivery") == [1]
    expect juma.lines_found("zanea", "kind:delivery").is_empty()

    store.strike_out(5)
    expect juma.lines_found("pwani") == [5] and juma.lines_found("asha") == [6, 5, 3, 1]
  })
}

test "a buyer's name only finds a grower her own sales" with scenarios {
  play(() => {
    store = on_the_buyers_day()
    expect store.asha.lines_found("zanea") == [3] and store.bimkubwa.lines_found("zanea") == [4]
    expect store.asha.lines_found("bi zanea").is_empty() and store.asha.lines_found("bi") == [4, 2]
    expect store.zuhura.lines_found("zanea").is_empty()
  })
}

test "a sale that's moved is found under both growers, and by its buyer only by the right one"
    with scenarios {
  play(() => {
    store = with_the_wrong_seller()
    (juma, asha, bi) = (store.juma, store.asha, store.bimkubwa)
    _ = store.propose(line_was(3, bi, 40))
    expect juma.lines_found("bi zanea").is_empty() and juma.lines_found("asha zanea") == [3]
    expect asha.lines_found("zanea") == [3] and bi.lines_found("zanea").is_empty()
    store.zuhura.witness_amendment(1)
    expect juma.lines_found("bi zanea") == [3] and juma.lines_found("asha zanea") == [3]
    expect juma.lines_found("asha bi").is_empty()
    expect asha.lines_found("zanea").is_empty() and bi.lines_found("zanea") == [3]
    expect asha.lines_found("asha", "kind:sale") == [3]

    store.zuhura.witness_amendment(
      store.propose(:forgotten(1, :sale, version(asha, 10)), "Zanea", 700)
    )
    expect juma.lines_found("zanea") == [3]
  })
}

test "a delivery is found under the grower whom its last witnessed amendment names" with scenarios {
  play(() => {
    store = with_the_wrong_name()
    (asha, filter) = (store.asha, "kind:delivery")
    store.amend(line_was(2, store.bimkubwa, 50))
    store.withdraw_amendment(store.propose(line_was(2, store.juma, 50)))
    expect asha.lines_found("bi", filter) == [3, 2] and asha.lines_found("juma", filter).is_empty()
    store.amend(line_was(2, store.juma, 50))
    expect asha.lines_found("bi", filter) == [3] and asha.lines_found("juma", filter) == [2]
    expect asha.lines_found("asha", filter) == [2, 1]
  })
}

test "a member downloads the book, without its buyers or prices" with scenarios {
  play(() => {
    rows = eventful_village().zuhura.client.get("/book.csv").body.lines()
    expect rows.size == 11
    expect rows[1].trim() == "1,2027-03-01,Asha,Delivery,100.00,Juma"

    // The writer quotes a row that has a minus sign.
    expect rows[6].trim()
      == `"6","2027-03-02","Zuhura","Strikes out line 5: It was 70","-700.00","Juma"`
    expect rows[10].trim() == `"10","2027-03-03","Asha","Sale","-30.00","Juma"`
    expect anonymous().get("/book.csv").status() == 401
  })
}
