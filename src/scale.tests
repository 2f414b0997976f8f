import server/saved_state
import server/scenarios { kill }
import ./book
import ./desk
import ./main { play }
import ./village { village }
import ./villagers { member }

test "loads are kept through a restart, and a wrong one can be removed" with scenarios {
  play(() => {
    store = village()
    store.deliver(store.asha, 100)
    store.weigh([40, 400, 55.5])
    kill()
    scenarios.start([])
    seen = store.tally()
    store.juma.client.send(Server.scale.remove_load(seen.id, seen.loads[1].id))
    expect store.tally().found == 95.5 and store.tally().in_book == 100
  })
}

test "a reweighing changes no weight until it's witnessed" with scenarios {
  play(() => {
    store = village()
    store.deliver(store.asha, 100)
    expect store.reweigh([50, 40]) == 1
    expect store.weights() == "100.00 + 0.00 + 0.00 = 100.00"
    expect store.weigh([]) fails e and e.message.contains("still waiting")
  })
}

test "an empty store can't be weighed, and a pile can't get heavier" with scenarios {
  play(() => {
    store = village()
    expect store.weigh([]) fails e and e.message.contains("empty")
    store.deliver(store.asha, 100)
    expect store.reweigh([100.01]) fails e and e.message.contains("can't weigh more")
    expect store.weigh([]) fails e and e.message.contains("already being weighed")
  })
}

test "while the pile is on the scale, only what happened before that is recorded" with scenarios {
  play(() => {
    store = village()
    keeper = store.juma.client
    store.deliver(store.asha, 100)
    late_entry = Server.desk.deliver(store.zuhura.id, 30, is_before_weighing: true)
    expect keeper.send(late_entry) fails e and e.message.contains("has ended")
    store.weigh([60])
    expect store.deliver(store.zuhura, 5) fails e and e.message.contains("being weighed")
    expect store.sell(store.asha, 5) fails e and e.message.contains("being weighed")
    keeper.send(late_entry)
    expect store.tally().in_book == 130
  })
}

test "a screen that's out of date can't finish a weighing, or add to the next" with scenarios {
  play(() => {
    store = village()
    keeper = store.juma.client
    store.deliver(store.asha, 100)
    store.weigh([60])
    seen = store.tally()
    keeper.send(Server.scale.add_load(seen.id, 30))
    expect keeper.send(Server.scale.finish(Seen.of(seen))) fails e
      and e.message.contains("changed since")
    store.juma.give_up()
    store.weigh([])
    expect keeper.send(Server.scale.add_load(seen.id, 30)) fails e and e.message.contains("ended")
    expect store.tally().loads.is_empty()
  })
}

test "only the storekeeper weighs" with scenarios {
  play(() => {
    store = village()
    store.deliver(store.asha, 100)
    others = [copy store.asha.client, member("chair").client]
    for other in others {
      expect other.send(Server.scale.start()) fails e and e.kind is :forbidden
    }

    store.weigh([60])
    seen = store.tally()
    for other in others {
      expect other.send(Server.scale.add_load(seen.id, 1)) fails e and e.kind is :forbidden
      expect other.send(Server.scale.remove_load(seen.id, seen.loads[0].id)) fails e
        and e.kind is :forbidden
      expect other.send(Server.scale.abandon(Seen.of(seen))) fails e and e.kind is :forbidden
      expect other.send(Server.scale.finish(Seen.of(seen))) fails e and e.kind is :forbidden
    }
  })
}

test "a weighing whose place in the book wasn't saved goes by the time that it began" {
  var db = State {}
  db.names.put("asha", "Asha")
  began = Moment.epoch() + 1h
  for at in [began - 1ms, began, began + 1ms] {
    _ = book.write_line(edit db, saved_state.fake_tx("juma", at), "asha", :delivery, 10)
  }

  lines_before: Int? = each(none, 2)
  weighing = Weighing { id: "first", started_at: began, lines_before }
  db.weighing = weighing
  finding = finding_of(db, saved_state.fake_tx("juma", began + 1h), tally_of(db, weighing))
  expect finding.lines_before == (lines_before else 1)
}
