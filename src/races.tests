// People act at the same moment, and the simulation varies their order. Whichever comes first, each
// is told the truth, and the weights are those of that order.
import calls { CallError, Seen }
import tasks
import server/scenarios { anonymous }
import ./account
import ./main { play }
import ./people
import ./proposing { Request }
import ./scale
import ./stores { with_60_and_40, with_a_loss_waiting, with_the_wrong_name }
import ./village { line_was }
import ./villagers { added, is_refused, member, new_code, works }

// Returns whether each of two calls was accepted.
fn at_once(
  first: concurrent fn() fails CallError,
  second: concurrent fn() fails CallError,
) -> (Bool, Bool) {
  accepted = tasks.map_index(2, i => not is_refused(() => if i == 0 { first() } else { second() }))
  (accepted[0], accepted[1])
}

test "a delivery at the moment that a weighing ends bears none of its loss" with scenarios {
  simulate(only: [], () => play(() => {
    store = with_60_and_40()
    store.weigh([90])
    finish = Server.scale.finish(Seen.of(store.tally()))
    (is_finished, is_delivered) =
      at_once(() => { _ = store.juma.client.send(finish) }, () => store.deliver(store.zuhura, 50))

    expect is_finished
    store.asha.witness(1)
    expect store.weights()
      == if is_delivered {
        "54.00 + 36.00 + 50.00 = 140.00"
      } else {
        "54.00 + 36.00 + 0.00 = 90.00"
      }
  }))
}

type Change = late_entry | correction | load

test "a weighing isn't finished on a book or a scale that has just changed" with scenarios {
  change = each(Change.late_entry, :correction, :load)
  simulate(only: [], () => play(() => {
    store = with_60_and_40()
    store.weigh([50])
    (keeper, seen) = (copy store.juma.client, store.tally())
    (is_finished, is_changed) = at_once(
      () => { _ = keeper.send(Server.scale.finish(Seen.of(seen))) },
      () => match change {
        :late_entry => store.deliver(store.zuhura, 5, is_before_weighing: true)
        :correction => store.strike_out(2)
        :load => keeper.send(Server.scale.add_load(seen.id, 5))
      },
    )

    expect is_finished != is_changed
    if is_changed { return }
    store.zuhura.witness(1)
    expect store.weights() == "30.00 + 20.00 + 0.00 = 50.00"
  }))
}

test "a reweighing is witnessed or withdrawn, and never both" with scenarios {
  simulate(only: [], () => play(() => {
    store = with_a_loss_waiting()
    (is_witnessed, is_withdrawn) = at_once(() => store.zuhura.witness(1), () => store.withdraw(1))

    expect is_witnessed != is_withdrawn
    expect store.weights()
      == if is_witnessed { "54.00 + 36.00 + 0.00 = 90.00" } else { "60.00 + 40.00 + 0.00 = 100.00" }
  }))
}

test "a sale at the moment of witnessing takes what's free, and no more" with scenarios {
  is_greedy = each(false, true)
  simulate(only: [], () => play(() => {
    store = with_a_loss_waiting()
    (is_witnessed, is_sold) = at_once(
      () => store.zuhura.witness(1),
      () => store.sell(store.asha, if is_greedy { 54.01 } else { 54 }),
    )

    expect is_witnessed and is_sold != is_greedy
    expect store.weights()
      == if is_sold { "0.00 + 36.00 + 0.00 = 36.00" } else { "54.00 + 36.00 + 0.00 = 90.00" }
  }))
}

type Rival = witness | withdrawal | sale | greedy_sale

test "an amendment counts once or not at all, whatever else happens as it's witnessed"
    with scenarios {
  rival = each(Rival.witness, :withdrawal, :sale, :greedy_sale)
  simulate(only: [], () => play(() => {
    store = with_the_wrong_name()
    number = store.propose(line_was(2, store.bimkubwa, 50))
    (is_witnessed, is_accepted) = at_once(
      () => store.zuhura.witness_amendment(number),
      () => match rival {
        :witness => store.asha.witness_amendment(number)
        :withdrawal => store.withdraw_amendment(number)
        :sale => store.sell(store.asha, 90)
        :greedy_sale => store.sell(store.asha, 90.01)
      },
    )

    expect match rival {
      :witness | :withdrawal => is_witnessed != is_accepted
      :sale => is_witnessed and is_accepted
      :greedy_sale => is_witnessed and not is_accepted
    }

    expect store.weights() == match rival {
      :withdrawal if is_accepted => "135.00 + 45.00 + 0.00 = 180.00"
      :sale => "0.00 + 90.00 + 0.00 = 90.00"
      else => "90.00 + 90.00 + 0.00 = 180.00"
    }
  }))
}

type Opening = proposal | weighing | correction

test "a proposal isn't saved beside another, a weighing, or the striking out of a line"
    with scenarios {
  other = each(Opening.proposal, :weighing, :correction)
  simulate(only: [], () => play(() => {
    store = with_the_wrong_name()
    store.deliver(store.zuhura, 5)
    (keeper, request) = (copy store.juma.client, Request.scale(1, 100))
    seen = store.juma.look_at(request)
    (is_proposed, is_accepted) = at_once(
      () => {
        _ = keeper.send(Server.proposing.propose(request, "A slip", seen))
      },
      () => match other {
        :proposal => {
          _ = keeper.send(Server.proposing.propose(:scale(1, 90), "A slip", seen))
        }
        :weighing => keeper.send(Server.scale.start())
        :correction => store.strike_out(6)
      },
    )

    expect is_proposed != is_accepted
    if not is_proposed { return }
    store.zuhura.witness_amendment(1)
    expect store.weights() == "75.00 + 25.00 + 5.00 = 105.00"
  }))
}

test "a code that's made at the moment that its maker is blocked doesn't work" with scenarios {
  simulate(only: [], () => play(() => {
    (first, mize, asha) = (member("chair"), added("Mize", :chair), added("Asha"))
    made = tasks.map_index(2, i => {
      if i == 0 {
        return some(new_code(mize, asha) catch _ { return none })
      }

      first.client.send(Server.people.set_blocked(mize.id, true))
      none
    })

    match made[0] {
      some(code) => { expect not works(code) }
      none => { expect member("asha").id == asha.id }
    }
  }))
}

test "a code that's used at the moment that its maker is blocked sets a password or is refused"
    with scenarios {
  simulate(only: [], () => play(() => {
    (first, mize) = (member("chair"), added("Mize", :chair))
    code = new_code(mize, added("Asha"))
    (is_used, is_blocked) = at_once(
      () => anonymous().send(Server.account.use_code(code, "a-password")),
      () => first.client.send(Server.people.set_blocked(mize.id, true)),
    )

    expect is_blocked and not works(code)
    expect (anonymous().post_call(Server.account.sign_in("asha", "a-password")).status() == 200)
      == is_used
  }))
}
