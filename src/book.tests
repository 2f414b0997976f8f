// Compares the server with a book that's kept by hand, through any run of events. The model counts
// in hundredths of a kilogram, and shares no code with the server.
import calls { Edit, Seen }
import server/scenarios
import ./main { play }
import ./corrections
import ./desk
import ./people { member }
import ./roles { Role }
import ./scale
import ./village { Village, is_refused, village }
import ./witnessing

type Grower = Int where 0 <= it <= 2
type Hundredths = Int where 1 <= it <= 5_000
type Percent = Int where 0 <= it <= 100
type LinesBack = Int where 0 <= it <= 3

// During a weighing the storekeeper says that an entry happened before it, and otherwise she
// doesn't. To mistime one is to do the opposite.
type Event =
  | deliver(Grower, Hundredths)
  | sell(Grower, Percent)
  | mistime(Grower)
  | strike_out(LinesBack)
  | start_weighing
  | abandon_weighing
  | reweigh(Percent)
  | witness(Grower)
  | withdraw

// A line is open until a reweighing is worked out from it, and settled once that's witnessed.
type Stage = open | weighed | settled | struck_out

data Slip { grower: Grower, change: Int, is_delivery: Bool = false, stage: Stage = :open }

type Model {
  weights: List<Int> = [0, 0, 0],
  slips: List<Slip> = [],
  is_weighing: Bool = false,
  waiting: List<(Grower, Int)>? = none,  // the share of each grower who had anything
  reweighings: Int = 0,
  chair: Grower? = none,
}

// Hands out the loss a hundredth at a time, to whoever is furthest below her exact share.
fn shares_by_hand(weights: [Int], loss: Int) -> List<Int> {
  var shares = weights.map(weight => loss * weight / weights.sum())
  while shares.sum() < loss {
    order = [0, 1, 2].sorted_by(i => shares[i] * weights.sum() - loss * weights[i])
    shares[order[0]] += 1
  }

  shares
}

fn Model.free(self, grower: Grower) -> Int {
  @weights[grower] - (@waiting else []).sum(((i, share)) => if i == grower { share } else { 0 })
}

fn Model.write(edit self, take slip: Slip) {
  @weights[slip.grower] += slip.change
  @slips.push(slip)
}

fn Model.move_on(edit self, from: Stage, to: Stage) {
  for edit slip in @slips {
    if slip.stage == from { slip.stage = to }
  }
}

fn Model.may_witness(self, grower: Grower) -> Bool {
  @chair != grower
    or @slips.any(
      slip => slip.grower == grower and slip.is_delivery and slip.stage is :weighed | :settled
    )
}

fn Model.follow(edit self, store: Village, event: Event) {
  (growers, keeper) = ([copy store.asha, copy store.bimkubwa, copy store.zuhura], store.juma.client)
  match event {
    :deliver(i, amount) => {
      keeper.send(Server.desk.deliver(growers[i].id, Kg.units(amount), @is_weighing))
      @write(Slip { grower: i, change: amount, is_delivery: true })
    }
    :sell(i, percent) => {
      amount = max(1, @weights[i] * percent / 100)
      may_sell = amount <= @free(i)
      sale = Server.desk.sell(growers[i].id, Kg.units(amount), "", none, @is_weighing)
      expect may_sell != is_refused(() => keeper.send(sale))
      if may_sell { @write(Slip { grower: i, change: -amount }) }
    }
    :mistime(i) => {
      expect is_refused(
        () => keeper.send(Server.desk.deliver(growers[i].id, 0.01, not @is_weighing))
      )
      expect is_refused(
        () => keeper.send(Server.desk.sell(growers[i].id, 0.01, "", none, not @is_weighing))
      )
    }
    :strike_out(back) => @strike_out(store, @slips.size - back)
    :start_weighing => @start_weighing(store)
    :abandon_weighing => if @is_weighing {
      keeper.send(Server.scale.abandon(Seen.of(store.tally())))
      @is_weighing = false
    }
    :reweigh(percent) => {
      if not @is_weighing { @start_weighing(store) }
      if @is_weighing { @finish_weighing(store, @weights.sum() * percent / 100) }
    }
    :witness(i) => {
      is_allowed = @waiting is not none and @may_witness(i)
      expect is_allowed != is_refused(() => growers[i].witness(@reweighings))
      if not is_allowed { return }
      @move_on(:weighed, :settled)
      for (grower, share) in (@waiting.take() else []) {
        @write(Slip { grower, change: -share, stage: :settled })
      }
    }
    :withdraw => {
      withdrawal = Server.witnessing.withdraw(@reweighings, "A mistake")
      expect (@waiting.take() is none) == is_refused(() => keeper.send(withdrawal))
      @move_on(:weighed, :open)
    }
  }
}

fn Model.strike_out(edit self, store: Village, number: Int) {
  may_strike = @slips.get(number - 1) is some(slip)
    and slip.stage is :open
    and slip.change <= @free(slip.grower)
  expect may_strike
    != is_refused(() => store.juma.client.send(Server.corrections.strike_out(number, "A slip")))
  if not may_strike { return }
  @slips[number - 1].stage = :struck_out
  struck = copy @slips[number - 1]
  @write(Slip { grower: struck.grower, change: -struck.change, stage: :settled })
}

fn Model.start_weighing(edit self, store: Village) {
  may_start = not @is_weighing and @waiting is none and @weights.sum() > 0
  expect may_start != is_refused(() => store.weigh([]))
  if may_start { @is_weighing = true }
}

fn Model.finish_weighing(edit self, store: Village, found: Int) {
  keeper = store.juma.client
  if found > 0 {
    keeper.send(Server.scale.add_load(store.tally().id, Kg.units(found)))
  }

  // Late sales may have emptied the book.
  expect (@weights.sum() == 0)
    == is_refused(() => { _ = keeper.send(Server.scale.finish(Seen.of(store.tally()))) })
  if @weights.sum() == 0 { return }
  shares = shares_by_hand(@weights, @weights.sum() - found)
  everyone: List<Grower> = [0, 1, 2]
  @waiting = everyone.filter(i => @weights[i] > 0).map(i => (i, shares[i]))
  @move_on(:open, :weighed)
  @is_weighing = false
  @reweighings += 1
}

test "the server agrees with a book that's kept by hand" (events: List<Event>, chair: Grower?)
    with scenarios {
  set_time_limit(5m)
  play(() => {
    store = village()
    if chair is some(i) {
      id = [store.asha.id, store.bimkubwa.id, store.zuhura.id][i]
      _ = member("chair").client.send(Server.people.set_role(id, Edit.of(Role.grower, Role.chair)))
    }

    var model = Model { chair }
    for event in events {
      model.follow(store, event)
      weights = model.weights.map(weight => "{Kg.units(weight)}").join(" + ")
      expect store.weights() == "{weights} = {Kg.units(model.weights.sum())}"
    }
  })
}
