// Compares the server with a book that's kept by hand, through any run of events. The model counts
// in hundredths of a kilogram, and shares no code with the server.
import extra/data_table { Query }
import server/scenarios
import ./amendments { Origin }
import ./browsing
import ./desk
import ./main { play }
import ./proposing { Request }
import ./statements
import ./village { Village, version, village }
import ./villagers { Member, change_role, is_refused }

type Grower = Int where 0 <= it <= 2
type Hundredths = Int where 1 <= it <= 5_000
type Percent = Int where 0 <= it <= 100
type LinesBack = Int where 0 <= it <= 3
type Pick = Int where 0 <= it <= 7  // among the entries or the reweighings that there are by then

// During a weighing the storekeeper says that an entry happened before it, and otherwise she
// doesn't. To mistime one is to do the opposite.
type Event =
  | deliver(Grower, Hundredths)
  | sell(Grower, Percent)
  | mistime(Grower)
  | strike_out(LinesBack)
  | start_weighing
  | abandon_weighing
  | reweigh(Percent)
  | witness(Grower)
  | withdraw
  | amend(Mistake)
  | witness_amendment(Grower)
  | withdraw_amendment

// A right weight is from none of what was written to twice that.
type Mistake =
  | entry(Pick, Grower?, Percent?)
  | forgotten(Pick, Grower, is_delivery: Bool, Hundredths)
  | scale(Pick, Percent)

// A line is open until a reweighing or an amendment is worked out from it, and settled once that's
// witnessed.
type Stage = open | weighed | settled | struck_out

data Slip {
  grower: Grower,
  change: Int,
  is_delivery: Bool = false,
  stage: Stage = :open,
  buyer: Text = "",
}

// A sale's buyer and price go by the number of its line, or of the amendment that adds it.
fn deal_for(sale: Origin) -> (Text, Int?) {
  number = match sale {
    :line(line) => line
    :added(amendment, _) => amendment
  }

  (
    if number % 3 == 0 { "Pwani" } else { "Zanea" },
    if number % 5 == 0 { none } else { some(749 + number) },
  )
}

// The story is what really happened, in order, so far as anyone knows. An amendment rewrites it.
type Happening = entry(Told) | found(reweighing: Int, weight: Int) | amendment

data Told { origin: Origin, grower: Grower, is_delivery: Bool, weight: Int }

fn Told.change(self, grower: Grower) -> Int {
  if @grower != grower { 0 } else if @is_delivery { @weight } else { -@weight }
}

// `story` is how it would be told, up to where this was proposed.
data Proposed { story: List<Happening>, changes: List<Int>, credited: List<Grower> }

const everyone: List<Grower> = [0, 1, 2]

type Model {
  weights: List<Int> = [0, 0, 0],
  slips: List<Slip> = [],
  is_weighing: Bool = false,
  waiting: List<(Grower, Int)>? = none,  // the share of each grower who had anything
  reweighings: Int = 0,
  chair: Grower? = none,
  story: List<Happening> = [],
  proposed: Proposed? = none,
  amendments: Int = 0,
}

// Hands out the loss a hundredth at a time, to whoever is furthest below her exact share.
fn shares_by_hand(weights: [Int], loss: Int) -> List<Int> {
  var shares = weights.map(weight => loss * weight / weights.sum())
  while shares.sum() < loss {
    order = [0, 1, 2].sorted_by(i => shares[i] * weights.sum() - loss * weights[i])
    shares[order[0]] += 1
  }

  shares
}

data Retold {
  weights: List<Int> = [0, 0, 0],
  oversold: List<Int> = [0, 0, 0],
  borne: List<Int> = [0, 0, 0],

  // Each grower's weights since the last reweighing, and how much she still has of what was in it.
  since: List<List<Int>> = [[0], [0], [0]],
  stayed: List<Int> = [0, 0, 0],
}

fn Retold.add(edit self, grower: Grower, change: Int) {
  @weights[grower] += change
  @since[grower].push(@weights[grower])
  @stayed[grower] = min(@stayed[grower], max(0, @weights[grower]))
}

// Returns false if too little has stayed.
fn Retold.make_up_for_overselling(edit self) -> Bool {
  owed = @weights.sum(weight => max(0, -weight))
  if owed == 0 { return true }
  if owed > @stayed.sum() { return false }
  var shares = shares_by_hand(@since.map(weights => max(0, weights.min() else 0)), owed)
  if everyone.any(i => shares[i] > @stayed[i]) { shares = shares_by_hand(@stayed, owed) }
  for i in everyone {
    oversold = max(0, -@weights[i])
    @oversold[i] += oversold
    @borne[i] += shares[i]
    @stayed[i] -= shares[i]
    @add(i, oversold - shares[i])
  }

  true
}

// Returns none if the story can't be true, or a late delivery would have to bear what's oversold.
fn retell(story: [Happening]) -> Retold? {
  var now = Retold {}
  for happening in story {
    there = match happening {
      :entry(told) => {
        now.add(told.grower, told.change(told.grower))
        continue
      }
      :found(_, weight) => weight
      :amendment => now.weights.sum()
    }

    if not (0 <= there <= now.weights.sum()) or not now.make_up_for_overselling() { return none }
    if now.weights.sum() > there {
      shares = shares_by_hand(now.weights, now.weights.sum() - there)
      for i in everyone { now.weights[i] -= shares[i] }
    }

    if happening is :found(..) {
      now.since = now.weights.map(weight => [weight])
      now.stayed = now.weights
    }
  }

  now
}

fn Model.free(self, grower: Grower) -> Int {
  @weights[grower]
    - (@waiting else []).sum(((i, share)) => if i == grower { share } else { 0 })
    - max(0, -(@proposed?.changes[grower] else 0))
}

fn Model.write(edit self, take slip: Slip) {
  @weights[slip.grower] += slip.change
  @slips.push(slip)
  if slip.stage is :open {
    @story.push(:entry(Told {
      origin: :line(@slips.size),
      grower: slip.grower,
      is_delivery: slip.is_delivery,
      weight: slip.change.abs(),
    }))
  }
}

fn Model.move_on(edit self, from: Stage, to: Stage) {
  for edit slip in @slips {
    if slip.stage == from { slip.stage = to }
  }
}

fn Model.may_witness(self, grower: Grower) -> Bool {
  @chair != grower
    or @story.any(it => it is :entry(told) and told.change(grower) > 0 and @is_old(told.origin))
}

fn Model.is_old(self, origin: Origin) -> Bool {
  :line(number) = origin else return true
  @slips[number - 1].stage is :weighed | :settled
}

fn Model.is_busy(self) -> Bool {
  @is_weighing or @waiting is not none or @proposed is not none
}

fn growers_of(store: Village) -> List<Member> {
  [copy store.asha, copy store.bimkubwa, copy store.zuhura]
}

fn Model.follow(edit self, store: Village, event: Event) {
  (growers, keeper) = (growers_of(store), store.juma.client)
  match event {
    :deliver(i, amount) => {
      keeper.send(Server.desk.deliver(growers[i].id, Kg.units(amount), @is_weighing))
      @write(Slip { grower: i, change: amount, is_delivery: true })
    }
    :sell(i, percent) => {
      amount = max(1, @weights[i] * percent / 100)
      may_sell = amount <= @free(i)
      (buyer, price) = deal_for(:line(@slips.size + 1))
      sale = Server.desk.sell(growers[i].id, Kg.units(amount), buyer, price, @is_weighing)
      expect may_sell != is_refused(() => keeper.send(sale))
      if may_sell { @write(Slip { grower: i, change: -amount, buyer }) }
    }
    :mistime(i) => {
      expect is_refused(
        () => keeper.send(Server.desk.deliver(growers[i].id, 0.01, not @is_weighing))
      )
      expect is_refused(
        () => keeper.send(Server.desk.sell(growers[i].id, 0.01, "", none, not @is_weighing))
      )
    }
    :strike_out(back) => @strike_out(store, @slips.size - back)
    :start_weighing => @start_weighing(store)
    :abandon_weighing => if @is_weighing {
      store.juma.give_up()
      @is_weighing = false
    }
    :reweigh(percent) => {
      if not @is_weighing { @start_weighing(store) }
      if @is_weighing { @finish_weighing(store, @weights.sum() * percent / 100) }
    }
    :witness(i) => {
      is_allowed = @waiting is not none and @may_witness(i)
      expect is_allowed != is_refused(() => growers[i].witness(@reweighings))
      if not is_allowed { return }
      @move_on(:weighed, :settled)
      for (grower, share) in (@waiting.take() else []) {
        @write(Slip { grower, change: -share, stage: :settled })
      }
    }
    :withdraw => {
      expect (@waiting is none) == is_refused(() => store.withdraw(@reweighings))
      if @waiting.take() is none { return }
      @move_on(:weighed, :open)
      withdrawn = @reweighings
      @story.retain(it => not (it is :found(number, _) and number == withdrawn))
    }
    :amend(mistake) => @amend(store, mistake)
    :witness_amendment(i) => {
      is_allowed = @proposed is some(proposed) and not proposed.credited.has(i) and @may_witness(i)
      expect is_allowed != is_refused(() => growers[i].witness_amendment(@amendments))
      if is_allowed { @make_changes() }
    }
    :withdraw_amendment => {
      expect (@proposed is none) == is_refused(() => store.withdraw_amendment(@amendments))
      if @proposed.take() is not none { @move_on(:weighed, :open) }
    }
  }
}

// A request, the story as it would have it, and the entry that it changes, before and after.
data Retelling { request: Request, story: List<Happening>, entry: (Told, Told)? = none }

// Returns none if there's nothing of that kind to amend yet.
fn Model.retelling(self, store: Village, mistake: Mistake) -> Retelling? {
  var story = copy @story
  places = List.filled_by(story.size, i => i)
  (entries, findings) =
    (places.filter(i => story[i] is :entry(_)), places.filter(i => story[i] is :found(..)))
  match mistake {
    :entry(pick, grower, percent) => {
      at = try entries.get(pick % max(entries.size, 1))
      :entry(was) = copy story[at] else panic("it's an entry")
      (named, weight) = (grower else was.grower, max(was.weight, 100) * (percent else 50) / 50)
      right = Told { ..was, weight, grower: if weight == 0 { was.grower } else { named } }
      story[at] = :entry(right)
      request = Request.entry(was.origin, version(growers_of(store)[named], Kg.units(weight)))
      Retelling { request, story, entry: (was, right) }
    }
    :forgotten(pick, grower, is_delivery, weight) => {
      at = try findings.get(pick % max(findings.size, 1))
      :found(number, _) = copy story[at] else panic("it's a finding")
      right = Told { origin: :added(@amendments + 1, number), grower, is_delivery, weight }
      story.insert(at, :entry(right))
      asked = version(growers_of(store)[grower], Kg.units(weight))
      request = Request.forgotten(number, if is_delivery { :delivery } else { :sale }, asked)
      Retelling { request, story, entry: (Told { ..right, weight: 0 }, right) }
    }
    :scale(pick, percent) => {
      at = try findings.get(pick % max(findings.size, 1))
      :found(number, was) = copy story[at] else panic("it's a finding")
      weight = max(was, 100) * percent / 50
      story[at] = :found(number, weight)
      Retelling { request: :scale(number, Kg.units(weight)), story }
    }
  }
}

// Returns none if it has to be refused.
fn Model.judge(self, asked: Retelling) -> Proposed? {
  if @is_busy() or asked.story == @story { return none }
  story = asked.story + [Happening.amendment]
  (before, after) = (retell(@story) else panic("that's what happened"), try retell(story))
  changes = everyone.map(i => after.weights[i] - @weights[i])
  (was, right) = asked.entry else return Proposed { story, changes, credited: [] }
  if not @is_old(was.origin) { return none }
  if [was.grower, right.grower].any(i => after.oversold[i] > before.oversold[i]) { return none }
  Proposed { story, changes, credited: everyone.filter(i => right.change(i) > was.change(i)) }
}

fn Model.amend(edit self, store: Village, mistake: Mistake) {
  asked = @retelling(store, mistake) else return
  proposed = @judge(asked)
  (buyer, price) = deal_for(:added(@amendments + 1, 0))
  expect (proposed is none) == is_refused(() => { _ = store.propose(asked.request, buyer, price) })
  if proposed is none { return }
  @proposed = proposed
  @amendments += 1
  @move_on(:open, :weighed)
}

fn Model.make_changes(edit self) {
  proposed = @proposed.take() else panic("one is waiting")
  since = @story.filter(it => it is :entry(told) and not @is_old(told.origin))
  @story = proposed.story + since
  @move_on(:weighed, :settled)

  // The losses are written before the gains.
  for grower in everyone.sorted_by(i => proposed.changes[i]) {
    change = proposed.changes[grower]
    if change != 0 { @write(Slip { grower, change, stage: :settled }) }
  }
}

fn Model.strike_out(edit self, store: Village, number: Int) {
  may_strike = @slips.get(number - 1) is some(slip)
    and slip.stage is :open
    and slip.change <= @free(slip.grower)
  expect may_strike != is_refused(() => store.strike_out(number))
  if not may_strike { return }
  @slips[number - 1].stage = :struck_out
  @story.retain(it => not (it is :entry(told) and told.origin == :line(number)))
  struck = copy @slips[number - 1]
  @write(Slip { grower: struck.grower, change: -struck.change, stage: :settled })
}

fn Model.start_weighing(edit self, store: Village) {
  may_start = not @is_busy() and @weights.sum() > 0
  expect may_start != is_refused(() => store.weigh([]))
  if may_start { @is_weighing = true }
}

fn Model.finish_weighing(edit self, store: Village, found: Int) {
  if found > 0 { store.add_load(Kg.units(found)) }

  // Late sales may have emptied the book.
  expect (@weights.sum() == 0) == is_refused(() => { _ = store.juma.finish() })
  if @weights.sum() == 0 { return }
  shares = shares_by_hand(@weights, @weights.sum() - found)
  @waiting = everyone.filter(i => @weights[i] > 0).map(i => (i, shares[i]))
  @move_on(:open, :weighed)
  @is_weighing = false
  @reweighings += 1
  @story.push(:found(@reweighings, found))
}

fn Model.compare(self, store: Village) {
  weights = @weights.map(weight => "{Kg.units(weight)}").join(" + ")
  expect store.weights() == "{weights} = {Kg.units(@weights.sum())}"
}

// Each grower has what she would if the book had been kept as the story is now told.
fn Model.compare_statements(self, store: Village) {
  if @waiting is not none { return }
  retold = retell(@story) else panic("that's what happened")
  for i, grower in growers_of(store) {
    statement = grower.statement()
    sums = statement.totals
    changes = @story.map(it => if it is :entry(told) { told.change(i) } else { 0 })
    expect statement.weight.units == retold.weights[i] and sums.weight() == statement.weight
    expect statement.held_back.units == @weights[i] - @free(i)
    expect sums.delivered.units == changes.sum(change => max(change, 0))
    expect sums.sold.units == changes.sum(change => max(-change, 0))
    expect sums.oversold.units == retold.oversold[i] and sums.borne.units == retold.borne[i]
    expect sums.lost == statement.effects.sum(effect => match effect.reworked {
      some(share) => share.loss - share.borne
      none => effect.share.loss
    })
  }
}

const names: List<Text> = ["asha", "bimkubwa", "zuhura"]

// No word of a search here is part of any name or buyer but its own.
fn answers(search: Str, grower: Grower, buyer: Str) -> Bool {
  search.words().list().all(word => word == names[grower] or word == buyer)
}

// A reader who isn't one of the growers is the storekeeper.
fn Model.may_see_deals(self, reader: Grower?, seller: Grower) -> Bool {
  reader is none or reader == seller or reader == @chair
}

fn Model.lines_found(self, reader: Grower?, search: Str) -> List<Int> {
  var found = List<Int>()
  for i, slip in reverse @slips {
    var right = slip.grower
    for happening in @story {
      if happening is :entry(told) and told.origin == :line(i + 1) { right = told.grower }
    }

    buyer = if @may_see_deals(reader, right) { slip.buyer } else { "" }
    if answers(search, slip.grower, buyer) or answers(search, right, buyer) { found.push(i + 1) }
  }

  found
}

data Counted { has_a_line: Bool, weight: Int, proceeds: Int }

fn Model.sales_found(self, reader: Grower?, search: Str) -> List<Counted> {
  var found = List<Counted>()
  for happening in @story {
    :entry(told) = happening else continue
    if told.is_delivery or told.weight == 0 { continue }
    (buyer, price) = if @may_see_deals(reader, told.grower) {
      deal_for(told.origin)
    } else {
      ("", none)
    }

    if not answers(search, told.grower, buyer) { continue }
    proceeds = (told.weight * (price else 0) + 50) / 100
    found.push(Counted { has_a_line: told.origin is :line(_), weight: told.weight, proceeds })
  }

  found
}

fn added_up(sales: [Counted]) -> (Int, Int, Int)? {
  if sales.is_empty() { return none }
  (sales.size, sales.sum(it => it.weight), sales.sum(it => it.proceeds))
}

// The whole run takes less than a day.
fn Model.compare_searches(self, store: Village, reader: Grower?) {
  growers = growers_of(store)
  client = if reader is some(i) { copy growers[i].client } else { copy store.juma.client }
  for i, search in names + ["Zanea", "Pwani", "Zanea asha"] {
    (query, lines) = (Query { search, page_size: 100 }, @lines_found(reader, search))
    page = client.send(Server.browsing.find(query))
    expect page.total == lines.size
      and page.rows.map(row => row.number) == lines[..min(lines.size, 100)]

    (sums, sales) = (client.send(Server.browsing.sum(query)), @sales_found(reader, search))
    (in_all, today) = (sums?.in_all, sums?.today)
    expect in_all.map(it => (it.count, it.weight.units, it.proceeds)) == added_up(sales)
    expect today.map(it => (it.count, it.weight.units, it.proceeds))
      == added_up(sales.filter(it => it.has_a_line))
    expect (in_all?.forgotten else 0) == sales.count(it => not it.has_a_line)

    grower = growers.get(i) else continue
    statement = client.send(Server.statements.of(grower.id))
    expect statement.totals.sold == (in_all?.weight else 0)
    expect statement.proceeds == (in_all?.proceeds else 0)
  }
}

fn new_model(store: Village, chair: Grower?) -> Model {
  if chair is some(i) { change_role(growers_of(store)[i], :grower, :chair) }
  Model { chair }
}

test "the server agrees with a book that's kept by hand" (
  events: List<Event>,
  chair: Grower?,
  reader: Grower?,
) with scenarios {
  set_time_limit(5m)
  play(() => {
    store = village()
    var model = new_model(store, chair)
    for event in events {
      model.follow(store, event)
      model.compare(store)
    }

    model.compare_statements(store)
    model.compare_searches(store, reader)
  })
}

// Events that are drawn one by one seldom get as far as a second amendment. Each round has a
// delivery, a sale, perhaps a reweighing, and an amendment, with one more event while that waits.
data Round {
  delivery: (Grower, Hundredths),
  sale: (Grower, Percent),
  dried: Percent?,
  mistake: Mistake,
  meanwhile: Event,
}

fn Round.events(self) -> List<Event> {
  var events: List<Event> = [:deliver(@delivery.0, @delivery.1), :sell(@sale.0, 100 - @sale.1)]
  if @dried is some(percent) { events.push(:reweigh(100 - percent)) }
  events
    + everyone.map(i => Event.witness(i))
    + [Event.amend(@mistake), @meanwhile]
    + everyone.map(i => Event.witness_amendment(i))
}

type Rounds = List<Round> where it.size <= 10

test "the server agrees with the hand-kept book through one amendment after another" (
  rounds: Rounds,
  chair: Grower?,
  reader: Grower?,
) with scenarios {
  set_time_limit(5m)
  play(() => {
    store = village()
    var model = new_model(store, chair)
    start: List<Event> = [
      :deliver(0, 3_001), :deliver(1, 3_001), :deliver(2, 997), :reweigh(70), :witness(0),
    ]
    for event in start { model.follow(store, event) }
    for round in rounds {
      for event in round.events() { model.follow(store, event) }
      model.compare(store)
      model.compare_statements(store)
    }

    model.compare_searches(store, reader)
  })
}

// Those rounds seldom leave anyone oversold. Here one grower sells all that she has before each
// amendment, which finds that the first reweighing's figure was too high.
data Rush { seller: Grower, before: Event, delivery: (Grower, Hundredths), lower_by: Lowering }

type Lowering = Int where 1 <= it <= 15
type Rushes = List<Rush> where it.size <= 4

test "the server agrees with the hand-kept book on who bears what was oversold" (rushes: Rushes)
    with scenarios {
  set_time_limit(5m)
  play(() => {
    store = village()
    var model = new_model(store, none)
    start: List<Event> = [
      :deliver(0, 1_001), :deliver(1, 3_001), :deliver(2, 4_997), :reweigh(90), :witness(0),
    ]
    for event in start { model.follow(store, event) }
    for rush in rushes {
      events: List<Event> = [
        :deliver(rush.delivery.0, rush.delivery.1),
        :sell(rush.seller, 100),
        rush.before,
        :witness(0),
        :amend(:scale(0, 50 - rush.lower_by)),
        :witness_amendment(0),
      ]
      for event in events { model.follow(store, event) }
      model.compare(store)
      model.compare_statements(store)
    }
  })
}
