import calls { Seen }
import server/access_test { Customer }
import server/request_search
import server/scenarios { TestClient, anonymous }
import server/two_worlds
import ./account
import ./amending
import ./corrections
import ./desk
import ./entries
import ./main { play }
import ./people
import ./proposing { Bookmark, Request }
import ./reports
import ./scale
import ./village { Village, version, village }
import ./villagers { Member, added, signed_in }
import ./witnessing

// This finds each export by itself, so a new one that lacks its check fails here.
test "each route refuses those whom it isn't for" with scenarios {
  set_time_limit(5m)
  access_test.run(play, set_up_users, [
    :shared("/_calls/account/use_code"),
    :shared("/_calls/browsing/*"),
    :shared("/book.csv"),
    :shared("/_calls/entries/*"),
    :shared("/_calls/pile/*"),
    :shared("/_calls/statements/of"),
    :shared_reply("/_calls/statements/own"),  // It names each reweighing's witness.
    :shared("/_calls/reports/*"),
    :shared("/_calls/witnessing/witness"),
    :shared("/_calls/witnessing/object"),
    :shared("/_calls/amending/witness"),
    :shared("/_calls/amending/object"),
    :shared("/_calls/amendment_reports/*"),
    :shared("/_calls/scale/tally"),
  ])
}

test "no request breaks a rule, panics or gets a 500" (seed: request_search.Seed) with scenarios {
  set_time_limit(10m)

  // A witness needn't save here, since the next searches are for that.
  elsewhere = deciding_an_amendment + ["POST /_calls/witnessing/witness"]
  request_search.run(play, seed, set_up_users, except: elsewhere)
}

// The search can't follow a reweighing's number from one reply to the next request, so it has to
// begin with one that's waiting.
test "no request breaks a rule while a loss waits for its witness" (seed: request_search.Seed)
    with scenarios {
  set_time_limit(10m)

  // These needn't save here, since the search above reaches them.
  elsewhere = deciding_an_amendment + [
    "POST /_calls/account/change_password",
    "POST /_calls/proposing/propose",
    "POST /_calls/scale/abandon",
    "POST /_calls/scale/finish",
    "POST /_calls/scale/remove_load",
  ]
  request_search.run(play, seed, set_up_waiting_loss, except: elsewhere, requests: 300)
}

const deciding_an_amendment: List<Text> = [
  "POST /_calls/amending/object",
  "POST /_calls/amending/withdraw",
  "POST /_calls/amending/witness",
]

test "no request breaks a rule while an amendment waits for its witness" (seed: request_search.Seed)
    with scenarios {
  set_time_limit(10m)

  // These needn't save here, since the searches above reach them.
  elsewhere = [
    "POST /_calls/account/change_password",
    "POST /_calls/scale/abandon",
    "POST /_calls/scale/finish",
    "POST /_calls/scale/remove_load",
    "POST /_calls/witnessing/object",
    "POST /_calls/witnessing/withdraw",
    "POST /_calls/witnessing/witness",
  ]
  request_search.run(play, seed, set_up_waiting_amendment, except: elsewhere, requests: 300)
}

// The first test lets a `:shared` route send anything. This one plays a scene twice, changing only
// a secret, and fails if any route then sends an outsider something different.
test "only the chair can tell what someone's phone number is" with scenarios {
  set_time_limit(5m)
  two_worlds.run(play, worlds => {
    (chair, asha, keeper) = (signed_in("chair"), added("Asha"), added("Juma", :storekeeper))
    _ = worlds.secretly_either(
      owner: chair,
      outsiders: [asha.client, keeper.client, anonymous()],
      () => chair.post_call(Server.people.add("Zuhura", "0777111111", :grower)),
      () => chair.post_call(Server.people.add("Zuhura", "0777222222", :grower)),
    )

    work_in_the_store(keeper, asha)
    try_to_propose(asha.client)
    change_password(asha.client)
  })
}

test "another grower can't tell who bought someone's seaweed, or for how much" with scenarios {
  set_time_limit(5m)
  is_at_the_scale = each(false, true)
  two_worlds.run(play, worlds => {
    store = village()
    store.deliver(store.asha, 10)
    keeper = store.juma.client
    if is_at_the_scale { store.weigh([4.5]) }
    _ = worlds.secretly_either(
      owner: keeper,
      outsiders: [store.zuhura.client, anonymous()],
      () => keeper.post_call(Server.desk.sell(store.asha.id, 5, "Zanea", 800, is_at_the_scale)),
      () => keeper.post_call(Server.desk.sell(store.asha.id, 5, "Birr", 650, is_at_the_scale)),
    )

    if is_at_the_scale { store.zuhura.witness(store.juma.finish()) }
    try_the_scale(store)
    store.zuhura.witness(store.reweigh([4]))
    try_to_propose(store.zuhura.client)
    change_password(store.zuhura.client)
  })
}

test "another grower can't tell the buyer or price of a sale that an amendment adds or moves"
    with scenarios {
  set_time_limit(5m)
  two_worlds.run(play, worlds => {
    store = village()
    for grower in [copy store.asha, copy store.bimkubwa] { store.deliver(grower, 10) }
    store.find(9)
    (keeper, request) =
      (copy store.juma.client, Request.forgotten(1, :sale, version(store.asha, 5)))
    seen = store.juma.look_at(request)
    _ = worlds.secretly_either(
      owner: keeper,
      outsiders: [store.zuhura.client, anonymous()],
      () => keeper.post_call(Server.proposing.propose(request, "A slip", seen, "Zanea", 800)),
      () => keeper.post_call(Server.proposing.propose(request, "A slip", seen, "Birr", 650)),
    )

    store.zuhura.client.send(Server.amending.object(1, "I'm not sure"))
    store.zuhura.witness_amendment(1)
    store.amend(:entry(:added(1, 1), version(store.bimkubwa, 5)))
    store.withdraw_amendment(store.propose(:entry(:added(1, 1), version(store.zuhura, 0))))
    try_the_scale(store)
    dispute_a_reweighing(store)
    try_to_propose(store.zuhura.client)
    change_password(store.zuhura.client)
  })
}

// `two_worlds` can't find arguments for these calls by itself, so the scenes make them.
fn change_password(client: TestClient) {
  client.send(Server.account.change_password("a-password", "another-password"))
}

fn try_to_propose(outsider: TestClient) {
  seen = Seen.of(Bookmark { lines: 0, amendments: 0 })
  expect outsider.send(Server.proposing.propose(:scale(1, 1), "A slip", seen)) fails _
}

fn dispute_a_reweighing(store: Village) {
  (outsider, number) = (copy store.zuhura.client, store.reweigh([4]))
  outsider.send(Server.witnessing.object(number, "A sack was missed"))
  expect outsider.send(Server.witnessing.withdraw(number, "No")) fails _
  store.withdraw(number)
}

fn try_the_scale(store: Village) {
  store.weigh([4])
  (outsider, seen) = (copy store.zuhura.client, store.tally())
  expect outsider.send(Server.scale.add_load(seen.id, 1)) fails _
  expect outsider.send(Server.scale.remove_load(seen.id, seen.loads[0].id)) fails _
  expect outsider.send(Server.scale.finish(Seen.of(seen))) fails _
  expect outsider.send(Server.scale.abandon(Seen.of(seen))) fails _
  store.juma.give_up()
}

const only_for_the_storekeeper = "/_calls/desk/* /_calls/corrections/* /_calls/proposing/* /_calls/amending/withdraw /_calls/witnessing/withdraw /_calls/scale/* except /_calls/scale/tally"

// This is called for each of two growers, on one server.
fn set_up_users(name: Str) -> Customer {
  (grower, signed_out, chair) = (added(name), added("old-{name}").client, signed_in("chair"))
  expect signed_out.post("/_calls/sign_out", "").status() == 204
  (keeper, leaver) = (added("keeper-{name}", :storekeeper), added("left-{name}", :chair))
  work_in_the_store(keeper, grower)
  Customer {
    people: [grower.client],
    staff: [copy chair, copy keeper.client],
    staff_only: ["/_calls/people/*", only_for_the_storekeeper],
    refused: [
      (signed_out, "/_calls/account/me"),
      (keeper.client, "/_calls/people/*"),
      (copy chair, only_for_the_storekeeper),
    ],
    leavers: [(leaver.client, chair.new_call(Server.people.set_blocked(leaver.id, true)))],
  }
}

// Both growers share one store, so the second begins by witnessing what the first left waiting.
fn set_up_waiting_loss(name: Str) -> Customer {
  (grower, keeper) = (added(name), added("keeper-{name}", :storekeeper))
  if keeper.client.send(Server.reports.activity()) is :waiting(number, _) { grower.witness(number) }
  keeper.client.send(Server.desk.deliver(grower.id, 3))
  grower.witness(keeper.reweigh([1]))
  keeper.client.send(Server.desk.deliver(grower.id, 3))
  _ = keeper.reweigh([1])
  keeper.client.send(Server.desk.sell(grower.id, 0.5, "", 800))
  keeper.client.send(
    Server.corrections.strike_out(keeper.client.send(Server.entries.latest())[0].number, "A slip")
  )
  keeper.client.send(Server.desk.deliver(grower.id, 2))
  Customer { people: [grower.client, keeper.client, signed_in("chair")] }
}

fn set_up_waiting_amendment(name: Str) -> Customer {
  (grower, keeper) = (added(name), added("keeper-{name}", :storekeeper))
  if keeper.client.send(Server.reports.activity()) is :amending(number, _) {
    grower.witness_amendment(number)
  }

  keeper.client.send(Server.desk.deliver(grower.id, 3))
  reweighing = keeper.reweigh([1])
  grower.witness(reweighing)
  keeper.client.send(Server.desk.deliver(grower.id, 3))
  _ = keeper.propose(:scale(reweighing, 0.5))
  keeper.client.send(Server.desk.sell(grower.id, 0.5, "", 800))
  keeper.client.send(Server.desk.deliver(grower.id, 2))
  Customer { people: [grower.client, keeper.client, signed_in("chair")] }
}

// Passes through each stage of a reweighing and an amendment, so that the tests above can find
// their way to it.
fn work_in_the_store(keeper: Member, grower: Member) {
  keeper.client.send(Server.desk.deliver(grower.id, 3))
  keeper.client.send(Server.desk.sell(grower.id, 1, "", 800))
  keeper.weigh([1])
  keeper.client.send(Server.scale.remove_load(keeper.tally().id, keeper.tally().loads[0].id))
  keeper.give_up()
  disputed = keeper.reweigh([1])
  grower.client.send(Server.witnessing.object(disputed, "A sack was missed"))
  keeper.client.send(Server.witnessing.withdraw(disputed, "So it was"))
  reweighing = keeper.reweigh([1])
  grower.witness(reweighing)

  // The access test skips what only works once, if a later reply names the grower. With another
  // reweighing after it, this one's figure affects nobody, so its preview names nobody.
  grower.witness(keeper.reweigh([1]))
  doubted = keeper.propose(:scale(reweighing, 2))
  grower.client.send(Server.amending.object(doubted, "It was less"))
  keeper.client.send(Server.amending.withdraw(doubted, "So it was"))
  grower.witness_amendment(keeper.propose(:scale(reweighing, 1.5)))
}
