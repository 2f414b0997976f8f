// What the server saves, and the rules that it follows. Rows are held in memory, and each change is
// synced to a log on disk before the reply is sent.
import unicode
import server/members
import server/private_rows { Private }
import server/saved_state
import server/store
import ../share/kilograms { Amount, Kg, Weight }
import ../share/versions { Version }
import ./amendments { Amendments, Origin, Proposal, Reworked }
import ./lines { Deal, Line, LineIndexes, Reason }
import ./reweighings { Finding, Reweighing, Weighing }
import ./roles { Role }
import ./rules
import ./spelling

// A form shows the message that follows each `where`.
pub type Name = Text
  where not it.is_blank() and it.char_count() <= 60, "Enter a name of up to 60 characters."

pub data NameIndexes { spelling: store.Index<Text> }

pub NameIndexes is store.Indexes<Text, Name> {
  fn add_keys(edit self, _id: Text, name: Name) { @spelling.add_unique(unicode.name_key(name)) }
}

pub type Names = store.Table<Text, Name, store.InMemory, NameIndexes>

pub type State {
  pub names: store.Table<Text, Name, store.InMemory, NameIndexes> = store.Table(),  // by account
  pub code_makers: store.Table<Text, Text> = store.Table(),  // by whom the unused code is for
  pub lines: store.Table<Int, Line, store.InMemory, LineIndexes> = store.Table(),  // from 1 up
  pub deals: store.Table<Int, Private<Deal>> = store.Table(),  // by the number of a sale's line
  pub weights: store.Table<Text, Weight> = store.Table(),  // by grower
  pub total: Weight = 0,
  pub weighing: Weighing? = none,  // while the pile is on the scale
  pub loads: store.Table<Text, Amount> = store.Table(),  // of that weighing, in order
  pub reweighings: store.Table<Int, Reweighing> = store.Table(),  // from 1 up
  pub objections: store.Table<(Int, Text), Reason> = store.Table(),  // by reweighing and grower
  pub amendments: Amendments = store.Table(),  // from 1 up
  pub amendment_objections: store.Table<(Int, Text), Reason> = store.Table(),
  pub added_deals: store.Table<(Int, Int), Private<Deal>> = store.Table(),  // by the sale's Origin
  pub reworked: store.Table<Int, Reworked> = store.Table(),  // by reweighing, if it has been
}

pub State is store.Tables

pub const database = saved_state.Database<State>.new()

pub const store_options: saved_state.Options = saved_state.Options {
  members: members.Options {
    token_transport: :cookie,
    names: :words,
    top_role: Role.chair.rank(),  // so that a chair who leaves can be removed by another
  },
}

pub fn State.name_of(self, id: Str) -> Name {
  @names.get(id) else panic("everyone is given a name, and nobody is removed")
}

// The rules and the code both call this, `is_struck_out`, `waiting_reweighing`, `waiting_amendment`
// and `held_back`, so only their own claims would notice a mistake in them.
pub fn State.weight_of(self, grower_id: Str) -> Weight {
  claim if @weights.row(grower_id) is some(weight) { result == weight } else { result == 0 }

  @weights.get(grower_id) else 0
}

pub fn State.is_struck_out(self, line: Int) -> Bool {
  claim result == @has_correction_of(line)

  @lines.count_by(it => it.struck_line, line) > 0
}

pub spec fn State.has_correction_of(self, line: Int) -> Bool {
  any number: Int {
    @lines.row(number)?.cause is some(:correction(struck, _)) and struck == line
  }
}

// One that hasn't been struck out or amended.
pub spec fn State.has_written_delivery(self, grower_id: Str, last_line: Int) -> Bool {
  any number: Int {
    @lines.row(number) is some(line)
      and line.grower_id == grower_id
      and line.cause is :delivery
      and number <= last_line
      and not @has_correction_of(number)
      and not amendments.is_amended(@amendments, :line(number))
  }
}

// What a delivery or a sale says today. A forgotten one says nothing until it's witnessed.
pub fn State.as_it_stands(self, origin: Origin) -> Version? {
  amended = amendments.last_of_entry(@amendments, origin)?.1.right
  :line(number) = origin else return amended
  line = try @lines.get(number)
  versions.of_line(line.grower_id, line.change, @is_struck_out(number), amended)
}

// Its owner is the grower whom the sale was first written for.
pub fn State.deal_of(self, sale: Origin) -> Private<Deal>? {
  match sale {
    :line(number) => @deals.get(number)
    :added(amendment, reweighing) => @added_deals.get((amendment, reweighing))
  }
}

// Whose a sale is today, since a witnessed amendment may have moved it.
pub fn State.seller_of(self, sale: Origin) -> Text? {
  first = (try @deal_of(sale)).owner
  amendments.last_of_entry(@amendments, sale)?.1.right.grower_id else first
}

// The reweighing that's waiting for a witness. Only the latest can be.
pub fn State.waiting_reweighing(self) -> Finding? {
  claim if @reweighings.row(@reweighings.size()) is some(row) and row.status is :waiting {
    result == row.finding
  } else {
    result is none
  }

  latest = try @reweighings.get(@reweighings.size())
  if latest.status is :waiting { latest.finding } else { none }
}

// Likewise for an amendment.
pub fn State.waiting_amendment(self) -> Proposal? {
  claim if @amendments.row(@amendments.size()) is some(row) and row.status is :waiting {
    result == row.proposal
  } else {
    result is none
  }

  try @amendments.read(@amendments.size(), row => if row.status is :waiting {
    some(copy row.proposal)
  } else {
    none
  })
}

// Whether the pile is on the scale, or something is waiting for a witness.
pub fn State.is_busy(self) -> Bool {
  @weighing is not none
    or @reweighings.read(@reweighings.size(), row => row.status is :waiting) == true
    or @amendments.read(@amendments.size(), row => row.status is :waiting) == true
}

// The part of a grower's weight that she can't sell, since it may be about to be taken as a loss.
pub fn State.held_back(self, grower_id: Str) -> Kg {
  spec for_a_reweighing = if @waiting_reweighing() is some(finding) {
    finding.shares.filter(share => share.grower_id == grower_id).sum(share => share.loss.units)
  } else {
    0
  }

  spec for_an_amendment = if @waiting_amendment() is some(proposal) {
    proposal.accounts
      .filter(account => account.grower_id == grower_id and account.after < account.before)
      .sum(account => account.before.units - account.after.units)
  } else {
    0
  }

  claim result.units == for_a_reweighing + for_an_amendment

  (@waiting_reweighing()?.loss_of(grower_id) else 0)
    + (@waiting_amendment()?.loss_of(grower_id) else 0)
}

// Returns the ids of those whose names read like this one. It doesn't use a unique index, since an
// earlier build may have saved two such names, and the server still has to start.
pub fn State.people_named(self, name: Str) -> List<Text> {
  wanted = spelling.key(name)
  alike = @names.all().to_list().filter(((_, other)) => spelling.key(other) == wanted)
  alike.map(((id, _)) => copy id)
}

pub State is saved_state.Stored {
  keeps_members = true
  staff_role = Role.chair.rank()  // The lowest rank for an export that takes `Staff`.

  // These run after every change. If one is broken, nothing is saved. A rule that has a
  // `proved require` is also proved of every mutation.
  fn rules(before: State, after: State, edit tx: saved_state.Tx) {
    // A new table won't compile until it's listed here, which is the time to give it a rule.
    State {
      names: _,
      code_makers: _,
      lines: _,
      deals: _,
      weights: _,
      total: _,
      weighing: _,
      loads: _,
      reweighings: _,
      objections: _,
      amendments: _,
      amendment_objections: _,
      added_deals: _,
      reworked: _,
    } = after

    tx.guard_rule("only the chair names people", rules.chair_names_people(before, after, tx))

    serving = rules.code_makers_are_serving(before, after, tx)
    tx.guard_rule("an unused code's maker is still a chair", serving)

    by_storekeeper = rules.storekeeper_writes_lines(before, after, tx)
    kept_writers = tx.keeps_rule("only the storekeeper writes in the book", by_storekeeper)
    proved require kept_writers

    kept_lines = tx.keeps_rule("a line is never changed", rules.lines_stay(before, after))
    proved require kept_lines

    undo = rules.corrections_undo_a_line(before, after)
    kept_corrections = tx.keeps_rule("a correction undoes one delivery or sale exactly", undo)
    proved require kept_corrections

    still_stand = rules.weighed_lines_stand(before, after)
    kept_weighed =
      tx.keeps_rule("a line that a reweighing was worked out from isn't struck out", still_stand)
    proved require kept_weighed

    kept_scale =
      tx.keeps_rule("only the storekeeper weighs", rules.storekeeper_weighs(before, after, tx))
    proved require kept_scale

    nothing_new = rules.weighing_takes_nothing_new(before, after)
    kept_apart = tx.keeps_rule("nothing new joins a pile that's on the scale", nothing_new)
    proved require kept_apart

    of_the_pile = rules.shares_are_of_the_pile(before, after)
    kept_pile =
      tx.keeps_rule("a loss is shared by what was in the pile when it was found", of_the_pile)
    proved require kept_pile

    in_order = rules.reweighings_go_in_order(before, after)
    kept_order = tx.keeps_rule("a reweighing is decided once, and its figures stay", in_order)
    proved require kept_order

    in_a_weighing = rules.loads_belong_to_a_weighing(before, after)
    kept_loads = tx.keeps_rule("a load belongs to one weighing, and isn't altered", in_a_weighing)
    proved require kept_loads

    listed = rules.weighers_are_listed(before, after, tx)
    kept_weighers = tx.keeps_rule("a weighing lists everyone who worked the scale", listed)
    proved require kept_weighers

    from_the_scale = rules.findings_are_from_the_scale(before, after)
    kept_findings =
      tx.keeps_rule("a reweighing has the loads that were on the scale", from_the_scale)
    proved require kept_findings

    by_another = rules.witness_is_another_grower(before, after, tx)
    kept_witness = tx.keeps_rule("a witness is a grower other than the storekeeper", by_another)
    proved require kept_witness

    witnessed = rules.losses_are_witnessed(before, after)
    kept_losses = tx.keeps_rule("a loss is only taken as it's witnessed", witnessed)
    proved require kept_losses

    exact = rules.witness_takes_the_shares(before, after)
    kept_shares =
      tx.keeps_rule("a witnessed reweighing takes each grower's share and no more", exact)
    proved require kept_shares

    covered = rules.waiting_shares_are_covered(before, after)
    kept_cover = tx.keeps_rule("nobody sells her share of a loss that's waiting", covered)
    proved require kept_cover

    dated = rules.entries_are_dated_now(before, after, tx)
    kept_dates = tx.keeps_rule("an entry is dated when it's recorded", dated)
    proved require kept_dates

    started = rules.weighings_keep_their_start(before, after)
    kept_starts = tx.keeps_rule("a weighing keeps where the book stood as it began", started)
    proved require kept_starts

    own = rules.objections_are_own(before, after, tx)
    kept_objections = tx.keeps_rule("an objection is a grower's own, and never changes", own)
    proved require kept_objections

    amended_in_order = rules.amendments_go_in_order(before, after)
    kept_amendments =
      tx.keeps_rule("an amendment is decided once, and its figures stay", amended_in_order)
    proved require kept_amendments

    proposed = rules.storekeeper_proposes(before, after, tx)
    kept_proposers =
      tx.keeps_rule("only the storekeeper proposes or withdraws an amendment", proposed)
    proved require kept_proposers

    of_the_book = rules.proposals_are_of_the_book(before, after)
    kept_book = tx.keeps_rule("an amendment starts from the book as it stands", of_the_book)
    proved require kept_book

    one_open = rules.one_thing_is_open(before, after)
    kept_one_open =
      tx.keeps_rule("one weighing, reweighing or amendment is open at a time", one_open)
    proved require kept_one_open

    stand_amended = rules.reworked_lines_stand(before, after)
    kept_reworked =
      tx.keeps_rule("a line that an amendment was worked out from isn't struck out", stand_amended)
    proved require kept_reworked

    by_a_grower = rules.amendment_witness_is_another_grower(before, after, tx)
    kept_amendment_witness = tx.keeps_rule(
      "an amendment's witness is a grower who didn't propose it or weigh it, and isn't credited",
      by_a_grower,
    )
    proved require kept_amendment_witness

    only_then = rules.amendment_lines_are_witnessed(before, after)
    kept_waiting = tx.keeps_rule("an amendment only moves a weight as it's witnessed", only_then)
    proved require kept_waiting

    changed = rules.witness_makes_the_changes(before, after)
    kept_changes =
      tx.keeps_rule("a witnessed amendment makes each grower's change and no other", changed)
    proved require kept_changes

    by_amendment = rules.reworking_is_witnessed(before, after)
    kept_reworking =
      tx.keeps_rule("a reweighing is only reworked as an amendment is witnessed", by_amendment)
    proved require kept_reworking
  }

  // A new release also tests these on the rows that it starts with.
  fn invariants(before: State, after: State, edit checks: saved_state.Checks) {
    add_up = rules.weights_add_up(before, after)
    kept_total = checks.keeps_rule("the growers' weights add up to the store's total", add_up)
    proved require kept_total

    follow_lines = rules.weights_follow_lines(before, after)
    kept_weights = checks.keeps_rule("a grower's weight is the sum of her lines", follow_lines)
    proved require kept_weights

    numbered = rules.lines_go_in_order(before, after)
    kept_numbers = checks.keeps_rule("a new line is numbered after all the old ones", numbered)
    proved require kept_numbers

    the_sellers = rules.deals_are_the_sellers(before, after)
    kept_deals = checks.keeps_rule("a buyer and a price belong to the grower who sold", the_sellers)
    proved require kept_deals
  }
}
