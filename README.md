# The Shrinking Seaweed Pile

A store book for seaweed growers in Zanzibar, who keep their dried harvest in one pile while they wait for a buyer. The pile gets lighter as it dries, and the book shares each loss among the growers whose seaweed was in it. It's made for phones, in English and Swahili. No native speaker has checked the Swahili yet.

- **The storekeeper** records deliveries and sales, strikes out mistakes, and reweighs the pile a load at a time. If a mistake is too old to strike out, she proposes an amendment.
- **A grower** sees her weight and how each reweighing changed it. She can follow a weighing, see what was recorded during it, and witness it or object. She does the same for an amendment.
- **The chair** adds people, and hands each a code to choose a password with. Nobody needs email. So a chair could sign in as someone else, even the storekeeper or another chair, and has to be someone whom the growers trust. Blocking her, or taking the role away, ends her unused codes. It doesn't undo a code that she has already used, so give a new code to anyone whose password she may know, and block anyone whom she made up.

NOTES.md has the rules, and the open questions about the brief.

## Adding up sales
Search the book by a grower's name, a buyer's or both, as in "asha zanea". Above the lines are the number, weight and proceeds of the sales that match, in all and for today, as the amended book has them. Until the sum for those words has come, there are no figures, and the page says that it's waiting.

Buyers and prices stay private. So a buyer's name only finds a grower her own sales, and her sum says how many others it has no proceeds for. The storekeeper and the chair get every sale.

## Amending an old mistake
The storekeeper starts from the line in the book, or from a witnessed reweighing for a forgotten entry or a wrong figure on the scale. She sees what it would do to each grower before she proposes it. The whole book is then reworked as if it had been right all along, and the weights change once a grower has witnessed that. The old lines and figures stay, marked with a link. Every amendment is listed under Book. Someone whom it credits, or who weighed the figure that it amends, can object to it but can't witness it.

A grower may turn out to have sold more than she really had. She's put at zero, and the amount is borne by seaweed that has stayed in the store since the reweighing before. Each grower's stake in that is the least that she has had since then. If too little has stayed, the amendment is refused, with the amount that can't be covered. The amendment shows who oversold and who bore it, but the app doesn't record their settling it in money.

**A delivery is only safe from that until its first witnessed reweighing.** Once it has been through one, it can bear what's oversold afterwards, even if the mistake was older than the delivery.

**An amendment can't add to what a grower whose own entry it changes has oversold.** Say that a delivery was written under Asha's name by mistake, and she has sold it. Moving it to Bi is refused, with the amount, so that the others don't bear it. First strike out or amend her sale, so that she has sold no more than was hers. If she really did sell it all, the book can't be put exactly right, and the two have to settle the rest in money.

## Starting it
    CHAIR_LOGIN=chair CHAIR_PASSWORD=a-long-password stet run --watch

Open http://127.0.0.1:8081, sign in as the chair, and add a storekeeper and some growers under People. That and `stet test` need Node 22.15 or later.

The server is in src/. Start at state.stet for the data, rules.stet for what every change has to follow, shares.stet for the division, reworking.stet for what an amendment does, stops.stet for who bears what's oversold, and browsing.stet for the search. The page is in site/, with its Swahili in site/catalogs/sw.json.

## Data from an earlier build
- **A code whose maker wasn't saved doesn't work,** since it may be a former chair's. So after upgrading, a chair has to make a new code for anyone who hadn't used hers yet.
- **A reweighing whose start wasn't saved lists every line that could be from its weighing.** That's the unbroken run of corrections and entries marked "before the weighing" that leads up to its finish, back as far as the reweighing before. So it may include a correction from just before it began, or an entry from a weighing that was given up. A weighing that's under way during the upgrade has its starting time, and goes by that.
- **An amendment from the old rule for overselling stands until the next one is witnessed.** That rule had late deliveries bear a part. The next amendment reworks the whole book by today's, so its effect includes giving that back. If too little had stayed to cover the old one, later deliveries still bear the rest, since the seaweed isn't there. An amendment that's waiting during the upgrade has to be withdrawn and proposed again, unless today's rule gives the same.
- A book from an earlier build can be amended as it is. An amendment that was witnessed by someone who weighed its figure stands, but she can't witness one that's still waiting.
- The first start after an upgrade checks every grower's weight against the whole book. That took 4 s for ten years of 200 growers, but 4 minutes for a year of 1,500. Later starts don't repeat it.
- An earlier build can't open what this one saves, so take a backup before upgrading.

## What's proved
These are proved of every change that the server can make, and are tested again as each is saved.

The book:
- The growers' weights add up to the store's total, and each is the sum of that grower's lines.
- No line is changed or removed, and a new one is numbered after all the old ones.
- A correction undoes exactly one delivery or sale. That line wasn't struck out already, and no reweighing or amendment was worked out from it, unless that was withdrawn.
- Only a storekeeper writes a delivery, a sale or a correction, or records or withdraws a reweighing or an amendment, and she does so in her own name.
- A line, a weighing, a reweighing, an amendment, a witness and a withdrawal are dated by the server's clock as they're recorded.
- A sale's buyer and price never change, and are kept under the grower whom it was first written or proposed for. That they're saved as they were typed is only tested.
- Only one weighing, waiting reweighing or waiting amendment is open at a time.
- Nobody sells her share of a loss that's waiting for a witness, or what a waiting amendment would take from her.

Reweighings:
- While the pile is on the scale, a delivery or a sale is only saved with the storekeeper's word that it happened before the weighing began.
- A reweighing has exactly the loads that were on the scale, and no load is carried over to another weighing.
- A reweighing keeps where the book stood at its weighing's start, and at its finish.
- A reweighing's shares go by what each grower had when it was recorded. Witnessing takes just those shares, so a later delivery bears none of the loss then. An amendment can share that loss afresh, which this proof doesn't cover.
- A loss is taken only as its reweighing is witnessed, which happens at most once.
- The witness isn't a storekeeper, or anyone who started that weighing, changed its loads or finished it. A chair needs an earlier delivery that's still hers, after any corrections and witnessed amendments.
- Only someone who could witness a reweighing objects to it. An objection is never changed or removed.

Amendments:
- An amendment's changes start from the weights as they were when it was proposed, and stay fixed.
- It moves no weight and reworks no reweighing until it's witnessed, which happens at most once. Each weight then moves by just its change.
- Its witness isn't a storekeeper, its proposer, or a grower whom it credits with more delivered or less sold. She may still gain weight by it. If it amends a reweighing's figure, she didn't start that weighing, change its loads or finish it. A chair needs a delivery, as above.
- Whoever objects to it could witness it, is credited by it or weighed its figure, and isn't a storekeeper or its proposer.

These are proved of the functions that do the work.

Sharing a loss:
- A loss divides into shares that add up to it exactly, each within 0.01 kg of its proportion.
- When an amendment divides a loss afresh, the shares leave just what's in the store, and nobody with less than nothing. The others bear just what was oversold. What dried away is shared by what each then has left, to within 0.01 kg.
- If enough seaweed has stayed since the last reweighing, nobody bears more of what's oversold than she has of that. Each part is within 0.01 kg of her stake's proportion, unless an earlier stop since that reweighing has left someone with less old seaweed than her stake. Following each grower's stake through the book, and refusing an amendment when too little has stayed, are only tested.

Requests:
- A storekeeper's delivery or sale for a member is accepted, unless it's mistimed for a weighing, sells more than is free or overfills the store. It moves that grower's weight by just what was entered, and nobody else's.
- Her load is accepted during its weighing, and adds just its weight to the scale.
- A grower who had no part in a weighing can witness it while it waits, so long as everyone with a share is a member who still has that much.
- A witness, a withdrawal or a correction that's accepted takes effect, on the reweighing, amendment or line that was asked for. Proposing an amendment changes no line, weight or reweighing.

What people are sent:
- A reweighing comes with each line that was written between its start and its finish, once, with that line's grower and change, and with no other line.
- A search finds every line that was written for a grower whose name has all the words. The filter, the pages, and finding a line by its buyer or its amended grower are only tested.
- A search's sum starts from a list that has each sale's line, and no sale twice. It adds up the number and weight of the sales that it's given correctly. Which sales those are, what each weighs, that a struck-out one doesn't count, the proceeds and today's figures are only tested.
- A grower learns nothing of another's buyer or price from a statement, a reweighing, an amendment, the list of amendments, the book's search, its sum or the latest entries, even by a refusal. That covers a forgotten sale, and one that a witnessed amendment has moved from her to someone else.

### Where the proofs stop
- **That an amendment's changes are right is only tested.** Only the division of each loss is proved. Going through the book again, and giving each grower her new shares, isn't. Nor is looking up what an entry said before, which decides whom the amendment credits.
- They take the store, the sign-in and the clock on trust, and say nothing of a call that panics. That saves nothing.
- They cover this build's changes. Of rows that another build saved, a start only tests the sums, the lines' numbers and whose each price is. If that build didn't save who worked the scale, only whoever finishes the weighing is known. If it didn't save where a weighing began, working that out is only tested.
- They go a reweighing at a time. If one is withdrawn, nothing is held back any more, and the next one shares all that it finds among those who are in the pile by then.
- They go by accounts and their roles at the time. The app can't know whether a witness really watched, or whether the storekeeper was right to say that a delivery came before the weighing. Nor can it know that she recorded each one before she finished.
- The proof about prices leaves out how long a reply takes, and the other routes. Any route has to get a price through one of three functions, which are proved to hide it from other growers. But a new route could compare a price with a guess, which only a test would notice.

## What's checked as it runs
- Only a chair gives or changes a name, and no name is removed. This isn't proved, since the prover doesn't know whose change adds the first chair.
- A code is saved under the chair who made it, and none is left on record for someone who is blocked or no longer a chair.
- A reweighing's loads add up to what it found, and its shares to the pile and the loss, in proportion. That's checked as each is recorded.
- The totals that an amendment saves for a grower add up to her reworked weight. That's checked as each is proposed.

## What's only tested
- That a proper correction, withdrawal, objection or chair's witness is accepted, and that a weighing can be started, finished or given up. One test compares the server with a book kept by hand, through generated events.
- That a witnessed amendment leaves each grower with what reworking the whole book gives her, that her totals and proceeds follow, and that just the right amendments and witnesses are refused. For the weights, the totals and the refusals, the book that's kept by hand retells its whole story at each of a run of generated amendments.
- That a delivery bears nothing that's oversold before its first witnessed reweighing, through generated sales and amendments. That an earlier build's amendment blocks no other, and isn't witnessed if it's out of date, is tested by examples.
- That a search finds just the right lines, and that its sum is right and agrees with the growers' statements. The book that's kept by hand checks both at the end of each generated run, as a storekeeper, a chair or a grower.
- That a request is refused in words, and not by a panic or a broken rule. Three searches send generated requests, one while a loss waits for its witness and one while an amendment does.
- That only the chair manages people, that visitors see nothing, that no route gives away a price or a phone number, and that a grower does see her own prices.
- That a former chair's codes are refused, and that nobody else's code or password is touched. One test follows generated changes to the accounts.
- That two names which read the same are refused, and that a phone number is one login however it's written. Letters from other alphabets that look like ours count as different.
- Stale screens, lost replies, people acting at once, and restarts. test/busy_store.py runs a year with 200 growers through the built server, amends its first line and searches it by buyer.
- That extra spaces don't change which grower is picked, that a sum belongs to the search on the screen, that saving a person drops no change, and that a percentage is right to three figures. Each has a test with generated cases.
- Every screen, figure and chart, and the printed statement, which is only tried in Chromium. Nothing about the page is proved.

## Stet's parts
The page uses Stet's look, icons, avatar, data_table, dialog, toasts, tabs and combobox. It has no use for the others. The chart is drawn by hand, since there's no part for one.

## Putting it online
Run `stet release --verify --target x86_64-linux-gnu` and then `stet deploy docker`, which adds a Dockerfile and out/backup. Ship everything in out/, and give it these settings. `stet doc DEPLOY BACKUPS` has the rest.
- HOST=0.0.0.0 serves other machines, and PORT is 8080 by default. HOSTS lists the names that people call it by, separated by commas. The server refuses any other, apart from an address or a local name such as localhost.
- STET_BEHIND_PROXY=https says that a proxy in front of it handles TLS. With no proxy, as on a local network, set it to `none`. Passwords and cookies then travel unencrypted.
- DATA is the folder that it saves in, which has to be on a disk that lasts. After the first start, set DATA_THERE=1, so that it won't start empty if that disk is missing. Back it up with `out/backup --from FOLDER --to NEW_FOLDER`, and never with cp.
- CHAIR_LOGIN and CHAIR_PASSWORD add the first chair. If no chair can sign in, a new CHAIR_LOGIN adds another. Chairs can demote or block each other.
