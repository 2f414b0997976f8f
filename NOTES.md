# Notes

## Open questions
- **Who bears what the stakes can't cover, in a book that was amended under the old rule?** Such an amendment mustn't block the next, but the seaweed really is missing, and rules 1 and 2 leave nowhere else to put it. So today the stakes bear all that they can, and the rest is split by what each grower then has left, which is seaweed that came after the reweighing. That's the one exception to rule 23. No new amendment can add to it.
- **What's a grower's stake once she has already borne something since the last reweighing?** That takes two stops with overselling and no reweighing between them. Say that Bi has 50, delivers 60 and bears 40. The least that she has had is still 50, but only 10 of it is left, so bearing more than 10 would break rule 23. Today the split goes by the stakes as the ticket gives them, unless that would take more from someone than she has left of what stayed. Then it goes by what each has left of that, and any more counts as not covered.

### Settled by the owner
- A mistake that's too old to strike out is mended by an amendment, which reworks the whole book and needs a witness of its own.
- A weighing that's given up or withdrawn found nothing, so the next one shares all that it finds. Before the storekeeper withdraws one, she's told that the held-back shares can then be sold, and that deliveries made since will share the next loss.
- A serving chair is trusted, and needs no second person's approval.
- A grower may witness without ever having delivered. A chair needs a delivery of her own that was recorded before the reweighing and isn't struck out.
- Deliveries need no witness.
- A pile that's heavier than the book is refused, even by 0.01 kg.
- "That day" means the order of events. A loss is shared by what each grower had in the pile that was weighed, so seaweed that arrives later that day bears none of it.
- Every member sees every weight. Buyers and prices are private.
- Someone whom an amendment credits, or who weighed the figure that it amends, may object to it but can't witness it. Amendments that were witnessed before that rule stand.
- A buyer's name finds a grower only her own sales, and her sum leaves out other people's proceeds.
- A chair who has never delivered may object to an amendment that credits her, or whose figure she weighed.
- The other questions in REVIEWS.md stay as built, but for who bears what's oversold.

## Rules that must always hold
The weights
1. The growers' weights add up exactly to the store's total.
2. A grower's weight is exactly what her lines in the book add up to, and is never below zero.
3. A line in the book is never changed or removed. A new line takes the next number. A mistake is struck out by a new line, once, and never while a reweighing or an amendment that was worked out from it stands.

The losses

4. The shares of a loss add up exactly to that loss, and each is in proportion to what the grower had, to within 0.01 kg. In a reworked book, that's what she had left after bearing anything that was oversold.
5. A delivery never bears a loss that was found before it arrived, even if that loss is witnessed later. While the pile is on the scale, a delivery or a sale is only recorded if the storekeeper says that it happened before the weighing began, and its line keeps that she said so.
6. Nobody escapes her share of a loss by selling while it waits for a witness.
7. A reweighing counts only after a grower other than the storekeeper has witnessed it, and then it counts once.
8. A reweighing has exactly the loads that were on the scale when its weighing ended. Its figures never change, and one that has been witnessed or withdrawn stays so.
9. A reweighing shows every entry that was recorded while its pile was on the scale, and no other.

The people

10. Only a storekeeper records deliveries, sales and reweighings, strikes out mistakes, and proposes and withdraws amendments.
11. Only the chair adds people, names them and gives out roles. The chair can't write in the book.
12. A visitor sees nothing of the book.
13. A sale's buyer and price are seen only by its grower, the storekeeper and the chair. Once an amendment that moves a sale is witnessed, its grower is the one whom it was moved to. Nobody else can learn them from a search or its sum.
14. A code works only if the chair who made it has been a chair, and not blocked, ever since.

| Who | May see | May do |
|-|-|-|
| A grower | Every weight, reweighing and amendment, and her own buyers and prices | Witness a reweighing or an amendment, or object to one |
| The storekeeper | The whole book | Record, strike out, reweigh and propose amendments. She may keep seaweed of her own in the store, but never witnesses |
| The chair | The whole book, and everyone's sign-in names | Add people and give out roles. She may witness only if she had delivered seaweed herself before the reweighing or the amendment was recorded, and that delivery wasn't struck out. That goes by the book as witnessed amendments have left it |

The dates

15. A line, a weighing, a reweighing, an amendment, a witness and a withdrawal are each dated when they're recorded, and can't be backdated.

The amendments

16. After an amendment is witnessed, every grower has just what reworking the whole book gives her. Unless someone oversold, that's what she'd have if the mistake had never been made.
17. An amendment moves no weight until it's witnessed, counts once, and changes no old line or figure. Each grower's change is fixed when it's proposed, and what she stands to lose can't be sold while it waits.
18. An amendment's witness is someone who could witness a reweighing, but not its proposer, nor a grower whom it credits with more delivered or less sold. Nobody witnesses an amendment of a figure that she weighed herself, by starting that weighing, changing its loads or finishing it.
19. Only one weighing, waiting reweighing or waiting amendment is open at a time.
20. A grower's totals add up to her weight: what she delivered, less what she sold and what dried away, plus what she oversold, less what she bore for others.

The search

21. A search's sum counts no sale twice, and agrees with the growers' statements as the same reader sees them.
22. A search finds every line whose grower, as it was written, has all the words in her name.

What's oversold

23. A delivery bears nothing that anyone oversold until it has been through a witnessed reweighing. The first open question has the one exception.

The page

24. Extra spaces never change which growers are offered, or which is picked.
25. A sum on the screen belongs to the words and the filter on the screen. Until that sum has come, there are no figures, and the page says that it's awaited.
26. Saving closes a person's dialog only once every change in it is saved.

## Other rules that a user would notice
- Weights are in kilograms, to 0.01 kg. The hundredths that are left over from a split go to the growers whose shares were rounded down the most.
- A percentage has three significant figures, with a half rounded up and no trailing zeros. The sentence that gives a grower her part of a loss says "about" when its figure is rounded.
- Dates are shown in Zanzibar's time.
- A reweighing waits for a witness until it's witnessed or withdrawn, and meanwhile each grower's share of it can't be sold.
- A delivery or a sale that happens while the pile is on the scale waits until the weighing is finished. A mistake can be struck out meanwhile.
- A reweighing's page lists the deliveries, sales and strikings out from its weighing, oldest first, with their net change. The list is open to every member, above the button for witnessing, and stays once the reweighing is witnessed or withdrawn. The question that confirms a witness gives their number and net change. If there were none, neither mentions them.
- Whoever started a weighing, added or removed a load, or finished it can't witness it, even if she's no longer the storekeeper. The reweighing names them all.
- Only someone who could witness a reweighing can object to it, once, while it waits. An objection is shown to everyone and never changes, but doesn't stop another grower from witnessing.
- A delivery or a sale can be struck out until a reweighing is recorded or an amendment is proposed after it. Withdrawing that frees it again. A line that can still be struck out, or that has been, can't be amended.
- An amendment gives the right grower and weight for a delivery or a sale, adds a forgotten one just before a witnessed reweighing, or gives what the scale showed at one. Whatever was amended or added can be amended again. One that changes no entry or figure is refused, but one that changes no weight isn't.
- An entry that's amended to zero never happened, and stays under the grower whom it was under, whoever was chosen. An amendment can't turn a delivery into a sale, or change a buyer or a price. For that, amend it to zero and add a forgotten entry.
- Reworking only judges weights at stops: where each witnessed reweighing finished, and where each witnessed amendment and the new one were proposed. An amendment is refused, naming the first such stop, if the store's total there would be below zero, over the limit or less than the scale found.
- A grower who's below zero at a stop has oversold. She's put at zero, and her deliveries after that stop don't repay it. A weight that dips below zero and recovers between two stops isn't oversold.
- What's oversold at a stop is split in proportion to the stakes, and any drying loss there is then shared by what each has left. A grower's stake is the least that she has had in the reworked book since the last witnessed reweighing before that stop, or zero if that's below zero. Entries that were struck out don't count. So a sale comes out of her newest seaweed first.
- An amendment is refused, with the amount, if it adds to what the stakes can't cover at any stop.
- Amendments that were witnessed under the old rule for overselling stand until the next one, which reworks them by today's. What that alone would do isn't held against the new amendment, either as uncovered or as more oversold.
- An amendment that's still waiting from the old rule can only be witnessed if today's rule accepts it and gives the same figures. Otherwise the witness is told that the storekeeper has to withdraw it and propose it again.
- An amendment is refused if it adds to what a grower whose entry it changes has oversold, over all the stops together. Its page gives what each grower has oversold and borne in the whole book, and what she had oversold before it, so that nothing is settled twice.
- If the book has changed since the storekeeper was shown an amendment's effect, she has to look at it again before she can propose it.
- An amendment is objected to and withdrawn as a reweighing is, except that someone whom it credits, or who weighed its figure, may object too. She's told why she can't witness it. A storekeeper and its proposer can do neither. If deliveries made while it waits leave no room in the store for what it adds, its witness is refused until there is.
- A reweighing, and each line of its loss, is marked as reworked once an amendment has changed any of its figures or shares. The link is to the latest that did. The chart shows an amendment's change on the day that it was witnessed.
- The book's search finds a line if each word is in its grower's name or, for a sale, its buyer's, whatever the capitals and accents. An amended line is also found under the grower whom its last witnessed amendment names, but the words can't be split between the two growers. A sale that's struck out is still found by its buyer, and the line that strikes it out isn't.
- Above the lines are the number, weight and proceeds of the sales that match, over all pages. There's no sum if nothing is typed, no sale counts, or the filter leaves sales out. It follows the book as witnessed amendments have left it, so a sale that was struck out or never happened doesn't count, and an amended one counts under its right grower alone, at its right weight. Each sale's proceeds are rounded to a shilling before they're added, and one without a price adds none.
- The sum is given again for the lines that were written today, if any of them count. An amended sale goes by the day of its line. A forgotten sale counts in all but never for today, and the sum says how many it includes.
- A printed statement has all of the grower's lines, reweighings and amendments, whatever the screen was showing, and no buttons.
- No two people have the same name, so that a delivery can't go to the wrong one. Capitals, the kind or number of spaces, the shape of an apostrophe and characters that can't be seen make no difference.
- A phone number is the same sign-in name however it's spaced or punctuated, and with or without +255 or its first 0.
- When a chair is blocked or loses that role, her unused codes stop for good, even if she's restored, and are refused like any other dead code. Other chairs' codes, and passwords already chosen, are left alone. A chair who is only given a new code herself keeps those that she made.
- A person's name and role are saved together, or neither is. Until then the dialog says which of them isn't saved, and no new code can be made in it.
- A sign-in name can't be changed, even if a phone number was mistyped.
- Nobody is removed. Someone who is blocked can't sign in, but her seaweed stays in the book, bears its share of losses and can be sold.
- A loss of over a fifth of the pile brings a warning, but isn't refused. A weighing with no loads says that the store was found empty.
- The store holds at most 10,000,000 kg. A chart shows the last 180 days.
