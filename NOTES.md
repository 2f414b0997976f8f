# Notes

## Rules that must always hold
The weights
1. The growers' weights add up exactly to the store's total.
2. A grower's weight is never below zero. It's exactly what her lines add up to, and what her totals do: what she delivered, less what she sold and what dried away, plus what she oversold, less what she bore for others.
3. A line is never changed or removed, and a new one takes the next number. A delivery or a sale is struck out by a new line, once, and never while a reweighing or an amendment that was recorded after it waits or stands.
4. A line, a weighing, a reweighing, an amendment, a witness and a withdrawal are each dated when they're recorded.

Reweighings and amendments

5. Only one weighing, waiting reweighing or waiting amendment is open at a time.
6. A reweighing or an amendment moves no weight until it's witnessed, and then counts once. Its figures and each grower's change are fixed when it's recorded, and one that has been witnessed or withdrawn stays so. While it waits, nobody can sell what she stands to lose by it.
7. The shares of a loss add up exactly to that loss. Each is in proportion to what the grower had in the pile that was weighed, to within 0.01 kg. In a reworked book, that's what she had left after bearing anything that was oversold.
8. A delivery never bears a loss that was found before it arrived, even earlier that day, and even if that loss is witnessed later. While the pile is on the scale, a delivery or a sale is only recorded if the storekeeper says that it happened before the weighing began, and its line keeps that she said so.
9. A reweighing has exactly the loads that were on the scale when its weighing ended. It shows every entry that was recorded while the pile was on the scale, and no other.
10. An amendment changes no old line or figure. Once it's witnessed, every grower has just what reworking the whole book gives her. Unless someone oversold, that's what she'd have if the mistake had never been made.
11. A delivery bears nothing that anyone oversold until it has been through a witnessed reweighing. The one exception is what an earlier build's amendment left uncovered. There the stakes bear all that they can, and the rest is split by what each grower then has left. No new amendment can add to it.

The people

12. Only a storekeeper records deliveries, sales and reweighings, strikes out mistakes, proposes amendments and withdraws anything. She may keep seaweed of her own in the store.
13. Only a chair adds people, names them and gives out roles, and she can't write in the book.
14. A witness is a grower, even one who has never delivered, or else a chair who had delivered before the reweighing or the amendment was recorded. That delivery has to be hers still, after any striking out and witnessed amendments. A storekeeper never witnesses.
15. Whoever started a weighing, changed its loads or finished it can't witness it, or an amendment of its figure, whatever her role is by then. Nor can anyone witness an amendment that she proposed, or that credits her with more delivered or less sold.
16. A visitor sees nothing of the book. Every member sees every weight, reweighing and amendment, but only a chair sees people's sign-in names.
17. A sale's buyer and price are seen only by its grower, a storekeeper and a chair. Once an amendment that moves a sale is witnessed, its grower is the one whom it was moved to. Nobody else can learn them from a search or its sum.
18. A code works only if the chair who made it has been a chair, and not blocked, ever since.

The search and the page

19. A search finds every line whose grower, as it was written, has all the words in her name. Its sum counts no sale twice, and agrees with the growers' statements as the same reader sees them.
20. A sum on the screen belongs to the words and the filter on the screen. Until it has come, there are no figures, and the page says that it's waiting.
21. Extra spaces never change which growers are offered, or which is picked.
22. A person's name and role are saved together, or neither is, and saving closes her dialog only once they are.

## Other rules that a user would notice
Figures
- Weights are in kilograms, to 0.01 kg. The hundredths that are left over from a split go to the growers whose shares were rounded down the most, and in a tie to whoever was added first.
- A percentage has three significant figures, with a half rounded up and no trailing zeros. The sentence that gives a grower her part of a loss says "about" when its figure is rounded.
- Dates are shown in Zanzibar's time. A chart shows the last 180 days, with an amendment's change on the day that it was witnessed.
- A printed statement has all of the grower's lines, reweighings and amendments, whatever the screen was showing, and no buttons.

Reweighings
- A delivery needs no witness. A mistake can be struck out even while the pile is on the scale.
- A pile that's heavier than the book is refused, even by 0.01 kg. A loss of over a fifth brings a warning, but isn't refused. A weighing with no loads says that the store was found empty.
- A reweighing's page names everyone who worked the scale. Above the button for witnessing, it lists the entries from its weighing, oldest first, with their net change, and the list stays once it's decided. The question that confirms a witness gives their number and net change. If there were none, neither mentions them.
- A weighing that's given up or withdrawn found nothing, so the next one shares all that it finds. Before the storekeeper withdraws one, she's told that the held-back shares can then be sold, and that deliveries made since will share the next loss.

Objections
- Whoever could witness a reweighing or an amendment can object to it, once, while it waits. An objection is shown to everyone and never changes, but doesn't stop another grower from witnessing.
- Someone whom an amendment credits, or who weighed its figure, may object to it too, even a chair who has never delivered, and is told why she can't witness it. A storekeeper and its proposer can't object.

Amendments
- An amendment gives the right grower and weight for a delivery or a sale, adds a forgotten one just before a witnessed reweighing, or gives what the scale showed at one. It can't turn a delivery into a sale. Whatever was amended or added can be amended again.
- A line that can still be struck out, or that has been, can't be amended. An amendment that changes no entry or figure is refused, but one that changes no weight isn't.
- An entry that's amended to zero never happened, and stays under the grower whom it was under, whoever was chosen.
- The storekeeper sees an amendment's effect before she proposes it, and has to look again if the book has changed since.
- If deliveries made while an amendment waits leave no room in the store for what it adds, its witness is refused until there is.
- An amended line is marked. So are a reweighing and each line of its loss, once an amendment has changed any of its figures or shares. Each mark links to the latest amendment that did.

Overselling
- Reworking only judges weights at stops: where each witnessed reweighing finished, and where each witnessed amendment and the new one were proposed. An amendment is refused, naming the first such stop, if the store's total there would be below zero, over the limit or less than the scale found.
- A grower who's below zero at a stop has oversold. She's put at zero, and her later deliveries don't repay it. A weight that dips below zero and recovers between two stops isn't oversold.
- What's oversold at a stop is split in proportion to the stakes. A grower's stake is the least that she has had in the reworked book since the last witnessed reweighing before that stop, or zero if that's below zero. Entries that were struck out don't count. So a sale comes out of her newest seaweed first.
- A grower who has already borne something since that reweighing may have less left of its seaweed than her stake. If the split would take more from anyone than she has left of that, it goes by what each has left of it instead. Anything beyond all of that isn't covered.
- An amendment is refused, with the amount, if it adds to what isn't covered at any stop, or to what a grower whose entry it changes has oversold over all the stops together. What reworking an earlier build's amendments would do by itself isn't held against it.
- An amendment's page gives what each grower has oversold and borne in the whole book, and what she had oversold before it, so that nothing is settled twice.

The search
- The book's search finds a line if each word is in its grower's name or, for a sale whose buyer the reader may see, its buyer's. Capitals and accents make no difference. An amended line is also found under the grower whom its last witnessed amendment names, but the words can't be split between the two growers. A sale that's struck out is still found by its buyer, and the line that strikes it out isn't.
- Above the lines are the number, weight and proceeds of the sales that match, over all pages. There's no sum if nothing is typed, no sale counts, or the filter leaves sales out. A sale that was struck out or never happened doesn't count, and an amended one counts under its right grower alone, at its right weight.
- Each sale's proceeds are rounded to a shilling before they're added, and one without a price adds none. A grower's sum says how many of its sales have no proceeds because they aren't hers.
- The sum is given again for the lines that were written today, if any of them count. An amended sale goes by the day of its line. A forgotten sale counts in all but never for today, and the sum says how many it includes.

Accounts
- No two people have the same name, so that a delivery can't go to the wrong one. Capitals, the kind or number of spaces, a curly apostrophe (’ or ‘) and most characters that can't be seen make no difference.
- A phone number is the same sign-in name with or without spaces, dots, dashes, round brackets, +255 or its first 0. A sign-in name can't be changed, even if it was mistyped.
- A former chair's codes are refused like any other dead code. Other chairs' codes, and passwords already chosen, are left alone. A chair who is only given a new code herself keeps those that she made.
- While a person's dialog has a change, it says which of her name and role isn't saved, and no new code can be made in it.
- Nobody is removed. Someone who is blocked can't sign in, but her seaweed stays in the book, bears its share of losses and can be sold.
