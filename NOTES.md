# Notes

## Open questions
- **How is a mistake mended once a reweighing has been worked out from it?** Today it can't be, since that would change shares that a grower has witnessed. If 9 kg is entered for 90 and someone witnesses it despite the warning, everyone loses nine tenths for good, and only made-up deliveries can put it back. The alternative is to let the latest reweighing be reversed, with a witness of its own. The owner has left this aside for now.

### Settled by the owner
- A weighing that's given up or withdrawn found nothing, so the next one shares all that it finds. Before the storekeeper withdraws one, she's told that the held-back shares can then be sold, and that deliveries made since will share the next loss.
- A serving chair is trusted, and needs no second person's approval.
- A grower may witness without ever having delivered. A chair needs a delivery of her own that was recorded before the reweighing and isn't struck out.
- Deliveries need no witness.
- A pile that's heavier than the book is refused, even by 0.01 kg.
- "That day" means the order of events. A loss is shared by what each grower had in the pile that was weighed, so seaweed that arrives later that day bears none of it.
- Every member sees every weight. Buyers and prices are private.

## Rules that must always hold
The weights
1. The growers' weights add up exactly to the store's total.
2. A grower's weight is exactly what her lines in the book add up to, and is never below zero.
3. A line in the book is never changed or removed. A new line takes the next number. A mistake is struck out by a new line, once, and never while a reweighing that was worked out from it stands.

The losses

4. The shares of a loss add up exactly to that loss, and each is in proportion to what the grower had, to within 0.01 kg.
5. A delivery never bears a loss that was found before it arrived, even if that loss is witnessed later. While the pile is on the scale, a delivery or a sale is only recorded if the storekeeper says that it happened before the weighing began, and its line keeps that she said so.
6. Nobody escapes her share of a loss by selling while it waits for a witness.
7. A reweighing counts only after a grower other than the storekeeper has witnessed it, and then it counts once.
8. A reweighing has exactly the loads that were on the scale when its weighing ended. Its figures never change, and one that has been witnessed or withdrawn stays so.
9. A reweighing shows every entry that was recorded while its pile was on the scale, and no other.

The people

10. Only a storekeeper records deliveries, sales and reweighings, and strikes out mistakes.
11. Only the chair adds people, names them and gives out roles. The chair can't write in the book.
12. A visitor sees nothing of the book.
13. A sale's buyer and price are seen only by its grower, the storekeeper and the chair.
14. A code works only if the chair who made it has been a chair, and not blocked, ever since.

| Who | May see | May do |
|-|-|-|
| A grower | Every weight and reweighing, and her own buyers and prices | Witness a reweighing, or object to one |
| The storekeeper | The whole book | Record, strike out and reweigh. She may keep seaweed of her own in the store, but never witnesses |
| The chair | The whole book, and everyone's sign-in names | Add people and give out roles. She may witness only if she had delivered seaweed herself before the reweighing was recorded, and that delivery wasn't struck out |

The dates

15. A line, a weighing, a reweighing, its witness and its withdrawal are each dated when they're recorded, and can't be backdated.

## Other rules that a user would notice
- Weights are in kilograms, to 0.01 kg. The hundredths that are left over from a split go to the growers whose shares were rounded down the most.
- Dates are shown in Zanzibar's time.
- There's one reweighing at a time. It waits for a witness until it's witnessed or withdrawn, and meanwhile each grower's share of it can't be sold.
- A delivery or a sale that happens while the pile is on the scale waits until the weighing is finished. A mistake can be struck out meanwhile.
- A reweighing's page lists the deliveries, sales and strikings out from its weighing, oldest first, with their net change. The list is open to every member, above the button for witnessing, and stays once the reweighing is witnessed or withdrawn. The question that confirms a witness gives their number and net change. If there were none, neither mentions them.
- Whoever started a weighing, added or removed a load, or finished it can't witness it, even if she's no longer the storekeeper. The reweighing names them all.
- Only someone who could witness a reweighing can object to it, once, while it waits. An objection is shown to everyone and never changes, but doesn't stop another grower from witnessing.
- A delivery or a sale can be struck out until a reweighing is recorded after it. Withdrawing that reweighing frees it again.
- A printed statement has all of the grower's lines and reweighings, whatever the screen was showing, and no buttons.
- No two people have the same name, so that a delivery can't go to the wrong one. Capitals, the kind or number of spaces, the shape of an apostrophe and characters that can't be seen make no difference.
- A phone number is the same sign-in name however it's spaced or punctuated, and with or without +255 or its first 0.
- When a chair is blocked or loses that role, her unused codes stop for good, even if she's restored, and are refused like any other dead code. Other chairs' codes, and passwords already chosen, are left alone. A chair who is only given a new code herself keeps those that she made.
- A sign-in name can't be changed, even if a phone number was mistyped.
- Nobody is removed. Someone who is blocked can't sign in, but her seaweed stays in the book, bears its share of losses and can be sold.
- A loss of over a fifth of the pile brings a warning, but isn't refused. A weighing with no loads says that the store was found empty.
- The store holds at most 10,000,000 kg. A chart shows the last 180 days.
