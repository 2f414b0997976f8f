# Notes

## Open questions
- **Should a weighing that was given up or withdrawn count as having found a loss?** We say no, since nobody witnessed it. But that can look like a breach of the brief's promise about deliveries. Say Asha's 100 kg is found to weigh 90, Zuhura then delivers 100, and the reweighing is withdrawn. If the next one finds 190, Zuhura bears 5 kg. And in between, Asha could sell all 100, which would leave Zuhura the whole loss. The alternative is to take no deliveries or sales from a first weighing until one is witnessed, which could close the store for days.
- **Who is in charge, and how far is she trusted?** The brief names nobody. We add a chair, so that the storekeeper can't make up a grower to be her witness. But a chair can, even after the reweighing, since anyone with the grower's role may witness without ever having delivered. With a new code she can also sign in as the storekeeper. So one chair can weigh and witness alone. We could ask every witness for an earlier delivery, or have a second person approve each code.
- **How is a mistake mended once a reweighing has been worked out from it?** Today it can't be, since that would change shares that a grower has witnessed. If 9 kg is entered for 90 and someone witnesses it despite the warning, everyone loses nine tenths for good, and only made-up deliveries can put it back. The alternative is to let the latest reweighing be reversed, with a witness of its own.
- **What if the pile weighs more than the book says?** The brief only has losses. We refuse such a reweighing, even for 0.01 kg, since the likely cause is a delivery that wasn't recorded, and sharing out the gain would give one grower's seaweed to the rest. So a pile that has got damp can't be reweighed until it dries. The alternative is to share a gain as we do a loss.
- **What does "in the store that day" mean, on a day with a delivery and a reweighing?** We go by the order of events. A loss is shared by what each grower had in the pile that was weighed, so seaweed that arrives later that day bears none of it. The alternative is to go by each day's end, which would break the promise about deliveries.
- **Who may see whose weight?** We take "shared store book" to mean that every member sees every weight, so anyone can check the sums. Buyers and prices are private.
- **When is the chair a grower, and so a possible witness?** We ask for a delivery of hers that was recorded before the reweighing and isn't struck out. A later one doesn't count, since it could be entered to let her witness, and then struck out.

## Rules that must always hold
The weights
1. The growers' weights add up exactly to the store's total.
2. A grower's weight is exactly what her lines in the book add up to, and is never below zero.
3. A line in the book is never changed or removed. A new line takes the next number. A mistake is struck out by a new line, once, and never while a reweighing that was worked out from it stands.

The losses

4. The shares of a loss add up exactly to that loss, and each is in proportion to what the grower had, to within 0.01 kg.
5. A delivery never bears a loss that was found before it arrived, even if that loss is witnessed later. While the pile is on the scale, a delivery or a sale is only recorded if the storekeeper says that it happened before the weighing began, and its line keeps that she said so.
6. Nobody escapes her share of a loss by selling while it waits for a witness.
7. A reweighing counts only after a grower other than the storekeeper has witnessed it, and then it counts once.
8. A reweighing has exactly the loads that were on the scale when its weighing ended. Its figures never change, and one that has been witnessed or withdrawn stays so.
9. A reweighing shows every entry that was recorded while its pile was on the scale, and no other.

The people

10. Only a storekeeper records deliveries, sales and reweighings, and strikes out mistakes.
11. Only the chair adds people, names them and gives out roles. The chair can't write in the book.
12. A visitor sees nothing of the book.
13. A sale's buyer and price are seen only by its grower, the storekeeper and the chair.
14. A code works only if the chair who made it has been a chair, and not blocked, ever since.

| Who | May see | May do |
|-|-|-|
| A grower | Every weight and reweighing, and her own buyers and prices | Witness a reweighing, or object to one |
| The storekeeper | The whole book | Record, strike out and reweigh. She may keep seaweed of her own in the store, but never witnesses |
| The chair | The whole book, and everyone's sign-in names | Add people and give out roles. She may witness only if she had delivered seaweed herself before the reweighing was recorded, and that delivery wasn't struck out |

The dates

15. A line, a weighing, a reweighing, its witness and its withdrawal are each dated when they're recorded, and can't be backdated.

## Other rules that a user would notice
- Weights are in kilograms, to 0.01 kg. The hundredths that are left over from a split go to the growers whose shares were rounded down the most.
- Dates are shown in Zanzibar's time.
- There's one reweighing at a time. It waits for a witness until it's witnessed or withdrawn, and meanwhile each grower's share of it can't be sold.
- A delivery or a sale that happens while the pile is on the scale waits until the weighing is finished. A mistake can be struck out meanwhile.
- A reweighing's page lists the deliveries, sales and strikings out from its weighing, oldest first, with their net change. The list is open to every member, above the button for witnessing, and stays once the reweighing is witnessed or withdrawn. The question that confirms a witness gives their number and net change. If there were none, neither mentions them.
- Whoever started a weighing, added or removed a load, or finished it can't witness it, even if she's no longer the storekeeper. The reweighing names them all.
- Only someone who could witness a reweighing can object to it, once, while it waits. An objection is shown to everyone and never changes, but doesn't stop another grower from witnessing.
- A delivery or a sale can be struck out until a reweighing is recorded after it. Withdrawing that reweighing frees it again.
- A printed statement has all of the grower's lines and reweighings, whatever the screen was showing, and no buttons.
- No two people have the same name, so that a delivery can't go to the wrong one. Capitals, the kind or number of spaces, the shape of an apostrophe and characters that can't be seen make no difference.
- A phone number is the same sign-in name however it's spaced or punctuated, and with or without +255 or its first 0.
- When a chair is blocked or loses that role, her unused codes stop for good, even if she's restored, and are refused like any other dead code. Other chairs' codes, and passwords already chosen, are left alone. A chair who is only given a new code herself keeps those that she made.
- A sign-in name can't be changed, even if a phone number was mistyped.
- Nobody is removed. Someone who is blocked can't sign in, but her seaweed stays in the book, bears its share of losses and can be sold.
- A loss of over a fifth of the pile brings a warning, but isn't refused. A weighing with no loads says that the store was found empty.
- The store holds at most 10,000,000 kg. A chart shows the last 180 days.
