# Reviews

## 2027-01-09, of 88ce6a4
Juma is the storekeeper, and Asha, Bi and Zuhura are growers. Weights are in kg.

### What was tried
- 120 random books of 150 steps went through the built server, with 1,448 witnessed amendments, ties, weights up to the limit, and 183 kills. A model that was written for this review agreed with every weight, share, oversold amount, statement's proceeds, search's sum and refused amendment.
- A stranger, a grower at the storekeeper's routes, a repeat across a restart, callers at once, a blocked chair's code, odd searches and page numbers, and a formula in the download. Nothing leaked or counted twice.
- A second server on the same data is refused. A data file that's cut short starts with the lines that are left, and says so in the log.
- The page, in Chromium at a phone's size: the forms, a slow network, a statement of 1,300 lines in print, and a search that's open while its reader is demoted or blocked, or her sale is moved.
- Stores of 200 to 1,500 growers, upgraded from the build before the last ticket.

### Bugs, worst first
**1. A space after a grower's name hides her, and can pick someone else.** A phone's keyboard adds that space when a suggested word is tapped.
- Input: the store has Asha, Asha Juma and Zuhura. At the desk, type `Asha ` with a space at the end in Grower, press Enter, type 40, and record the delivery.
- Right: it's Asha's, as it is without the space. NOTES.md says that spaces make no difference to a name, so that a delivery can't go to the wrong one.
- Seen: the list has only Asha Juma, Enter puts her in the field, and the 40 kg are saved as hers. `Zuhura ` gets "Nobody has that name. The chair adds new growers.", and the delivery is refused. `asha  juma`, with two spaces, finds nobody either.

**2. With about 260 growers or more, the first start after an upgrade takes minutes.** Nobody can reach the store meanwhile.
- Input: with the build of e14fb96, run a store in which each grower delivers once a month and sells out above 200 kg, and the pile is reweighed monthly, as in test/busy_store.py. Then start this build on that data.
- Right: a few seconds, as for a book of the same length with 250 growers. README.md admits the wait for 1,500 growers, but not that ten more growers can make it 70 times as long.
- Seen, with three of these running at a time on 8 cores:

| Growers | Years | Lines | First start |
|-|-|-|-|
| 200 | 10 | 53,018 | 3 s |
| 250 | 5 | 32,955 | 2 s |
| 260 | 5 | 34,279 | 170 s |
| 300 | 5 | 39,484 | 202 s |
| 500 | 5 | 65,532 | 566 s |
| 1,500 | 1 | 38,499 | 216 s |

**3. One name, or one phone number, can be given to two people.**
- Input: the chair adds `Asha Ng'ombe`, and then the same name with ʼ (U+02BC), ´ (U+00B4) or a backtick for its apostrophe. She also adds someone who signs in with `0777123456`, and someone with `0777,123,456` or `0777_123456`.
- Right: the later ones are refused. NOTES.md says that the shape of an apostrophe makes no difference to a name, nor punctuation to a phone number.
- Seen: all are accepted, and the desk offers four of Asha Ng'ombe to deliver to. `Asha` followed by U+2800, which shows nothing, is accepted beside `Asha` too, and so is that character alone.

**4. A price that's no longer on the screen stops a forgotten delivery.**
- Input: on a witnessed reweighing, press "Add a forgotten entry". Choose Sale, Bi and 5 kg, and type `800/=` for the price. Change it to Delivery, give a reason, and press "See its effect".
- Right: its effect is shown, since a delivery has no price.
- Seen: "Price: Enter a whole number.", on a form that has no field for a price.

A blemish: the amending dialog's headings and sentences are set against its right edge when it's opened from the Book.

### For the owner to decide
Each of these follows a ticket or NOTES.md, and each was seen to happen.
1. **A delivery can end up bearing part of an earlier reweighing's loss.** Asha and Bi deliver 100 each, 180 is found, and Asha sells her 90. Zuhura then delivers 100. The scale's figure is amended to 100, and Asha may witness that herself. She has oversold 40, so Zuhura drops to 73.33, though her seaweed was never in that pile. SPEC.md says that a delivery never bears a loss found before it arrived. Should only those who were in the pile bear it?
2. **Whoever gains most from an amendment may be its witness.** Asha and Bi deliver 100 each, and 100 is found. Juma proposes that Asha's delivery never happened. Asha objects, and Bi witnesses it anyway. Bi goes from 50 to 100, and Asha to 0. Only a grower whose own entry is credited is barred. Should an objection from the one who loses call for a witness who gains nothing?
3. **The storekeeper can escape his own share, with nobody's help.** Juma and Asha have 100 each, and the scale shows 160. He withdraws the reweighing, and sells all his 100. The next one finds 60, so Asha bears all 40 of the loss, and not 20. You settled that a withdrawal frees the shares. Should it free those of the storekeeper who withdraws?
4. **A grower's sum can include other growers' sales, and doesn't say so.** Asha sells 10 to Zanea, Mwanaasha 20 to Zanea, and Bi 40 to Zanea Biashara, all at 800. Juma's "asha zanea" gives 3 sales, 70.00 kg and TSh 56,000, since both longer words contain "asha". Asha is owed 8,000, and no search gives just her sale. Should words match only from their start, or the sum say how many growers it covers?
5. **A delivery under the wrong name can't be given back once it's sold.** Asha delivers 100 and 50, Bi 50, and 180 is found. Asha sells her 135. Moving the 50 to Bi is refused, since Asha would have oversold 45. README.md gives this limit, but it leaves nothing in the book to show that Bi is owed anything.

## 2027-01-09, again, of 366011b
The code and the people are the same as above, so those findings stand. This review looked elsewhere.

### What was tried
- The page, in Chromium at a phone's size: weights and prices with commas, names within other names, two storekeepers at the scale or at one amendment, and a network that's slow, silent or off. Also the chair's dialogs, a shared phone, a session that ends under a form, and Swahili at 320 pixels wide.
- Sessions after a block, a new code or a new password, a code at either side of its week, and a restart after the first chair is blocked.
- A disk that refuses writes, and a data folder that's reached through a link, missing, or replaced while in use. Nothing that was accepted was lost.
- Upgrades from 41a30bc and a048b3b with the pile on the scale and pages open, then amending the old lines and going back to the old build. The weights held.
- A weighing of 3,000 loads through three kills. Five years of 200 growers with 100 amendments, and 150 members asking every two seconds while deliveries were recorded. None of those 150 waited over 0.04 s.
- Backups weren't tried, since this toolchain lacks the tool that `stet deploy` needs.

### Bugs, worst first
All four are in the page. None of them saves a wrong weight.

**1. On a slow network, the last search's sum stands under the new search's words.** A storekeeper who is paying growers in turn can read out the wrong one's money.
- Input: Asha sells 10 and Bi 20, both to Zanea at 800. Juma searches the book for `asha zanea`. Replies then slow down or stop, and he types `bi zanea`.
- Right: 20.00 kg and TSh 16,000, or until that has come, no sum or one that's marked as out of date. The sum is of the sales that match, and it names no grower.
- Seen: 10.00 kg and TSh 8,000, in all and for today, looking just as a finished answer does. Only the lines below are dimmed. With replies 3 s late it lasted 3 s. With a silent server, no notice came for 30 s, and the sum stayed after that too.

**2. "Save name" drops a change of role, and says nothing.**
- Input: under People, the chair opens Juma, changes his name to Juma Omar and his role to Grower, and presses "Save name", the upper button.
- Right: the role is saved too, or the dialog stays open for "Save role", or she's told that it wasn't saved. She is told, when "Save role" drops a name.
- Seen: the dialog closes with no notice. Juma Omar is still the storekeeper.

**3. A grower is told that she bears 0% of a loss that's taken from her.**
- Input: Asha delivers 9, Zuhura 29 and Bi 19,962, and 18,000 is found. Asha and Zuhura open their statements.
- Right: 0.045% and 0.145%, or words that don't contradict the shares. This sentence is how SPEC.md's grower sees how a reweighing changed her weight.
- Seen: under Asha's share of −0.90 kg, "9.00 kg of 20,000.00 kg is 0% of the pile, so it bears 0% of the loss." Zuhura is told that she bears 0.1% of 2,000.00 kg, which is 2.00, and loses 2.90. In a store like that of test/busy_store.py, 62 of one year's shares were small enough to show as 0%.

**4. An amendment that was saved is said to be perhaps unsaved.**
- Input: Asha delivers 100 and 50, Bi 50, and 180 is found. In the book, Juma presses "Amend line 2". He types `B` in Grower and taps Bi, gives the reason `wrong name`, and presses "See its effect" and "Propose it".
- Right: the amendment's page with no warning, as when he picks Bi without typing.
- Seen, five times out of five: it's saved, under the notice "This page has changed, and your text may not have been saved. You had typed: “wrong name”". That follows him to other screens. A forgotten entry brings it too, and on a phone it then covered most of the next dialog's buttons.

### For the owner to decide
Each was seen to happen. The first two come from NOTES.md's way to mend a price, which is to amend the sale to zero and add a forgotten one. Should an amendment be able to change a buyer or a price by itself?
1. **Mending a price can stop halfway, and erase a debt.** Asha and Bi deliver 100 each, Zuhura 150, and 336 is found. Asha sells her 96, with 80 typed for 800. Zuhura's delivery is amended to 200, so Asha has oversold 12, and then 216 is found. Her sale is amended to zero, which gives her 54.00 of the others' seaweed. Adding the 96 again is refused, and so is amending it back, since "Asha would have oversold 12.00 kg". At most 84 is accepted. That restores the weights, but her proceeds are 67,200 and not 76,800, and her totals no longer have the 12 that she owes.
2. **Mending the price of a sale since the last reweighing puts the sold seaweed back.** Asha delivers 100, Bi 90, and 140 is found. Asha sells 50 at the wrong price. Bi's delivery is amended to 100, so the sale can't be struck out, and they have 20.00 and 70.00. A forgotten sale can only go before a reweighing. So after both steps they have 46.67 and 93.33, which is 140 for a pile of 90. NOTES.md doesn't say to record such a sale at the desk instead.
3. **Enter in Grower sometimes picks a name, and sometimes records the sale.** Juma picks Asha, presses "Sell all 100.00 kg", and sees that he meant someone else. `Zuh` and Enter only picks Zuhura. `Bi` and Enter, since that's a whole name, at once sells 100 of Bi's 300. Should Enter there only ever pick?
4. **A reworked reweighing is still headed by the loss that never happened.** Asha's 50 is written as 500, Bi delivers 150, 190 is found, and the line is amended. The Store says that 10.00 kg dried away. Bi's statement says "The whole pile lost 460.00 kg", above the heading "As first witnessed", and nowhere gives the 10 that her 7.50 is a share of. The list of reweighings has −460.00 kg too, marked as reworked. Should both give the reworked loss?
