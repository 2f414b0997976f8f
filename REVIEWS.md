# Reviews

## 2027-01-09, of 88ce6a4
Juma is the storekeeper, and Asha, Bi and Zuhura are growers. Weights are in kg.

### What was tried
- 120 random books of 150 steps went through the built server, with 1,448 witnessed amendments, ties, weights up to the limit, and 183 kills. A model that was written for this review agreed with every weight, share, oversold amount, statement's proceeds, search's sum and refused amendment.
- A stranger, a grower at the storekeeper's routes, a repeat across a restart, callers at once, a blocked chair's code, odd searches and page numbers, and a formula in the download. Nothing leaked or counted twice.
- A second server on the same data is refused. A data file that's cut short starts with the lines that are left, and says so in the log.
- The page, in Chromium at a phone's size: the forms, a slow network, a statement of 1,300 lines in print, and a search that's open while its reader is demoted or blocked, or her sale is moved.
- Stores of 200 to 1,500 growers, upgraded from the build before the last ticket.

### Bugs, worst first
**1. A space after a grower's name hides her, and can pick someone else.** A phone's keyboard adds that space when a suggested word is tapped.
- Input: the store has Asha, Asha Juma and Zuhura. At the desk, type `Asha ` with a space at the end in Grower, press Enter, type 40, and record the delivery.
- Right: it's Asha's, as it is without the space. NOTES.md says that spaces make no difference to a name, so that a delivery can't go to the wrong one.
- Seen: the list has only Asha Juma, Enter puts her in the field, and the 40 kg are saved as hers. `Zuhura ` gets "Nobody has that name. The chair adds new growers.", and the delivery is refused. `asha  juma`, with two spaces, finds nobody either.

**2. With about 260 growers or more, the first start after an upgrade takes minutes.** Nobody can reach the store meanwhile.
- Input: with the build of e14fb96, run a store in which each grower delivers once a month and sells out above 200 kg, and the pile is reweighed monthly, as in test/busy_store.py. Then start this build on that data.
- Right: a few seconds, as for a book of the same length with 250 growers. README.md admits the wait for 1,500 growers, but not that ten more growers can make it 70 times as long.
- Seen, with three of these running at a time on 8 cores:

| Growers | Years | Lines | First start |
|-|-|-|-|
| 200 | 10 | 53,018 | 3 s |
| 250 | 5 | 32,955 | 2 s |
| 260 | 5 | 34,279 | 170 s |
| 300 | 5 | 39,484 | 202 s |
| 500 | 5 | 65,532 | 566 s |
| 1,500 | 1 | 38,499 | 216 s |

**3. One name, or one phone number, can be given to two people.**
- Input: the chair adds `Asha Ng'ombe`, and then the same name with ʼ (U+02BC), ´ (U+00B4) or a backtick for its apostrophe. She also adds someone who signs in with `0777123456`, and someone with `0777,123,456` or `0777_123456`.
- Right: the later ones are refused. NOTES.md says that the shape of an apostrophe makes no difference to a name, nor punctuation to a phone number.
- Seen: all are accepted, and the desk offers four of Asha Ng'ombe to deliver to. `Asha` followed by U+2800, which shows nothing, is accepted beside `Asha` too, and so is that character alone.

**4. A price that's no longer on the screen stops a forgotten delivery.**
- Input: on a witnessed reweighing, press "Add a forgotten entry". Choose Sale, Bi and 5 kg, and type `800/=` for the price. Change it to Delivery, give a reason, and press "See its effect".
- Right: its effect is shown, since a delivery has no price.
- Seen: "Price: Enter a whole number.", on a form that has no field for a price.

A blemish: the amending dialog's headings and sentences are set against its right edge when it's opened from the Book.

### For the owner to decide
Each of these follows a ticket or NOTES.md, and each was seen to happen.
1. **A delivery can end up bearing part of an earlier reweighing's loss.** Asha and Bi deliver 100 each, 180 is found, and Asha sells her 90. Zuhura then delivers 100. The scale's figure is amended to 100, and Asha may witness that herself. She has oversold 40, so Zuhura drops to 73.33, though her seaweed was never in that pile. SPEC.md says that a delivery never bears a loss found before it arrived. Should only those who were in the pile bear it?
2. **Whoever gains most from an amendment may be its witness.** Asha and Bi deliver 100 each, and 100 is found. Juma proposes that Asha's delivery never happened. Asha objects, and Bi witnesses it anyway. Bi goes from 50 to 100, and Asha to 0. Only a grower whose own entry is credited is barred. Should an objection from the one who loses call for a witness who gains nothing?
3. **The storekeeper can escape his own share, with nobody's help.** Juma and Asha have 100 each, and the scale shows 160. He withdraws the reweighing, and sells all his 100. The next one finds 60, so Asha bears all 40 of the loss, and not 20. You settled that a withdrawal frees the shares. Should it free those of the storekeeper who withdraws?
4. **A grower's sum can include other growers' sales, and doesn't say so.** Asha sells 10 to Zanea, Mwanaasha 20 to Zanea, and Bi 40 to Zanea Biashara, all at 800. Juma's "asha zanea" gives 3 sales, 70.00 kg and TSh 56,000, since both longer words contain "asha". Asha is owed 8,000, and no search gives just her sale. Should words match only from their start, or the sum say how many growers it covers?
5. **A delivery under the wrong name can't be given back once it's sold.** Asha delivers 100 and 50, Bi 50, and 180 is found. Asha sells her 135. Moving the 50 to Bi is refused, since Asha would have oversold 45. README.md gives this limit, but it leaves nothing in the book to show that Bi is owed anything.
