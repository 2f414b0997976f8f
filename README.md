# The Shrinking Seaweed Pile

This is a store book for seaweed growers in Zanzibar, who keep their dried harvest in one pile while they wait for a buyer. The pile gets lighter as it dries, and the book shares each loss among the growers whose seaweed was in it. It's a web app for phones, in English and Swahili.

- **The storekeeper** records deliveries and sales, and reweighs the pile. She strikes out a new mistake, and proposes an amendment for an old one, which reworks the whole book.
- **A grower** sees every weight, and how each reweighing changed hers. A reweighing or an amendment only counts once a grower has witnessed it.
- **The chair** adds people, and hands each a code to choose a password with. Nobody needs email.

NOTES.md has the rules, and AGENTS.md says how to work on the code.

## Try it
You need Stet, and Node 22.15 or later. Run this in the project's folder, and open http://127.0.0.1:8081.

    CHAIR_LOGIN=chair CHAIR_PASSWORD=a-long-password stet run --watch

To sign out, press your initial at the top right, and then **Sign out**.

1. Sign in as `chair`, with the password `a-long-password`.
2. Under **People**, press **Add someone** to add Juma as a storekeeper, with the username `juma`. Add Asha (`asha`) and Bi (`bi`) as growers. Write down Juma's and Asha's codes, which are only shown once.
3. Sign out. For each of those codes, press **I have a code from the chair**, enter it with a password of your choice, and press **Set password** and then **Sign in with it**.
4. Sign in as `juma`. Under **Record**, record a delivery of 60 kg for Asha, and one of 40 kg for Bi.
5. Under **Reweighings**, press **Reweigh the pile** and add a load of 90 kg. Press **Finish weighing**, and then **Yes, finish**.
6. Sign out, and sign in as `asha`. Open **Mine**, and follow the notice at the top. Press **I witnessed this**, and then **Yes, I saw it**.
7. Open **Store**. The 10 kg that dried away have been shared, so Asha has 54.00 kg and Bi has 36.00 kg.

## Limits
- An old sale's buyer and price can't be mended.
- An amendment may show that a grower sold more than she had. She's put at zero, and seaweed that has been through a witnessed reweighing bears the amount, even if it came after the mistake. The app doesn't record their settling it in money.
- A delivery can't be moved away from a grower who would then have oversold, unless her sale is struck out or amended first. If she really did sell it, the two have to settle that in money.
- A search's words match inside names, so the sum for "asha" includes Mwanaasha's sales.
- Names that differ by ʼ, ´, a backtick, the blank character U+2800 or a look-alike letter from another alphabet count as different. So do phone numbers with commas or underscores.
- A chair acts alone, and could use a code to sign in as anyone, so the growers have to trust her. Blocking her doesn't undo that, so also give a new code to anyone whose password she may know, and block anyone whom she made up.
- The app can't know whether a witness really watched, or whether the storekeeper recorded everything truly and in time.
- The store holds at most 10,000,000 kg. No native speaker has checked the Swahili.

The page has three known faults.
- If a forgotten sale has a price that can't be read, and is then changed to a delivery, the hidden price still stops the form.
- After an amendment is proposed, the page may wrongly say that the text "may not have been saved".
- Pressing Enter after a grower's whole name records a sale at once, if the rest of the form is filled in.

## What's proved
These are proved of every change that the server can make.
- The growers' weights add up to the store's total, and each is the sum of that grower's lines.
- No line, buyer or price is changed or removed. A correction undoes exactly one delivery or sale, once, and never one that a standing or waiting reweighing or amendment was worked out from.
- Only a storekeeper writes a delivery, a sale or a correction, weighs, proposes or withdraws. Lines, reweighings, amendments and their decisions are dated by the server's clock.
- Only one weighing, reweighing or amendment is open at a time. During a weighing, a delivery or a sale needs the storekeeper's word that it came first.
- A reweighing has just the loads that were on the scale, and its shares go by what each grower had then. So a later delivery bears none of that loss when it's witnessed.
- A reweighing or an amendment moves no weight until it's witnessed, and then moves each once, by the amount that was fixed when it was recorded. Meanwhile nobody can sell what she stands to lose.
- A witness is never a storekeeper, someone who weighed that figure, an amendment's proposer or a grower whom it credits. Only those whom NOTES.md allows can object, and an objection never changes.

These are proved of the functions that do the work.
- A loss divides into shares that add up to it exactly, each within 0.01 kg of its proportion.
- When an amendment divides a loss afresh, the shares leave just what's in the store, and nobody below zero. If enough has stayed since the last reweighing, nobody bears more of what's oversold than she has of that.
- A proper delivery, sale, load or grower's witness of a reweighing is accepted, and moves the weights or the scale by just its amount.
- A reweighing is sent with just the lines that were written during its weighing, if its start was saved.
- A search finds every line that was written for a grower whose name has all the words. Its sum starts from a list with no sale twice, and correctly adds the number and weight of the sales that it's given.
- A grower learns nothing of another's buyer or price from a statement, a reweighing, an amendment, a search, its sum or the latest entries. That leaves out how long a reply takes, and any other route.

The proofs take Stet's store, sign-in and clock on trust. They say nothing of rows that another build saved, or of a call that panics, which saves nothing.

Four more things are checked each time that they're saved: only a chair changes a name, an unused code's maker is still a chair, a reweighing's figures add up, and so do an amendment's totals for each grower.

## What's only tested
- **That an amendment's changes are right is only tested.** That covers going through the book again, following each grower's stake, deciding whom it credits, and refusing it. Tests compare the server with a book that's kept by hand, through generated events.
- That same book checks proceeds, and just which lines and sales a search finds.
- Other tests cover accounts and codes, who may call each route, that other proper requests are accepted, amendments from an earlier build, lost replies, restarts and people acting at once. test/busy_store.py runs a year with 200 growers through the built server.
- Nothing about the page is proved. Every screen is tested, and printing is only tried in Chromium.

To run all of this, use `stet prove --thorough` and then `stet test --thorough --scripts`.

## Putting it online
Run `stet release --verify --target x86_64-linux-gnu` and then `stet deploy docker`, which adds a Dockerfile and out/backup. Ship everything in out/, and give it these settings. `stet doc DEPLOY BACKUPS` has the rest.
- HOST=0.0.0.0 serves other machines, and PORT is 8080 by default. HOSTS lists the names that people call it by, separated by commas. The server refuses any other, apart from an address or a local name such as localhost.
- STET_BEHIND_PROXY=https says that a proxy in front of it handles TLS. With no proxy, set it to `none`, and passwords and cookies then travel unencrypted.
- DATA is the folder that it saves in, which has to be on a disk that lasts. After the first start, set DATA_THERE=1, so that it won't start empty if that disk is missing. Back it up with `out/backup --from FOLDER --to NEW_FOLDER`, and never with cp.
- CHAIR_LOGIN and CHAIR_PASSWORD add the first chair. A new CHAIR_LOGIN adds a chair even when another can sign in. Chairs can demote or block each other.

## Upgrading
Take a backup first, since an earlier build may not open what this one saves.
- The first start may recheck an earlier build's data, and nobody can reach the store meanwhile. That took 3 s for five years of 250 growers, but 172 s for 260. Later starts don't repeat it.
- A code whose maker wasn't saved doesn't work, so a chair has to make a new one.
- A reweighing whose start wasn't saved lists every line that could be from its weighing, which may be too many. If it wasn't saved who worked the scale, only whoever finished is known.
- An amendment that an earlier build let someone witness stands. If it had late deliveries bear what was oversold, the next amendment reworks that by today's rule. One that's still waiting has to be withdrawn and proposed again, unless today's rule accepts it and gives the same figures.

## Stet's parts
The page uses Stet's look, icons, avatar, data_table, dialog, toasts, tabs and combobox, and has no use for the others. The chart is drawn by hand, since there's no part for one.
