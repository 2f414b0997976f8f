# The Shrinking Seaweed Pile

A store book for seaweed growers in Zanzibar, who keep their dried harvest in one pile while they wait for a buyer. The pile gets lighter as it dries, and the book shares each loss among the growers whose seaweed was in it. It's made for phones, in English and Swahili. No native speaker has checked the Swahili yet.

- **The storekeeper** records deliveries and sales, strikes out mistakes, and reweighs the pile a load at a time.
- **A grower** sees her weight and how each reweighing changed it. She can follow a weighing, and witness it or object.
- **The chair** adds people, and hands each a code to choose a password with. Nobody needs email. So a chair could sign in as someone else, even the storekeeper or another chair, and has to be someone whom the growers trust.

NOTES.md has the rules, and the open questions about the brief.

## Starting it
    CHAIR_LOGIN=chair CHAIR_PASSWORD=a-long-password stet run --watch

Open http://127.0.0.1:8081, sign in as the chair, and add a storekeeper and some growers under People. That and `stet test` need Node 22.15 or later.

The server is in src/. Start at state.stet for the data, rules.stet for what every change has to follow, and shares.stet for the division. The page is in site/, with its Swahili in site/catalogs/sw.json.

## What's proved
These are proved of every change that the server can make, and are tested again as each is saved:
- The growers' weights add up to the store's total, and each is the sum of that grower's lines.
- No line is changed or removed. A correction undoes exactly one delivery or sale.
- Only a storekeeper writes a delivery, a sale or a correction, or records or withdraws a reweighing.
- A reweighing's shares are of what each grower had when it was recorded, and never change. Witnessing takes just those shares, so a later delivery bears none of the loss.
- A loss is taken only as its reweighing is witnessed, which happens at most once. The witness isn't a storekeeper, whoever recorded it, or a chair who has never delivered.
- Nobody sells her share of a loss that's waiting for a witness.

It's also proved that a loss divides into shares that add up to it exactly, each within 0.01 kg of its proportion. And a sale's buyer and price can only be read through one function, which gives a grower none but her own.

## What's only tested
- That a proper delivery, sale or witness is accepted, and saves the weight that was entered. One test compares the server with a book kept by hand, through generated events.
- That a new delivery is kept out of a weighing that's under way, and that a line can't be struck out twice, or after a reweighing.
- That only the chair manages people, that visitors see nothing, and that no reply gives away a price or a phone number.
- Stale screens, lost replies, people acting at once, and restarts. test/busy_store.py runs a year with 200 growers through the built server.
- Every screen, figure and chart. Nothing about the page is proved.

The app can't know whether a witness really watched, or whether the storekeeper recorded each delivery before she began to weigh.

## Stet's parts
The page uses Stet's look, icons, avatar, data_table, dialog, toasts, tabs and combobox. It has no use for the others. The chart is drawn by hand, since there's no part for one.

## Putting it online
Run `stet release --verify --target x86_64-linux-gnu` and then `stet deploy docker`, which adds a Dockerfile and out/backup. Ship everything in out/, and give it these settings. `stet doc DEPLOY BACKUPS` has the rest.
- HOST=0.0.0.0 serves other machines, and PORT is 8080 by default. HOSTS lists the names that people call it by, separated by commas. The server refuses any other, apart from an address or a local name such as localhost.
- STET_BEHIND_PROXY=https says that a proxy in front of it handles TLS. With no proxy, as on a local network, set it to `none`. Passwords and cookies then travel unencrypted.
- DATA is the folder that it saves in, which has to be on a disk that lasts. After the first start, set DATA_THERE=1, so that it won't start empty if that disk is missing. Back it up with `out/backup --from FOLDER --to NEW_FOLDER`, and never with cp.
- CHAIR_LOGIN and CHAIR_PASSWORD add the first chair. Write a phone number as 0777123456, with no spaces or country code. If no chair can sign in, a new CHAIR_LOGIN adds another. Chairs can demote or block each other.
