# Reviews
Both bugs below have since been mended, and so have the second review's gap 2 for moderators, the first case of
its gap 5, and the stale price in its gap 6. The owner has decided that the other gaps stay as built.

## 2027-01-09, at 5fa29f0
One small bug, and some known gaps for the owner to decide. No price was wrong, and no flag leaked.

### What was tried
- On the built server, 40 random stories of posts, timed coupons, sales and strikes, with kills between
  some. Lowest offers, lows and paged histories agreed with a separate model at 65,000 moments. Paging
  gave each sale and strike once, and the flags beside verdicts were those of `GET /flags`.
- Odd times, numbers, PATCH bodies, cursors, Korean names and perks, and README's example. Flags as a
  stranger, a seller and with bad tokens. Repeats, 16 callers at once, and two servers on one folder.
- A journal cut short, which opens with its whole lines and logs that. Full memory at 64 MB, 256 MB and
  1 GB, with restarts. 236,000 posts to one product, with 16 readers of its history at once.
- The cases below that take days, by running the unchanged server on a simulated clock.

### Bug: a rise of under 5% is flagged when the pack size changes
- **Input:** post a pack of 500 at 4,990, and then a pack of 1 at 10, with stock and no fee. Announce a
  sale, and read it or `GET /flags` as a moderator. A moment between the steps is enough.
- **Right answer:** no `raise`. NOTES.md says that one is 5% or more of the label's price per unit, and
  9.98 to 10 won is 0.2%. The same rise in one pack size, 4,990 to 5,000, isn't flagged.
- **It gave:** a `raise` with `usual_price` 9 and `raised_price` 10, so the seller is accused of 11%.
- Likewise, 6 at 5,999 and then 1 at 1,049 is 4.9%, and is flagged as 999 to 1,049. The error is under
  a won, so it matters only for a rise of nearly 5%, or a pack of about 20 won or less.

### Gaps for the owner to decide
Each follows from README.md or NOTES.md, and each was seen. The worst are first. Unless it says otherwise,
the seller has long charged 10,000 for a pack of 1, with plenty of stock and no fee.

1. **Low stock lets the old price pass as 50% off.** Keep a stock of 1 for 45 days, charge 20,000 with full
   stock for just over 15, and then sell 2 for 20,000 under a 50% banner. It's `real` with no flag, though
   a unit cost 10,000 for 45 of the 60 days. With `quantity=1` it's `fake`. Selling out at 20,000 for 47
   days, and then having stock for just over 7, also makes 10,000 a `real` 50% off, with no flag.
2. **One second in stock earns `real` for good.** Under a 7-day 90% banner, have one pack at 1,000 for a
   second, and otherwise none. The finished sale is `real`, has no flag, and is the historic low. A strike
   would mend that, but nothing tells a moderator to look.
3. **A finished sale can be `real` though it was mostly `fake`,** if it changed packs.
   - Under a 30% banner, keep one pack at 10,000 for 4 days, then packs of 2 at 20,000 for 2.5, and at
     14,000 for 3.5. It reads `fake` for 6.5 days of 10, and once it's over `real`, for `quantity` 2.
   - It can happen for one quantity too. Before a 30% banner, sell 6 at 30,000 for 25 days. Under it, sell
     6 at 12,000 for 4 days, 1 at 3,500 for a day, and 1 at 5,000 for 4. For `quantity=1` it's `real` on
     that one day, `fake` on the other 8, and `real` once it's over.
4. **A seller can make a flag go away.** Put a 30% banner over a pack of 3, and then sell 1 at 7,000 with a
   fee of 3,000 that's free from 20,000. On day 4 it has a `shipping_shift`. Sell 3 at 21,000 for the other
   6 days, and it's `real` and gone from `GET /flags`. Only `quantity=1` still finds it.
5. **Some raises never reach a moderator.** Each of these is `fake` at 10,500 under a 30% banner, with no flag:
   - A new offer is sold out at 20,000 for 60 days, then costs 10,000 for 10 days and 15,000 for 3. The
     sold-out label counts as the usual one.
   - The label is 15,000 with a standing coupon for 5,000, which is withdrawn 5 days before the sale.
   - The price goes to 15,000 an hour more than 14 days before the sale.
6. **Approved sellers can take a product's history down, or fill the server.** 305 sellers made 183,000 posts
   with 20 timed coupons each, as many as one offer can have in ten months. `GET /products/:id/history` then
   got 507 unless it had a `from`.
   Some 136,000 large posts, or three days of one seller's quota, filled 1 GB.
7. **A full server can refuse to sell an offer out.** `PATCH {"stock": 0}` got 507 for an offer with 8 or more
   ordinary coupons, and the reply doesn't say that dropping them would work. With a memory limit of 64 MB,
   logins also got 503, so only those already signed in could sell out or strike. At 256 MB they worked.
8. **A clock that was fast leaves a false history.** Charge 9,000, post once while the clock is a year fast,
   and once it's put right, post 20,000. The offer is 20,000, but 20 days on its history still says 9,000,
   and a sale that then runs at 20,000 ends with a bill of 9,000 that nobody could pay.
9. **A moderator can withdraw a strike on their own shop,** if it's the second account that README.md
   advises. `GET /strikes` doesn't say who made or withdrew one.

## 2027-01-09, at aa224bc
A second look, where the review above didn't go. One bug in flags, and more gaps. No price was wrong, and
no data was lost.

### What was tried
Everything ran on the built server. For cases that take days, an uncommitted copy saved backdated posts and
banners, and the unchanged server then opened that folder.
- 1,500 random 90-day stories with packs, timed coupons, perks and strikes. All 6,000 verdicts, with their
  `percent_saved` and both flags, agreed with a separate model of README.md and NOTES.md.
- Data from three older builds opens. Going back to one from before strikes is refused if a strike is saved.
- SIGTERM and a kill among 40 writers, and a journal at a file size limit: no acknowledged post was lost.
  A damaged or missing journal stops it starting, a folder that's swapped in use gets 503, and a link works.
- Idempotency keys: reused, shared by two sellers, sent 16 times at once, and kept over a restart.
- Empty and foreign cursors, perks with commas and control characters, times at the years 0 and 10000,
  malformed coupons, and names that look alike.
- A seller's whole quota, and 64 readers at once of a history of 3.5 million changes, while posts went on
  being saved. Seven 90-day sales with the most posts and timed coupons made a page of flags take 5.5 s.

### Bug: a larger pack that ships for less a unit is flagged as a shipping shift
- **Input:** post a pack of 6 at 5,000, with stock, a `fee` of 3,000 and `packs_per_parcel` 1. Announce 19%
  off, and then change to a pack of 12 at 8,000 with a `fee` of 5,000. Read the sale or `GET /flags` as a
  moderator, with no `quantity`. A moment between the steps is enough.
- **Right answer:** no `shipping_shift`. SPEC.md flags those who "moved the difference into shipping", and
  this seller cut both. Twelve units were 10,000 plus 6,000, and are now 8,000 plus 5,000. With 99 days of
  the old terms, the verdict is `real`.
- **It gave:** `usual_goods` 10,000, `goods` 8,000, `usual_shipping` 3,000 and `shipping` 5,000, as if shipping
  took back the whole cut. But 10,000 of goods never shipped for 3,000. If the pack is changed just before
  the banner instead, there's no flag.
- NOTES.md's rule can be read to allow this, since an order for 6 now pays more shipping, for 12 units.
  So its wording may have to change too.

### Gaps for the owner to decide
Each follows from the written rules or the server library, and each was seen. The worst are first. Unless it
says otherwise, the seller has long charged 10,000 for a pack of 1, with plenty of stock and no fee.

1. **A strike can turn a `fake` sale into a `real` one.** Charge 20,000 for 15 days, and then 10,000 under a
   50% banner. It's `fake`. Once a moderator strikes the time at 10,000 before that, it's `real`, with no flag.
   Nothing warns the moderator that the strike helps the seller.
2. **A moderator whose password leaks can't be shut out.** No route changes a password or removes a role.
   After a restart with another `MODERATOR_PASSWORD`, the old one still logs in and the new one gets 401. Their
   token also outlasts a restart with another `MODERATOR_NAME`. A seller can't change a password either.
3. **Conditions can hide the usual price.** Each of these makes 10,000 a `real` 50% off, with no flag:
   - Before the sale, the label was 20,000, with a standing 50% coupon that `requires` a membership. The
     verdict ignores it unless the shopper names that perk, even if anyone can join for free.
   - The same coupon had `min_packs` 2 instead. With `quantity=3` it's `fake`.
   - The label was 10,000, with a fee of 10,000 that was free from 10,001. With `quantity=3` it's `fake`.
4. **Some moves into shipping never reach a moderator.** Each of these is `fake`, with no flag:
   - A standing coupon took 3,000 off. Drop it, and charge 7,000 plus a fee of 3,000 under a 30% banner, so
     that the shopper pays 43% more. At 6,999 it would be flagged.
   - Go from 12 for 10,000 plus 6,000 a pack to 6 for 3,000 plus 5,000 a pack, and then announce 40% off.
     Only a larger `quantity`, such as 12, finds the shift.
   - Go to 7,000 plus a fee of 3,000, and announce 30% off 16 days later.
5. **Honest sellers get a `raise`.**
   - The bug's seller also gets one `with_shipping`, from 8,000 to 9,000. That's half of the new pack's label
     plus all of its shipping, which nobody could pay.
   - Run a 20-day sale at 8,000, go back to 10,000, and announce another sale a week later. Going back is
     flagged as 8,000 to 10,000.
   - Mistype a new offer as 1,000 for a minute, correct it to 10,000, and run a `real` sale ten days later.
     It's flagged as 1,000 to 10,000 for good, even once that minute is struck.
6. **Stock updates can still leave a stale price.** A seller with 120 offers posted some 416 changes of stock
   to each, which is 50,000 in all. A change of price then got 429, and the old price stayed the lowest. Only
   an offer's quota keeps room for prices. Also, after 100,000 unchanged posts with an `idempotency-key` each,
   a sell-out with a key got 429, though one without a key worked.
7. **A popular product's history gets too slow without any abuse.** With 100 sellers who each changed a price
   every 15 minutes for a year, it took 13 s, even with `limit=1`. Of 64 readers at once, 63 got 503 or 504.
   With a `from` of 90 days ago, one reader took 2.6 s.
